// A part goes on from where it stopped, whatever runs came between.

import /integrals { Answer, Integral }
import ./functions { normal, unscaled_chi_squared }
import ./helpers { finds_rounded, infinity, plenty, tight, usual, whole_line }

test "two tails that are asked for by turns both converge" {
  var integral = whole_line(), calls = 0
  loop {
    upper = integral.part(10.0, infinity, usual, 100, normal)
    lower = integral.part(-infinity, -10.0, usual, 100, normal)
    calls += upper.calls + lower.calls
    expect calls <= 2000
    if upper.outcome == :out_of_calls or lower.outcome == :out_of_calls { continue }

    expect finds_rounded(upper, 7.6198530241605e-24) and finds_rounded(lower, 7.6198530241605e-24)
    break
  }
}

test "reading the whole's error between a part's runs changes nothing" {
  var once = Integral.new(0.0, infinity, [], [0.0]), often = copy once, points = List<F64>()
  expected = once.part(0.0, 0.001, tight, plenty, x => {
    points.push(x)
    unscaled_chi_squared(x)
  })

  var calls = 0
  loop {
    answer = often.part(0.0, 0.001, tight, 500, x => {
      expect points.get(calls) == x
      calls += 1
      unscaled_chi_squared(x)
    })

    _ = often.refine(tight, 0, unscaled_chi_squared)
    if answer.outcome == :out_of_calls { continue }

    expect Answer { ..answer, calls } == expected and finds_rounded(answer, 0.063235013858784)
    break
  }
}
