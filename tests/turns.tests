// A part goes on from where it stopped, whatever runs came between.

import math { pi }
import /integrals { Answer, Integral }
import ./helpers { finds_rounded, infinity, plenty, tight, usual, whole_line }

fn normal(x: F64) -> F64 { (-x * x / 2.0).exp() / (2.0 * pi).sqrt() }

test "two tails that are asked for by turns both converge" {
  var integral = whole_line(), calls = 0
  loop {
    upper = integral.part(10.0, infinity, usual, 100, normal)
    lower = integral.part(-infinity, -10.0, usual, 100, normal)
    calls += upper.calls + lower.calls
    expect calls <= 2000
    if upper.outcome == :out_of_calls or lower.outcome == :out_of_calls { continue }

    expect finds_rounded(upper, 7.6198530241605e-24) and finds_rounded(lower, 7.6198530241605e-24)
    break
  }
}

fn chi_squared(x: F64) -> F64 { (-x / 2.0).exp() / x.sqrt() }

test "reading the whole's error between a part's runs changes nothing" {
  var once = Integral.new(0.0, infinity, [], [0.0]), often = copy once, points = List<F64>()
  expected = once.part(0.0, 0.001, tight, plenty, x => {
    points.push(x)
    chi_squared(x)
  })

  var calls = 0
  loop {
    answer = often.part(0.0, 0.001, tight, 500, x => {
      expect points.get(calls) == x
      calls += 1
      chi_squared(x)
    })

    _ = often.refine(tight, 0, chi_squared)
    if answer.outcome == :out_of_calls { continue }

    expect Answer { ..answer, calls } == expected and finds_rounded(answer, 0.063235013858784)
    break
  }
}
