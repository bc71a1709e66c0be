// A part goes on from where it stopped, whatever runs came between.

import math { pi }
import /integrals { Answer, Integral, Tolerance }

const infinity = F64.infinity()
const usual = Tolerance { absolute: 0.0, relative: 1e-8 }
const plenty = 100_000

fn normal(x: F64) -> F64 { (-x * x / 2.0).exp() / (2.0 * pi).sqrt() }

fn whole_line() -> Integral { Integral.new(-infinity, infinity, [], []) }

// The truth may be rounded in its 14th digit.
fn Answer.finds(self, truth: F64) -> Bool {
  @outcome == :converged and @area.is_near(truth, @error + 1e-13 * truth.abs())
}

test "two tails that are asked for by turns both converge" {
  var integral = whole_line(), calls = 0
  loop {
    upper = integral.part(10.0, infinity, usual, 100, normal)
    lower = integral.part(-infinity, -10.0, usual, 100, normal)
    calls += upper.calls + lower.calls
    expect calls <= 2000
    if upper.outcome == :out_of_calls or lower.outcome == :out_of_calls { continue }

    expect upper.finds(7.6198530241605e-24) and lower.finds(7.6198530241605e-24)
    break
  }
}

fn chi_squared(x: F64) -> F64 { (-x / 2.0).exp() / x.sqrt() }

test "reading the whole's error between a part's runs changes nothing" {
  tight = Tolerance { ..usual, relative: 1e-10 }
  var once = Integral.new(0.0, infinity, [], [0.0]), often = copy once, points = List<F64>()
  expected = once.part(0.0, 0.001, tight, plenty, x => {
    points.push(x)
    chi_squared(x)
  })

  var calls = 0
  loop {
    answer = often.part(0.0, 0.001, tight, 500, x => {
      expect points.get(calls) == x
      calls += 1
      chi_squared(x)
    })

    _ = often.refine(tight, 0, chi_squared)
    if answer.outcome == :out_of_calls { continue }

    expect Answer { ..answer, calls } == expected and answer.finds(0.063235013858784)
    break
  }
}
