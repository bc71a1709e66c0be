// When a run for the whole is out of calls, is stuck, or has seen only zeros.

import /integrals { Answer, Integral, Outcome, Tolerance, calls_per_step }
import ./functions { bell }
import ./helpers { infinity, integrate_to, is_about, plenty, tight, usual, with_absolute }

test "a budget that runs out is reported, and never exceeded" {
  budget = each(0..200)
  var integral = Integral.new(0.0, 1.0, [0.5], []), calls = 0
  answer = integral.refine(tight, budget, x => {
    calls += 1
    (x - 0.1).abs()
  })

  expect answer.outcome == :out_of_calls and answer.calls == calls and calls <= budget
  expect answer.area.is_near(0.41, answer.error)
  expect answer.error.is_finite() == (budget >= calls_per_step)
}

test "a tolerance finer than rounding is given up early, with the best answer there is" {
  var integral = Integral.new(0.0, 1.0, [], [])
  answer = integral.refine(Tolerance { absolute: 0.0, relative: 0.0 }, plenty, x => x.sqrt())
  expect answer.outcome == :stuck and answer.calls < 3000
  expect answer.area.is_near(2.0 / 3.0, answer.error) and answer.error < 1e-13
}

test "a tolerance that's just above rounding is met, and one just below it is stuck" {
  (relative, outcome) = each((7e-15, Outcome.converged), (4e-15, Outcome.stuck))
  answer = integrate_to(Tolerance { absolute: 0.0, relative }, 0.0, 1.0, x => x.ln())
  expect answer.outcome == outcome and answer.area.is_near(-1.0, answer.error)
}

test "a run isn't stuck while the area may still grow enough to meet a relative tolerance" {
  tolerance = Tolerance { absolute: 0.0, relative: 0.062389521819913404 }
  (height, center, power) =
    (278.6837286206486, 0.3964180611217694, 1.5 * 0.013201074320934182 - 0.8)
  answer = integrate_to(tolerance, 0.0, 1.0, x => height * (x - center).abs().pow(power))
  expect answer.outcome == :converged
}

test "a peak that no call came near gives only_zeros, in every run, until it's named" {
  tolerance = each(usual, with_absolute)
  var blind = Integral.new(-infinity, infinity, [], [])
  for calls in [calls_per_step, 0] {
    expect blind.refine(tolerance, plenty, x => bell(50000.0, 1000.0, x))
      == Answer { outcome: :only_zeros, area: 0.0, error: 0.0, calls }
  }

  var named = Integral.new(-infinity, infinity, [50000.0], [])
  expect is_about(named.refine(tolerance, plenty, x => bell(50000.0, 1000.0, x)), 1.0)
}

test "the function 0 gives only_zeros, unless it isn't called or the calls run out" {
  zero = each(0.0, -0.0)
  expect integrate_to(usual, 0.0, 1.0, _ => zero)
    == Answer { outcome: :only_zeros, area: 0.0, error: 0.0, calls: 23 }
  expect integrate_to(usual, 1.0, 1.0, _ => zero)
    == Answer { outcome: :converged, area: 0.0, error: 0.0, calls: 0 }

  var integral = Integral.new(-1.0, 1.0, [], [])
  expect integral.refine(usual, 23, _ => zero).outcome == :out_of_calls
  expect integral.refine(usual, 23, _ => zero).outcome == :only_zeros
}

test "one value that isn't 0 rules out only_zeros, though it's ignored and was in an earlier run" {
  (value, place) = (each(5e-324, 1.0, F64.nan()), each(0, 11))
  var integral = Integral.new(-1.0, 1.0, [], []), calls = 0
  _ = integral.refine(usual, 23, _ => {
    calls += 1
    if calls == place + 1 { value } else { 0.0 }
  })

  answer = integral.refine(usual, plenty, _ => 0.0)
  expect answer.outcome == :converged and answer.area == 0.0
}
