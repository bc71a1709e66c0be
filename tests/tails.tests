// Infinite ranges, whose tails may be light, heavy or divergent.

import math { pi }
import /integrals { Integral }
import ./functions { normal }
import ./helpers { finds, infinity, integrate, integrate_to, is_about, six_digits, with_absolute }

test "infinite ranges" {
  expect finds(integrate(-infinity, infinity, normal), 1.0)
  expect finds(integrate(-infinity, -1.96, normal), 0.024997895148220435)
  expect finds(integrate(-3.0, infinity, x => (-x).exp()), 3.0.exp())
  expect finds(integrate(10.0, infinity, normal), 7.619853024160526e-24)
  expect finds(integrate(0.0, infinity, x => x.powi(20) * (-x).exp()), 2432902008176640000.0)
}

test "a tail that's negligible isn't chased" {
  expect integrate(-infinity, infinity, normal).calls < 600
}

test "heavy tails" {
  expect finds(integrate(-infinity, infinity, x => 1.0 / (1.0 + x * x)), pi)
  expect finds(integrate(1e100, infinity, x => 1e100 / (x * x)), 1.0)
  expect finds(integrate(1.0, infinity, x => x.pow(-1.25)), 4.0)
}

test "a Cauchy distribution has no mean, though its formula gives 0 when it overflows" {
  low = each(0.0, -infinity)
  expect integrate(low, infinity, x => x / (1.0 + x * x)).outcome == :stuck
}

test "a tail that's far wider than its first piece isn't lost" {
  expect finds(integrate(0.0, infinity, x => (-x).exp() + 1e-18 * (-x / 1e18).exp()), 2.0)
}

test "a steep power that only holds at the very tip doesn't end the refinement" {
  freedom = 18.011128522893319
  truth = (freedom * pi).sqrt() * (freedom / 2.0).gamma() / ((freedom + 1.0) / 2.0).gamma()
  student = integrate(-infinity, infinity, x => (1.0 + x * x / freedom).pow(-(freedom + 1.0) / 2.0))
  expect finds(student, truth)
}

test "a lognormal distribution has no moment generating function, however small its argument" {
  answer = integrate_to(six_digits, 0.0, infinity, x => (0.001 * x).exp() * normal(x.ln()) / x)
  expect answer.outcome == :stuck and answer.error == infinity
}

test "a tail that a call shows to be growing has an infinite error, however vast the value" {
  (size, sign) = (each(1.0, 1e270, 1e280, F64.max_value(), infinity), each(1.0, -1.0))
  start = each(1e4, -1e4, 1e15, -1e15)
  var integral = Integral.new(-infinity, infinity, [], [])
  answer =
    integral.refine(with_absolute, 5000, x => if x / start > 1.0 { sign * size } else { normal(x) })
  expect answer.error == infinity
}

test "a sound formula that overflows far out in a tail still converges" {
  power = F64(each(150..250)) / 10.0
  expect is_about(
    integrate_to(six_digits, 0.0, infinity, x => x.pow(power) * (1.0 + x).pow(-power - 2.0)),
    1.0 / (power + 1.0),
  )
}
