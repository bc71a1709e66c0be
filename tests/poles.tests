// A pole has its true area, or an infinite error if it diverges. parts.tests has those at a part's
// end.

import math { pi }
import random
import /integrals { Integral, Tolerance, calls_per_step }
import ./helpers { finds, infinity, integrate, integrate_to, plenty, tight, usual }
import ./requests { Request, ask }
import ./subjects { magnitude }

test "a power at either end, even one whose area is mostly closer than any double" {
  power = each(-0.999, -0.9, -0.5, 0.3)
  expect finds(integrate(0.0, 1.0, x => x.pow(power)), 1.0 / (1.0 + power))
  expect finds(integrate(0.0, 1.0, x => (1.0 - x).pow(power)), 1.0 / (1.0 + power))
  expect finds(integrate(1.0, infinity, x => x.pow(-2.0 - power)), 1.0 / (1.0 + power))
}

test "densities with awkward endpoints" {
  expect finds(integrate(-1.0, 1.0, x => 1.0 / (1.0 - x * x).sqrt()), pi)
  expect finds(integrate(0.0, infinity, x => x.pow(-0.99) * (-x).exp()), 0.01.gamma())
  expect finds(integrate(0.0, 1.0, x => x.ln() / x.sqrt()), -4.0)
}

test "a function that only resembles a power isn't taken for one" {
  expect finds(
    integrate(0.0, 1.0, x => 1.0 / (x + 1e-12).sqrt()),
    2.0 * (1.0 + 1e-12).sqrt() - 2e-6,
  )
  expect finds(integrate(0.0, 1.0, x => 1.0 / (x + 1e-20)), 1e20.ln())
  expect finds(integrate(1.0, infinity, x => if x < 1e8 { x.pow(-1.5) } else { 0.0 }), 2.0 - 2e-4)
}

test "an integral that diverges has an infinite error, however loose the tolerance" {
  (low, high, pole) = each((0.0, 1.0, 0.0), (0.0, 1.0, 1.0), (-1.0, 1.0, 0.0), (2.0, infinity, 1.0))
  var integral = Integral.new(low, high, [], [pole])
  answer =
    integral.refine(Tolerance { absolute: 10.0, relative: 0.5 }, plenty, x => 1.0 / (x - pole))
  expect answer.outcome == :stuck and answer.error == infinity
}

test "a pole that wasn't named doesn't pass for an area, however loose the tolerance" {
  pole = F64(each(1..100)).sqrt() / 10.0
  var integral = Integral.new(0.0, 1.0, [], [])
  loose = Tolerance { absolute: 10.0, relative: 0.5 }
  answer = integral.refine(loose, plenty, x => 1.0 / (x - pole).abs())
  expect answer.outcome == :stuck and answer.error == infinity
}

test "a power's area isn't counted from zero when its piece begins just above it" {
  expect finds(integrate(1e-30, 1.0, x => x.pow(-0.9)), 9.99)
}

test "a power has its true area however near zero its range ends or a point is named" (seed: u64) {
  var rng = random.new(seed)
  (near, rise) = (magnitude(-60.0, -1.0, edit rng), magnitude(-2.0, 0.0, edit rng))
  side = if rng.chance(0.5) { 1.0 } else { -1.0 }
  (power, whole) = (rise - 1.0, 1.0 / rise)
  beyond = -(rise * near.ln()).expm1() / rise

  var cut_off = Integral.new(min(side * near, side), max(side * near, side), [], [])
  expect finds(cut_off.refine(usual, plenty, x => x.abs().pow(power)), beyond)

  var capped = Integral.new(-1.0, 1.0, [side * near], [])
  expect finds(
    capped.refine(usual, plenty, x => max(x.abs(), near).pow(power)),
    2.0 * (beyond + near.pow(rise)),
  )

  var moved = Integral.new(side * near - 1.0, side * near + 1.0, [], [side * near])
  expect finds(moved.refine(usual, plenty, x => (x - side * near).abs().pow(power)), 2.0 * whole)
}

test "a range that begins just above zero needs no splitting if the area below it is negligible" {
  answer = integrate(F64.smallest_normal(), 1.0, x => 1.0 / x.sqrt())
  expect finds(answer, 2.0) and answer.calls < calls_per_step
}

test "a slow divergence doesn't converge once its probe overflows" {
  loose = Tolerance { absolute: 0.0, relative: 0.1 }
  expect integrate_to(loose, 0.0, 0.5, x => -1.0 / (x * x.ln())).outcome == :stuck
}

test "the error covers a steep power at an end where the probe gives nothing" (seed: u64) {
  var rng = random.new(seed)
  (rise, slope) = (magnitude(-5.0, -1.0, edit rng), magnitude(-2.0, 1.0, edit rng))
  (low, high) = if rng.chance(0.5) { (0.0, 1.0) } else { (-1.0, 0.0) }
  var integral = Integral.new(low, high, [], [])
  for _ in 0..10 {
    answer = integral.refine(tight, calls_per_step, x => {
      if x.abs() < 1e-14 { F64.nan() } else { x.abs().pow(rise - 1.0) * (1.0 + slope * x.abs()) }
    })

    expect answer.area.is_near(1.0 / rise + slope / (1.0 + rise), answer.error)
  }
}

// Its area is 1. It's never quite a power law, and overflows below about 1e-319.
fn steep_density(x: F64) -> F64 {
  0.03125 * 1.8125 * x.pow(-0.96875) * (-(0.03125 * x.ln()).expm1()).pow(0.8125)
}

test "asking for too much beside a steep pole doesn't follow it until it overflows" {
  request =
    each(Request.share(3.8e-9, :below), Request.between(0.0, 1e-300), Request.between(0.0, 1e-313))
  var integral = Integral.new(0.0, 1.0, [], [])
  reply = ask(edit integral, request, Tolerance { ..usual, relative: 1e-14 }, plenty, steep_density)
  expect reply.outcome == :stuck and reply.numbers.all(number => number < 1e-6)

  whole = integral.refine(usual, plenty, steep_density)
  expect whole.outcome == :converged and whole.area.is_near(1.0, whole.error)
}
