// A narrow peak that's named, or that's at a part's end, is counted whatever it stands on.

import math { pi }
import random
import /integrals { Integral }
import ./functions { bell }
import ./helpers { finds, infinity, plenty, within }
import ./subjects { magnitude }

fn line_with(corners: [F64]) -> Integral { Integral.new(-infinity, infinity, corners, []) }

test "both halves of a named peak on a density's side are counted" {
  (weight, mean, relative) = each((0.4, 7.0, 1e-8), (0.1, 6.0, 1e-3), (0.1, 6.0, 1e-6))
  expect finds(
    line_with([mean])
      .refine(within(relative), plenty, x => bell(0.0, 1.0, x) + weight * bell(mean, 0.002, x)),
    1.0 + weight,
  )
  expect finds(
    line_with([12.0])
      .refine(within(1e-4), plenty, x => (-x.abs()).exp() / 2.0 + 0.01 * bell(12.0, 0.005, x)),
    1.01,
  )
}

test "so they are among other corners" {
  expect finds(
    line_with([-10.0, 45.0])
      .refine(within(1e-6), plenty, x => 0.5 * bell(-10.0, 10.0, x) + 0.5 * bell(45.0, 0.015, x)),
    1.0,
  )
  expect finds(
    line_with([0.0, 12.0, 50.0])
      .refine(within(1e-6), plenty, x => 0.5 * bell(0.0, 2.0, x) + 0.5 * bell(12.0, 0.01, x)),
    1.0,
  )
}

test "a quantile and a part count them too" {
  median = line_with([6.0])
    .quantile(0.5, :below, within(1e-5), plenty, x => bell(0.0, 1.0, x) + 0.1 * bell(6.0, 0.002, x))
  expect median.outcome == :converged and median.low <= 0.12566134685507 <= median.high

  half = line_with([]).part(
    -infinity,
    6.6,
    within(1e-4),
    plenty,
    x => 0.5 * bell(0.0, 1.0, x) + 0.5 * bell(6.6, 0.002, x),
  )
  expect finds(half, 0.74999999998972)
}

// Densities with their top at 0 and a width near 1.
type Profile = normal | laplace | cauchy | box

fn Profile.at(self, x: F64) -> F64 {
  match self {
    :normal => bell(0.0, 1.0, x)
    :laplace => (-x.abs()).exp() / 2.0
    :cauchy => 1.0 / (pi * (1.0 + x * x))
    :box => if x.abs() < 1.0 { 0.5 } else { 0.0 }
  }
}

// Returns the area above a point that's above 0.
fn Profile.beyond(self, x: F64) -> F64 {
  match self {
    :normal => (x / 2.0.sqrt()).erfc() / 2.0
    :laplace => (-x).exp() / 2.0
    :cauchy => (1.0 / x).atan() / pi
    :box => max(1.0 - x, 0.0) / 2.0
  }
}

test "the error covers a peak of any width, on any side, at a corner or at a part's end" {
  (background, peak) = (each(Profile.normal, Profile.laplace, Profile.cauchy), each(Profile.all))
  var rng = random.new(1)
  for _ in 0..150 {
    mean = magnitude(0.3, if background == :normal { 1.0 } else { 1.5 }, edit rng)
    width = mean * magnitude(if rng.chance(0.7) { -4.3 } else { -12.0 }, -3.0, edit rng)
    (weight, tolerance) = (magnitude(-5.0, 0.0, edit rng), within(magnitude(-7.0, -2.0, edit rng)))
    next = if rng.chance(0.5) { infinity } else { mean * magnitude(0.1, 1.0, edit rng) }
    for is_part in [false, true] {
      answer = if is_part {
        line_with([]).part(mean, infinity, tolerance, plenty, x => {
          background.at(x) + weight * peak.at((x - mean) / width) / width
        })
      } else {
        line_with([mean, next]).refine(tolerance, plenty, x => {
          background.at(x) + weight * peak.at((x - mean) / width) / width
        })
      }

      truth = if is_part { background.beyond(mean) + weight / 2.0 } else { 1.0 + weight }
      expect answer.error < infinity and answer.area.is_near(truth, answer.error)
    }
  }
}

test "so it does a low one, whose side at the outer node happens to suit a faint power" {
  (mean, deviation, weight) = (0.57250516450352273, 0.00032518254875723093, 4.6276742108485403e-5)
  rate = 30.0 * 0.43806751857944165.powi(2)
  var integral = Integral.new(0.0, 1.0, [mean], [])
  expect finds(
    integral.refine(
      within(1.5e-4),
      plenty,
      x => (-rate * x).exp() + weight * bell(mean, deviation, x),
    ),
    weight - (-rate).expm1() / rate,
  )
}
