// A narrow peak that's named, or that's at a part's end, is counted whatever it stands on.

import math { pi }
import /integrals { Answer, Integral, Tolerance }

const infinity = F64.infinity()
const plenty = 100_000

fn within(relative: F64) -> Tolerance { Tolerance { absolute: 0.0, relative } }

fn line_with(corners: [F64]) -> Integral { Integral.new(-infinity, infinity, corners, []) }

fn bell(mean: F64, deviation: F64, x: F64) -> F64 {
  (-((x - mean) / deviation).powi(2) / 2.0).exp() / (deviation * (2.0 * pi).sqrt())
}

fn Answer.finds(self, truth: F64) -> Bool {
  @outcome == :converged and @area.is_near(truth, @error)
}

test "both halves of a named peak on a density's side are counted" {
  (weight, mean, relative) = each((0.4, 7.0, 1e-8), (0.1, 6.0, 1e-3), (0.1, 6.0, 1e-6))
  expect line_with([mean])
    .refine(within(relative), plenty, x => bell(0.0, 1.0, x) + weight * bell(mean, 0.002, x))
    .finds(1.0 + weight)
  expect line_with([12.0])
    .refine(within(1e-4), plenty, x => (-x.abs()).exp() / 2.0 + 0.01 * bell(12.0, 0.005, x))
    .finds(1.01)
}

test "so they are among other corners" {
  expect line_with([-10.0, 45.0])
    .refine(within(1e-6), plenty, x => 0.5 * bell(-10.0, 10.0, x) + 0.5 * bell(45.0, 0.015, x))
    .finds(1.0)
  expect line_with([0.0, 12.0, 50.0])
    .refine(within(1e-6), plenty, x => 0.5 * bell(0.0, 2.0, x) + 0.5 * bell(12.0, 0.01, x))
    .finds(1.0)
}

test "a quantile and a part count them too" {
  median = line_with([6.0])
    .quantile(0.5, :below, within(1e-5), plenty, x => bell(0.0, 1.0, x) + 0.1 * bell(6.0, 0.002, x))
  expect median.outcome == :converged and median.low <= 0.12566134685507 <= median.high

  half = line_with([]).part(
    -infinity,
    6.6,
    within(1e-4),
    plenty,
    x => 0.5 * bell(0.0, 1.0, x) + 0.5 * bell(6.6, 0.002, x),
  )
  expect half.finds(0.74999999998972)
}
