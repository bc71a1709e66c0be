// A quantile's point, bounds and outcome.

import math { pi }
import random
import /integrals { Integral, Outcome, Quantile, Side, Tolerance }
import ./functions { normal, planck, posterior, unscaled_chi_squared }
import ./helpers { holds, infinity, plenty, usual, whole_line }
import ./requests { draw_history }
import ./subjects { Kind, magnitude }

fn Quantile.finds_rounded(self, truth: F64, share: F64 = 1e-13) -> Bool {
  @outcome == :converged
    and holds(self, truth, share)
    and max(@point - @low, @high - @point) <= 1e-8 * @point.abs()
}

test "a normal density's critical values, on either side" {
  var integral = whole_line()
  expect integral.quantile(0.975, :below, usual, plenty, normal).finds_rounded(1.9599639845401)
  expect integral.quantile(1e-20, :above, usual, plenty, normal).finds_rounded(9.2623400897984)
  expect whole_line().quantile(1e-20, :above, usual, plenty, normal).finds_rounded(9.2623400897984)
  expect whole_line().quantile(1e-20, :below, usual, plenty, normal).finds_rounded(-9.2623400897984)
}

test "a median of 0 needs an absolute tolerance" {
  var integral = whole_line()
  stuck = integral.quantile(0.5, :below, usual, plenty, normal)
  expect stuck.outcome == :stuck and -1e-12 <= stuck.low <= 0.0 <= stuck.high <= 1e-12

  found = integral.quantile(0.5, :below, Tolerance { ..usual, absolute: 1e-9 }, plenty, normal)
  expect found.outcome == :converged and holds(found, 0.0) and found.calls == 0
}

test "a credible interval takes fewer than 2,000 calls, and none to repeat" {
  var integral = Integral.new(0.0, 1.0, [], [])
  low = integral.quantile(0.025, :below, usual, plenty, posterior)
  high = integral.quantile(0.025, :above, usual, plenty, posterior)
  expect low.finds_rounded(0.21897872630403) and high.finds_rounded(0.39614712864769)
  expect low.calls + high.calls < 2000
  expect integral.quantile(0.025, :above, usual, 0, posterior) == Quantile { ..high, calls: 0 }
}

test "a point beside a singular end, or far out in a heavy tail" {
  var integral = Integral.new(0.0, infinity, [], [0.0])
  expect integral.quantile(0.05, :above, usual, plenty, unscaled_chi_squared)
    .finds_rounded(3.8414588206941)
  expect integral.quantile(1e-6, :below, usual, plenty, unscaled_chi_squared)
    .finds_rounded(1.5707963267957e-12)
  expect whole_line()
    .quantile(1e-12, :above, usual, plenty, x => 1.0 / (1.0 + x * x))
    .finds_rounded(318309886183.79)
}

test "a point beyond a tail's horizon is stuck, unless a corner is named out there" {
  far = whole_line().quantile(1e-100, :above, usual, plenty, x => 1.0 / (1.0 + x * x))
  expect far.outcome == :stuck and holds(far, 1e100 / pi) and far.low > 1e60

  var named = Integral.new(-infinity, infinity, [1e90], [])
  expect named
    .quantile(1e-100, :above, usual, plenty, x => 1.0 / (1.0 + x * x))
    .finds_rounded(1e100 / pi)
}

test "while the whole's error is infinite, the bounds are the range's ends" {
  tolerance = each(usual, Tolerance { absolute: 10.0, relative: 10.0 })
  var integral = Integral.new(0.0, 1.0, [], [0.0])
  early = integral.quantile(0.5, :below, tolerance, 1000, x => 1.0 / x)
  expect early.outcome == :out_of_calls and early.low == 0.0 and early.high == 1.0

  found = integral.quantile(0.5, :below, tolerance, plenty, x => 1.0 / x)
  expect found.outcome == :stuck and found.low == 0.0 and found.high == 1.0
  expect integral.resistant_places().any(place => place.low == 0.0 and place.error == infinity)
}

fn two_boxes(x: F64) -> F64 {
  if 1.0 < x < 2.0 { 0.0 } else { 1.0 }
}

test "the bounds hold the whole of a stretch where the function is 0, named or not" {
  corners: List<F64> = each([1.0, 2.0], [])
  var integral = Integral.new(0.0, 3.0, corners, [])
  expect integral.quantile(0.25, :below, usual, plenty, two_boxes).finds_rounded(0.5)

  gap = integral.quantile(0.5, each(Side.all), usual, plenty, two_boxes)
  expect gap.outcome == :stuck and 0.999999 <= gap.low <= 1.0 and 2.0 <= gap.high <= 2.000001

  wide = integral.quantile(0.5, :below, Tolerance { ..usual, absolute: 0.6 }, plenty, two_boxes)
  expect wide.outcome == :converged and holds(wide, 1.0) and holds(wide, 2.0)
}

test "a value below 0 ends every quantile, whichever run it came in" {
  var integral = Integral.new(0.0, 5.0, [], [])
  is_first = each(true, false)
  if not is_first { _ = integral.refine(usual, plenty, x => x.sin()) }

  for calls in [if is_first { 23 } else { 0 }, 0] {
    expect integral.quantile(0.5, :below, usual, plenty, x => x.sin())
      == Quantile { outcome: :negative, point: 0.0, low: 0.0, high: 5.0, calls }
  }
}

test "-0 isn't below 0, and a single odd point can be" {
  (value, outcome) = each((-0.0, Outcome.converged), (-5e-324, Outcome.negative))
  var integral = Integral.new(0.0, 1.0, [], [])
  expect integral.quantile(0.3, :below, usual, plenty, x => if x == 0.5 {
    value
  } else {
    1.0
  }).outcome == outcome
}

test "a peak that no call came near gives only_zeros" {
  expect whole_line().quantile(0.5, :below, usual, plenty, x => normal(x - 1000.0))
    == Quantile { outcome: :only_zeros, point: 0.0, low: -infinity, high: infinity, calls: 46 }
}

test "an empty range's quantile is its one point" {
  (x, outcome) = each((2.0, Outcome.converged), (infinity, Outcome.stuck))
  var integral = Integral.new(x, x, [], [])
  expect integral.quantile(0.5, :below, usual, plenty, normal)
    == Quantile { outcome, point: x, low: x, high: x, calls: 0 }
}

test "a point that's closer to a pole than doubles can tell doesn't spoil the whole" {
  (pole, side) = each((0.0, Side.below), (1.0, Side.above))
  (rise, share) = (each(0.001, 0.01, 0.1), each(0.5, 0.48, 1e-3, 7e-4, 1e-30))
  var integral = Integral.new(0.0, 1.0, [], [])
  exact = Tolerance { absolute: 0.0, relative: 0.0 }
  found = integral.quantile(share, side, exact, plenty, x => (x - pole).abs().pow(rise - 1.0))
  expect found.outcome == :stuck and holds(found, (pole - share.pow(1.0 / rise)).abs())

  whole = integral.refine(Tolerance { ..usual, relative: 1e-11 }, 0, _ => panic("called"))
  expect whole.outcome == :converged and whole.area.is_near(1.0 / rise, whole.error)
}

// Like `planck`, it's infinite just beside 0.
fn over_log(z: F64) -> F64 { z / (1.0 + z).ln() * (-z).exp() }

test "a formula that's infinite just beside an end has a median, as the first run" {
  singular: List<F64> = each([], [0.0])
  var first = Integral.new(0.0, 1000.0, [], singular), second = copy first, third = copy first
  expect first.quantile(0.5, :below, usual, plenty, planck).finds_rounded(5.3952770297, 2e-11)
  expect second
    .quantile(0.5, :below, usual, plenty, x => over_log(x / 3.0))
    .finds_rounded(2.7545390230, 2e-11)

  found = third.quantile_with_height(0.5, :below, usual, plenty, planck)
  expect found.quantile.finds_rounded(5.3952770297, 2e-11)
  expect found.height.is_near(2.7783505, 2.7e-6) and found.density.is_near(0.067561383, 6.7e-8)
}

test "a quantile isn't stuck at a tolerance that it goes on to meet" (kind: Kind, seed: u64) {
  var rng = random.new(seed)
  (subject, earlier) = draw_history(kind, :flawless, edit rng)
  (share, side) = (0.999 * magnitude(-8.0, 0.0, edit rng), Side.all[rng.below(2)])
  var integral = earlier, exact = copy integral
  best =
    exact.quantile(share, side, Tolerance { ..usual, relative: 0.0 }, 20_000, x => subject.at(x))
  if best.outcome != :stuck or best.high - best.low == subject.high - subject.low { return }

  // As its bounds were about as close as the errors allow, a tenth of that is out of reach.
  reach = max(best.point - best.low, best.high - best.point)
  for (absolute, outcome) in [(reach, Outcome.converged), (reach / 10.0, Outcome.stuck)] {
    // Splitting around a cusp can raise its error tenfold, so an earlier stage may have done
    // better.
    if outcome == :stuck and kind == :unnamed_cusp { continue }

    tolerance = Tolerance { absolute, relative: 0.0 }
    expect integral.quantile(share, side, tolerance, plenty, x => subject.at(x)).outcome == outcome
  }
}
