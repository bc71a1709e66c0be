// The height and the density at a quantile.

import random
import /integrals { Integral, Outcome, Quantile, QuantileWithHeight, Side, Tolerance }
import ./functions { normal, posterior }
import ./helpers { finds, infinity, plenty, usual, whole_line }
import ./requests { draw_history }
import ./subjects { Flaw, Kind, magnitude }

fn zero_to(high: F64) -> Integral { Integral.new(0.0, high, [], []) }

fn is_close(x: F64, truth: F64) -> Bool { x.is_near(truth, 1e-6 * truth.abs()) }

fn QuantileWithHeight.gives(self, outcome: Outcome, height: F64, density: F64) -> Bool {
  @quantile.outcome == outcome and is_close(@height, height) and is_close(@density, density)
}

fn QuantileWithHeight.has_none(self, outcome: Outcome) -> Bool {
  @quantile.outcome == outcome and @height.is_nan() and @density.is_nan()
}

// Asks for a height that's as the curve says. That takes one call more than the plain quantile and
// changes nothing else, and repeating it takes none.
fn ordinary(start: Integral, share: F64, side: Side, f: fn(F64) -> F64) -> QuantileWithHeight {
  var plain = copy start, integral = copy start
  expected = plain.quantile(share, side, usual, plenty, f)
  found = integral.quantile_with_height(share, side, usual, plenty, f)
  expect found.quantile == Quantile { ..expected, calls: expected.calls + 1 }
  expect integral.running_totals() == plain.running_totals()
  expect found.height == f(expected.point)
  expect found.density == found.height / integral.refine(usual, 0, f).area
  expect integral.quantile_with_height(share, side, usual, 0, f)
    == QuantileWithHeight { ..found, quantile: Quantile { ..expected, calls: 0 } }
  found
}

test "a normal density's height is its density, far out in a tail too" {
  found = ordinary(whole_line(), 0.975, :below, normal)
  expect is_close(found.quantile.point, 1.9599640)
  expect found.gives(:converged, 0.058445070, 0.058445070)
  expect ordinary(whole_line(), 1e-20, :above, normal)
    .gives(:converged, 9.3679225e-20, 9.3679225e-20)
}

test "a posterior's density is its height over its area" {
  found = ordinary(zero_to(1.0), 0.025, :below, posterior)
  expect found.gives(:converged, 4.9941112e-28, 1.4815562) and found.quantile.calls <= 254
}

test "a height with a singular end, with heavy tails, and at a corner" {
  expect ordinary(
    Integral.new(0.0, infinity, [], [0.0]),
    0.05,
    :above,
    x => (-x / 2.0).exp() / x.sqrt(),
  ).gives(:converged, 0.074746304, 0.029819461)

  cauchy = ordinary(whole_line(), 0.25, :above, x => 1.0 / (1.0 + x * x))
  expect is_close(cauchy.quantile.point, 1.0) and cauchy.gives(:converged, 0.5, 0.15915494)

  laplace = ordinary(
    Integral.new(-infinity, infinity, [1.0], []),
    0.5,
    :below,
    x => (-(x - 1.0).abs()).exp(),
  )
  expect is_close(laplace.quantile.point, 1.0) and laplace.gives(:converged, 1.0, 0.5)
}

test "the same point from the other side has the same height, for no call" {
  var integral = Integral.new(-infinity, 0.0, [], [])
  lower = integral.quantile_with_height(0.25, :below, usual, plenty, x => 3.0 * x.exp())
  expect lower.gives(:converged, 0.75, 0.25) and is_close(lower.quantile.point, -1.3862943611)
  expect lower.quantile.low <= (0.25).ln() <= lower.quantile.high

  upper = integral.quantile_with_height(0.75, :above, usual, plenty, _ => panic("called"))
  expect upper.quantile.outcome == :converged and upper.quantile.point == lower.quantile.point
  expect upper.height == lower.height and upper.density == lower.density
  expect finds(
    integral.part(-1.0, infinity, usual, plenty, x => 3.0 * x.exp()),
    -3.0 * (-1.0).expm1(),
  )
}

test "a stuck quantile has a height, even beyond a tail's horizon" {
  expect ordinary(whole_line(), 0.5, :below, normal).gives(:stuck, 0.39894228, 0.39894228)

  far = ordinary(whole_line(), 1e-100, :above, x => 1.0 / (1.0 + x * x))
  expect far.quantile.outcome == :stuck and far.quantile.high == infinity
}

// Expects no height, and just what the plain quantile gives.
fn expect_none(start: Integral, share: F64, budget: Int, outcome: Outcome, f: fn(F64) -> F64) {
  var plain = copy start, integral = copy start
  found = integral.quantile_with_height(share, :below, usual, budget, f)
  expect found.has_none(outcome)
    and found.quantile == plain.quantile(share, :below, usual, budget, f)
}

test "there's no height without a point and a whole" {
  expect_none(zero_to(1.0), 0.025, 50, :out_of_calls, posterior)
  expect_none(zero_to(5.0), 0.5, plenty, :negative, x => x.sin())
  expect_none(whole_line(), 0.5, plenty, :only_zeros, x => normal(x - 1000.0))
  expect_none(whole_line(), 0.5, plenty, :stuck, x => 1.0 / (1.0 + x.abs()))
  expect_none(zero_to(0.0), 0.5, plenty, :converged, normal)
}

test "there's no height at a singular point or at an end, where the function can't be called" {
  expect_none(
    Integral.new(0.0, 2.0, [], [1.0]),
    0.5,
    plenty,
    :converged,
    x => (x - 1.0).abs().pow(-0.5),
  )
  expect_none(zero_to(1.0), 0.5, plenty, :converged, x => (1.0 - x).pow(-0.99))
}

test "a budget with no room for the height runs out, and one more call ends the run" {
  share = each(0.975, 0.5)
  expected = ordinary(whole_line(), share, :below, normal)
  budget = expected.quantile.calls - 1

  var integral = whole_line()
  short = integral.quantile_with_height(share, :below, usual, budget, normal)
  expect short.has_none(:out_of_calls)
  expect short.quantile == Quantile { ..expected.quantile, outcome: :out_of_calls, calls: budget }
  expect integral.quantile_with_height(share, :below, usual, 1, normal)
    == QuantileWithHeight { ..expected, quantile: Quantile { ..expected.quantile, calls: 1 } }
}

// It's 1, but for a box around its lower share 0.31, which a plain quantile's calls miss.
fn box_at_share(height: F64, x: F64) -> F64 {
  if 0.30995 < x < 0.31005 { height } else { 1.0 }
}

test "a height that's off the curve is followed up, and the point moves" {
  height = each(10_001.0, 1.5, 0.5)
  expect zero_to(1.0).quantile(0.31, :below, usual, plenty, x => box_at_share(height, x)).calls
    == 23

  var integral = zero_to(1.0)
  found = integral.quantile_with_height(0.31, :below, usual, plenty, x => box_at_share(height, x))
  area = 1.0 + (height - 1.0) * 1e-4
  expect found.gives(:converged, height, height / area)
  expect found.quantile.low <= 0.30995 + (0.31 * area - 0.30995) / height <= found.quantile.high
}

test "a height that's below 0, or in a stretch that isn't finite, counts against the integral" {
  (height, outcome) =
    each((-1.0, Outcome.negative), (F64.nan(), Outcome.stuck), (infinity, Outcome.stuck))
  var integral = zero_to(1.0)
  found = integral.quantile_with_height(0.31, :below, usual, plenty, x => box_at_share(height, x))
  expect found.has_none(outcome) and found.quantile.low == 0.0 and found.quantile.high == 1.0
  expect integral.quantile(0.7, :below, usual, plenty, _ => panic("called")).outcome == outcome
  expect outcome == :negative or integral.refine(usual, 0, _ => panic("called")).error == infinity
}

test "an earlier height isn't given once the whole's error is infinite" {
  var integral = zero_to(1.0)
  expect integral.quantile_with_height(
    0.7,
    :below,
    usual,
    plenty,
    x => box_at_share(F64.nan(), x),
  ).height == 1.0
  _ = integral.part(0.3099, 0.3101, usual, plenty, x => box_at_share(F64.nan(), x))
  expect integral
    .quantile_with_height(0.7, :below, usual, plenty, x => box_at_share(F64.nan(), x))
    .has_none(:stuck)
}

test "a single odd point is the height, and doesn't move the quantile" {
  odd = each(5.0, 0.0, infinity, F64.nan())
  expected = zero_to(1.0).quantile(0.31, :below, usual, plenty, _ => 1.0)

  // One call is for the height, and two are on either side of it.
  var integral = zero_to(1.0)
  for calls in [expected.calls + 3, 0] {
    found = integral.quantile_with_height(0.31, :below, usual, plenty, x => if x == expected.point {
      odd
    } else {
      1.0
    })

    expect found.quantile == Quantile { ..expected, calls }
    expect found.height == odd or (odd.is_nan() and found.has_none(:converged))
  }
}

test "a height right at a corner is in neither piece, and takes no call to repeat" {
  odd = each(1.0, 5.0)
  found = ordinary(Integral.new(0.0, 2.0, [1.0], []), 0.5, :below, x => if x == 1.0 {
    odd
  } else {
    (x - 1.0).abs().pow(-0.5)
  })

  expect found.quantile.point == 1.0 and found.gives(:converged, odd, odd / 4.0)
}

test "a later run answers for a height that its own piece's error had covered" {
  var integral = zero_to(1.0)
  loose = Tolerance { ..usual, relative: 0.5 }
  point = integral.quantile(0.7, :below, loose, plenty, x => 1.0 + (x - 0.8).abs()).point
  found = integral.quantile_with_height(0.7, :below, loose, plenty, x => with_bump(point, x))
  expect found.quantile.calls == 1 and found.quantile.point == point

  whole = integral.refine(Tolerance { ..usual, relative: 1e-11 }, plenty, x => with_bump(point, x))
  expect whole.outcome == :converged and whole.area.is_near(1.34 + 2e-9, whole.error)
}

fn with_bump(center: F64, x: F64) -> F64 {
  1.0 + (x - 0.8).abs() + if x.is_near(center, 1e-5) { 1e-4 } else { 0.0 }
}

test "a height is the function's own value, after the calls of a plain quantile" (
  kind: Kind,
  flaw: Flaw,
  seed: u64,
) {
  var rng = random.new(seed)
  (subject, earlier) = draw_history(kind, flaw, edit rng)
  (share, side) = (0.999 * magnitude(-4.0, 0.0, edit rng), Side.all[rng.below(2)])
  tolerance = Tolerance { absolute: 0.0, relative: magnitude(-16.0, -2.0, edit rng) }

  var plain = copy earlier, integral = copy earlier, points = List<F64>(), calls = 0
  expected = plain.quantile(share, side, tolerance, 3000, x => {
    points.push(x)
    subject.at(x)
  })

  points.push(expected.point)
  found = integral.quantile_with_height(share, side, tolerance, 3000, x => {
    expect calls >= points.size or points[calls] == x
    calls += 1
    subject.at(x)
  })

  point = found.quantile.point
  whole = integral.refine(Tolerance { absolute: 0.0, relative: 0.0 }, 0, _ => panic("called"))
  has_height = found.quantile.outcome is :converged | :stuck
    and whole.error < infinity
    and subject.low < point < subject.high
    and not subject.singular().has(point)
  height = if has_height { subject.at(point) } else { F64.nan() }
  expect is_same(found.height, height) and is_same(found.density, height / whole.area)
  expect found.quantile.calls == calls
}

fn is_same(a: F64, b: F64) -> Bool { a == b or (a.is_nan() and b.is_nan()) }
