// A peak is found if a call sees its side, or if it's named or at a part's end, whatever it stands
// on.

import math { pi }
import random
import /integrals { Integral, Tolerance }
import ./backgrounds { Background }
import ./functions { Density, bell, chi_squared, lomax, normal, trig_noise }
import ./helpers {
  finds, infinity, integrate, integrate_to, is_about, plenty, six_digits, tight, two_places, usual,
  with_absolute, within,
}
import ./subjects { magnitude }

test "a narrow peak at an end, a corner or a split isn't lost" {
  expect finds(integrate(0.0, 1e30, x => (-x).exp()), 1.0)
  expect finds(integrate(-1e9, 3e9, normal), 1.0)
  expect finds(integrate(-infinity, infinity, x => normal(x * 1e9)), 1e-9)
  expect finds(integrate(0.0, 2e4, x => normal(x - 1e4)), 1.0)

  var integral = Integral.new(-infinity, infinity, [1e5], [])
  expect finds(integral.refine(tight, plenty, x => normal(x - 1e5)), 1.0)
}

test "a peak beyond the outer nodes is sought, though the samples are far below the tolerance" {
  loose = Tolerance { absolute: 1e-6, relative: 0.0 }
  var near = Integral.new(0.0, infinity, [], []), far = Integral.new(0.0, infinity, [], [])
  expect finds(near.refine(loose, plenty, x => 1e5 * (x * 1e5).powi(3) * (-x * 1e5).exp()), 6.0)
  expect finds(far.refine(loose, plenty, x => (-x / 1e13).exp() / 1e13), 1.0)
}

test "a peak that one call hit isn't lost when its piece is split" {
  expect is_about(integrate_to(usual, -infinity, infinity, x => bell(75.4, 0.4, x)), 1.0)

  mixture =
    integrate_to(with_absolute, -infinity, infinity, x => (normal(x) + bell(75.4, 0.4, x)) / 2.0)
  expect is_about(mixture, 1.0)
}

test "a box that one call hit isn't lost, with or without a background" {
  level = each(0.0, 1.0)
  answer = integrate_to(usual, 0.0, 100.0, x => if 96.0 < x < 97.0 { level + 1.0 } else { level })
  expect is_about(answer, 100.0 * level + 1.0)
}

test "whichever call hits a box, the box is in the area" {
  (background, height, share) = (each(Background.all), each(30.0, -0.1), each(1e-3, 1e-5))
  for point in background.called_points() {
    // The power is 7e7 at its probe, where the box can't be told from a slight change in the power.
    if background.at(point) > 1e6 { continue }

    reach = share * max(point.abs(), 1.0)
    (low, high) = (max(point - reach, background.low), min(point + reach, background.high))
    answer = background.integrate(x => background.at(x) + if low < x < high { height } else { 0.0 })
    expect finds(answer, background.area + height * (high - low))
  }
}

test "an absolute tolerance doesn't give up on a peak whose slope was seen" {
  expect is_about(integrate_to(with_absolute, -infinity, infinity, x => bell(37.0, 0.4, x)), 1.0)
  expect is_about(integrate_to(with_absolute, -infinity, infinity, x => bell(120.0, 2.0, x)), 1.0)
  expect is_about(integrate_to(with_absolute, 0.0, infinity, x => chi_squared(1000.0, x)), 1.0)
}

test "a density is found if any call returned more than 0, whatever the tolerance" {
  (shape, tolerance) = (each(Density.all), each(usual, with_absolute))
  (low, high) = each((-infinity, infinity), (-1e5, 1e5))
  var rng = random.new(1), seen_count = 0
  for _ in 0..250 {
    mean = (10.0).pow(1.0 + 2.0 * rng.float()) * if rng.chance(0.5) { 1.0 } else { -1.0 }
    width = mean.abs() * (10.0).pow(-1.0 - 2.0 * rng.float())
    var is_seen = false
    answer = integrate_to(tolerance, low, high, x => {
      value = shape.at((x - mean) / width) / width
      if value > 0.0 { is_seen = true }
      value
    })

    if is_seen { seen_count += 1 }
    expect not is_seen or is_about(answer, 1.0)
  }

  expect seen_count > 40
}

test "whichever call lands on a peak's side, however far down, the peak is found" {
  // At 38.5 deviations, `normal` is only a few doubles above 0.
  (background, deviations) = (each(Background.nothing, Background.jump), each(-38.5, -9.0, 20.0))
  share = each(1e-4, 1e-7)
  for point in background.called_points() {
    (width, height) = (share * background.high, 1.0 / share)
    mean = point + deviations * width
    if not 0.31 + 40.0 * width < mean < background.high - 40.0 * width { continue }

    answer = integrate_to(
      Tolerance { ..six_digits, absolute: 1e-8 },
      background.low,
      background.high,
      x => background.at(x) + height * normal((x - mean) / width),
    )
    expect finds(answer, background.area + background.high)
  }
}

test "a second peak is never missed while a call stands out from the calls on either side" {
  var rng = random.new(2)
  for _ in 0..1000 {
    (first, second) = (20.0 * rng.float(), (10.0).pow(1.0 + 2.0 * rng.float()))
    width = second * (10.0).pow(-1.0 - 2.0 * rng.float())
    var values = List<(F64, F64)>()
    answer = integrate_to(with_absolute, -infinity, infinity, x => {
      value = normal(x - first) + bell(second, width, x)
      values.push((x, value))
      value
    })

    if is_about(answer, 2.0) { continue }

    values.sort_by(each => each.0)
    for index in 1..values.size - 1 {
      expect values[index].1 <= 10.0 * max(values[index - 1].1, values[index + 1].1)
    }
  }
}

test "a peak that's closer to an end, or further out, than any probe is found by its side" {
  scale = (10.0).pow(F64(each(0..8)) / 4.0)
  near = integrate_to(with_absolute, 0.0, 1.0, x => 1e16 * scale * (-x * 1e16 * scale).exp())
  far = integrate_to(
    with_absolute,
    0.0,
    infinity,
    x => bell(45.0 + scale.ln() * 4.0, 1.0, x.ln()) / x,
  )
  expect is_about(near, 1.0) and is_about(far, 1.0)
}

test "the climbs among a great many peaks don't pile up in one piece" {
  var integral = Integral.new(0.0, 10.0, [], [])
  answer = integral.refine(with_absolute, 20_000, x => (1e5 * x).sin().powi(200))
  expect answer.outcome == :out_of_calls and integral.running_totals().size > 3

  expect finds(
    integrate(0.0, pi, x => (50.0 * x).sin().powi(200)),
    pi.sqrt() * (100.5).gamma() / (101.0).gamma(),
  )
}

test "a faint peak is told from its background once a call is ten times as high" {
  (ratio, area) = each((12.0, 1.0), (8.0, 0.0))

  // The middle node is at 50, which is 12 deviations from the peak.
  level = bell(50.12, 0.01, 50.0) / (ratio - 1.0)
  answer = integrate_to(with_absolute, 0.0, 100.0, x => level + bell(50.12, 0.01, x))
  expect answer.outcome == :converged and answer.area.is_near(area, 1e-7)
}

test "a narrow peak with only one side is followed up" {
  answer = integrate_to(two_places, 0.0, 1.0, x => lomax(1.0, (x - 0.5758) * 1e8) * 1e8)
  expect finds(answer, 1.0 - 1.0 / (1.0 + 0.4242e8))
}

test "a narrow peak with heavy sides is found, whichever way it faces and wherever it is" {
  (high, furthest) = each((10.0, 0.99), (infinity, 6.0))
  share_above = each(0.0, 0.5, 1.0)
  var rng = random.new(3)
  for _ in 0..300 {
    (top, shape) = (magnitude(0.0, furthest, edit rng), 0.8 + 0.4 * rng.float())
    width = 1e-8 * top
    answer = integrate_to(two_places, 0.0, high, x => {
      offset = (x - top) / width
      (share_above * lomax(shape, offset) + (1.0 - share_above) * lomax(shape, -offset)) / width
    })

    expect answer.outcome == :converged and answer.area.is_near(1.0, 1e-2)
  }
}

test "a narrow peak with one heavy side isn't taken for a wave when noise or a ripple is under it" {
  (side, has_noise) = (each(1.0, -1.0), each(true, false))
  var rng = random.new(8)
  for _ in 0..200 {
    (top, speed) = (magnitude(0.0, 0.99, edit rng), magnitude(0.0, 3.0, edit rng))
    answer = integrate_to(two_places, 0.0, 10.0, x => {
      ripple = if has_noise { trig_noise(x) } else { 1e-13 * (speed * x).sin() }
      ripple + lomax(1.0, side * (x - top) * 1e8) * 1e8
    })

    expect answer.outcome == :converged and answer.area.is_near(1.0, 1e-2)
  }
}

test "both halves of a named peak are found, though its units are tiny" {
  var integral = Integral.new(-infinity, infinity, [1.6e-19], [])
  expect finds(integral.refine(usual, plenty, x => bell(1.6e-19, 1e-21, x)), 1.0)
}

test "a named peak is found in any units, alone or on a background" (shape: Density, seed: u64) {
  var rng = random.new(seed)
  mean = magnitude(-40.0, -7.0, edit rng) * if rng.chance(0.5) { 1.0 } else { -1.0 }
  width = mean.abs() * magnitude(-7.0, 3.0, edit rng)
  for (level, slope) in [(0.0, 0.0), (1.0, 0.0), (0.0, 1.5)] {
    var integral = Integral.new(-1.0, 1.0, [mean], [])
    answer = integral.refine(
      with_absolute,
      plenty,
      x => level + slope * x.abs().sqrt() + shape.at((x - mean) / width) / width,
    )
    expect is_about(answer, 1.0 + 2.0 * (level + slope / 1.5))
  }
}

fn line_with(corners: [F64]) -> Integral { Integral.new(-infinity, infinity, corners, []) }

test "both halves of a named peak on a density's side are counted" {
  (weight, mean, relative) = each((0.4, 7.0, 1e-8), (0.1, 6.0, 1e-3), (0.1, 6.0, 1e-6))
  expect finds(
    line_with([mean])
      .refine(within(relative), plenty, x => bell(0.0, 1.0, x) + weight * bell(mean, 0.002, x)),
    1.0 + weight,
  )
  expect finds(
    line_with([12.0])
      .refine(within(1e-4), plenty, x => (-x.abs()).exp() / 2.0 + 0.01 * bell(12.0, 0.005, x)),
    1.01,
  )
}

test "so they are among other corners" {
  expect finds(
    line_with([-10.0, 45.0])
      .refine(within(1e-6), plenty, x => 0.5 * bell(-10.0, 10.0, x) + 0.5 * bell(45.0, 0.015, x)),
    1.0,
  )
  expect finds(
    line_with([0.0, 12.0, 50.0])
      .refine(within(1e-6), plenty, x => 0.5 * bell(0.0, 2.0, x) + 0.5 * bell(12.0, 0.01, x)),
    1.0,
  )
}

test "a quantile and a part count them too" {
  median = line_with([6.0])
    .quantile(0.5, :below, within(1e-5), plenty, x => bell(0.0, 1.0, x) + 0.1 * bell(6.0, 0.002, x))
  expect median.outcome == :converged and median.low <= 0.12566134685507 <= median.high

  half = line_with([]).part(
    -infinity,
    6.6,
    within(1e-4),
    plenty,
    x => 0.5 * bell(0.0, 1.0, x) + 0.5 * bell(6.6, 0.002, x),
  )
  expect finds(half, 0.74999999998972)
}

// Densities with their top at 0 and a width near 1.
type Profile = normal | laplace | cauchy | box

fn Profile.at(self, x: F64) -> F64 {
  match self {
    :normal => bell(0.0, 1.0, x)
    :laplace => (-x.abs()).exp() / 2.0
    :cauchy => 1.0 / (pi * (1.0 + x * x))
    :box => if x.abs() < 1.0 { 0.5 } else { 0.0 }
  }
}

// Returns the area above a point that's above 0.
fn Profile.beyond(self, x: F64) -> F64 {
  match self {
    :normal => (x / 2.0.sqrt()).erfc() / 2.0
    :laplace => (-x).exp() / 2.0
    :cauchy => (1.0 / x).atan() / pi
    :box => max(1.0 - x, 0.0) / 2.0
  }
}

test "the error covers a peak of any width, on any side, at a corner or at a part's end" {
  (background, peak) = (each(Profile.normal, Profile.laplace, Profile.cauchy), each(Profile.all))
  var rng = random.new(1)
  for _ in 0..150 {
    mean = magnitude(0.3, if background == :normal { 1.0 } else { 1.5 }, edit rng)
    width = mean * magnitude(if rng.chance(0.7) { -4.3 } else { -12.0 }, -3.0, edit rng)
    (weight, tolerance) = (magnitude(-5.0, 0.0, edit rng), within(magnitude(-7.0, -2.0, edit rng)))
    next = if rng.chance(0.5) { infinity } else { mean * magnitude(0.1, 1.0, edit rng) }
    for is_part in [false, true] {
      answer = if is_part {
        line_with([]).part(mean, infinity, tolerance, plenty, x => {
          background.at(x) + weight * peak.at((x - mean) / width) / width
        })
      } else {
        line_with([mean, next]).refine(tolerance, plenty, x => {
          background.at(x) + weight * peak.at((x - mean) / width) / width
        })
      }

      truth = if is_part { background.beyond(mean) + weight / 2.0 } else { 1.0 + weight }
      expect answer.error < infinity and answer.area.is_near(truth, answer.error)
    }
  }
}

test "so it does a low one, whose side at the outer node happens to suit a faint power" {
  (mean, deviation, weight) = (0.57250516450352273, 0.00032518254875723093, 4.6276742108485403e-5)
  rate = 30.0 * 0.43806751857944165.powi(2)
  var integral = Integral.new(0.0, 1.0, [mean], [])
  expect finds(
    integral.refine(
      within(1.5e-4),
      plenty,
      x => (-rate * x).exp() + weight * bell(mean, deviation, x),
    ),
    weight - (-rate).expm1() / rate,
  )
}

test "a peak at a part's end is found, as it is at a corner" {
  var integral = Integral.new(-infinity, infinity, [], [])
  expect integral.refine(usual, plenty, x => (-(x - 1000.0).powi(2)).exp()).outcome == :only_zeros

  half = integral.part(-infinity, 1000.0, usual, plenty, x => (-(x - 1000.0).powi(2)).exp())
  whole = integral.refine(usual, plenty, x => (-(x - 1000.0).powi(2)).exp())
  expect half.outcome == :converged and half.area.is_near(0.886226925452758, half.error + 1e-15)
  expect whole.outcome == :converged and whole.area.is_near(1.772453850905516, whole.error + 1e-15)
}
