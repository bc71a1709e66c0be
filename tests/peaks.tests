// A peak is found if a call sees its side, or if it's named or at a part's end, whatever it stands
// on.

import math { pi }
import random
import /integrals { Integral, Tolerance }
import ./backgrounds { Background }
import ./functions { Density, bell, chi_squared, lomax, normal, trig_noise }
import ./helpers {
  finds, infinity, integrate, integrate_to, is_about, plenty, six_digits, tight, two_places, usual,
  with_absolute,
}
import ./subjects { magnitude }

test "a narrow peak at an end, a corner or a split isn't lost" {
  expect finds(integrate(0.0, 1e30, x => (-x).exp()), 1.0)
  expect finds(integrate(-1e9, 3e9, normal), 1.0)
  expect finds(integrate(-infinity, infinity, x => normal(x * 1e9)), 1e-9)
  expect finds(integrate(0.0, 2e4, x => normal(x - 1e4)), 1.0)

  var integral = Integral.new(-infinity, infinity, [1e5], [])
  expect finds(integral.refine(tight, plenty, x => normal(x - 1e5)), 1.0)
}

test "a peak beyond the outer nodes is sought, though the samples are far below the tolerance" {
  loose = Tolerance { absolute: 1e-6, relative: 0.0 }
  var near = Integral.new(0.0, infinity, [], []), far = Integral.new(0.0, infinity, [], [])
  expect finds(near.refine(loose, plenty, x => 1e5 * (x * 1e5).powi(3) * (-x * 1e5).exp()), 6.0)
  expect finds(far.refine(loose, plenty, x => (-x / 1e13).exp() / 1e13), 1.0)
}

test "a peak that one call hit isn't lost when its piece is split" {
  expect is_about(integrate_to(usual, -infinity, infinity, x => bell(75.4, 0.4, x)), 1.0)

  mixture =
    integrate_to(with_absolute, -infinity, infinity, x => (normal(x) + bell(75.4, 0.4, x)) / 2.0)
  expect is_about(mixture, 1.0)
}

test "a box that one call hit isn't lost, with or without a background" {
  level = each(0.0, 1.0)
  answer = integrate_to(usual, 0.0, 100.0, x => if 96.0 < x < 97.0 { level + 1.0 } else { level })
  expect is_about(answer, 100.0 * level + 1.0)
}

test "whichever call hits a box, the box is in the area" {
  (background, height, share) = (each(Background.all), each(30.0, -0.1), each(1e-3, 1e-5))
  for point in background.called_points() {
    // The power is 7e7 at its probe, where the box can't be told from a slight change in the power.
    if background.at(point) > 1e6 { continue }

    reach = share * max(point.abs(), 1.0)
    (low, high) = (max(point - reach, background.low), min(point + reach, background.high))
    answer = background.integrate(x => background.at(x) + if low < x < high { height } else { 0.0 })
    expect finds(answer, background.area + height * (high - low))
  }
}

test "an absolute tolerance doesn't give up on a peak whose slope was seen" {
  expect is_about(integrate_to(with_absolute, -infinity, infinity, x => bell(37.0, 0.4, x)), 1.0)
  expect is_about(integrate_to(with_absolute, -infinity, infinity, x => bell(120.0, 2.0, x)), 1.0)
  expect is_about(integrate_to(with_absolute, 0.0, infinity, x => chi_squared(1000.0, x)), 1.0)
}

test "a density is found if any call returned more than 0, whatever the tolerance" {
  (shape, tolerance) = (each(Density.all), each(usual, with_absolute))
  (low, high) = each((-infinity, infinity), (-1e5, 1e5))
  var rng = random.new(1), seen_count = 0
  for _ in 0..250 {
    mean = (10.0).pow(1.0 + 2.0 * rng.float()) * if rng.chance(0.5) { 1.0 } else { -1.0 }
    width = mean.abs() * (10.0).pow(-1.0 - 2.0 * rng.float())
    var is_seen = false
    answer = integrate_to(tolerance, low, high, x => {
      value = shape.at((x - mean) / width) / width
      if value > 0.0 { is_seen = true }
      value
    })

    if is_seen { seen_count += 1 }
    expect not is_seen or is_about(answer, 1.0)
  }

  expect seen_count > 40
}

test "whichever call lands on a peak's side, however far down, the peak is found" {
  // At 38.5 deviations, `normal` is only a few doubles above 0.
  (background, deviations) = (each(Background.nothing, Background.jump), each(-38.5, -9.0, 20.0))
  share = each(1e-4, 1e-7)
  for point in background.called_points() {
    (width, height) = (share * background.high, 1.0 / share)
    mean = point + deviations * width
    if not 0.31 + 40.0 * width < mean < background.high - 40.0 * width { continue }

    answer = integrate_to(
      Tolerance { ..six_digits, absolute: 1e-8 },
      background.low,
      background.high,
      x => background.at(x) + height * normal((x - mean) / width),
    )
    expect finds(answer, background.area + background.high)
  }
}

test "a second peak is never missed while a call stands out from the calls on either side" {
  var rng = random.new(2)
  for _ in 0..1000 {
    (first, second) = (20.0 * rng.float(), (10.0).pow(1.0 + 2.0 * rng.float()))
    width = second * (10.0).pow(-1.0 - 2.0 * rng.float())
    var values = List<(F64, F64)>()
    answer = integrate_to(with_absolute, -infinity, infinity, x => {
      value = normal(x - first) + bell(second, width, x)
      values.push((x, value))
      value
    })

    if is_about(answer, 2.0) { continue }

    values.sort_by(each => each.0)
    for index in 1..values.size - 1 {
      expect values[index].1 <= 10.0 * max(values[index - 1].1, values[index + 1].1)
    }
  }
}

test "a peak that's closer to an end, or further out, than any probe is found by its side" {
  scale = (10.0).pow(F64(each(0..8)) / 4.0)
  near = integrate_to(with_absolute, 0.0, 1.0, x => 1e16 * scale * (-x * 1e16 * scale).exp())
  far = integrate_to(
    with_absolute,
    0.0,
    infinity,
    x => bell(45.0 + scale.ln() * 4.0, 1.0, x.ln()) / x,
  )
  expect is_about(near, 1.0) and is_about(far, 1.0)
}

test "the climbs among a great many peaks don't pile up in one piece" {
  var integral = Integral.new(0.0, 10.0, [], [])
  answer = integral.refine(with_absolute, 20_000, x => (1e5 * x).sin().powi(200))
  expect answer.outcome == :out_of_calls and integral.running_totals().size > 3

  expect finds(
    integrate(0.0, pi, x => (50.0 * x).sin().powi(200)),
    pi.sqrt() * (100.5).gamma() / (101.0).gamma(),
  )
}

test "a faint peak is told from its background once a call is ten times as high" {
  (ratio, area) = each((12.0, 1.0), (8.0, 0.0))

  // The middle node is at 50, which is 12 deviations from the peak.
  level = bell(50.12, 0.01, 50.0) / (ratio - 1.0)
  answer = integrate_to(with_absolute, 0.0, 100.0, x => level + bell(50.12, 0.01, x))
  expect answer.outcome == :converged and answer.area.is_near(area, 1e-7)
}

test "a narrow peak with only one side is followed up" {
  answer = integrate_to(two_places, 0.0, 1.0, x => lomax(1.0, (x - 0.5758) * 1e8) * 1e8)
  expect finds(answer, 1.0 - 1.0 / (1.0 + 0.4242e8))
}

test "a narrow peak with heavy sides is found, whichever way it faces and wherever it is" {
  (high, furthest) = each((10.0, 0.99), (infinity, 6.0))
  share_above = each(0.0, 0.5, 1.0)
  var rng = random.new(3)
  for _ in 0..300 {
    (top, shape) = (magnitude(0.0, furthest, edit rng), 0.8 + 0.4 * rng.float())
    width = 1e-8 * top
    answer = integrate_to(two_places, 0.0, high, x => {
      offset = (x - top) / width
      (share_above * lomax(shape, offset) + (1.0 - share_above) * lomax(shape, -offset)) / width
    })

    expect answer.outcome == :converged and answer.area.is_near(1.0, 1e-2)
  }
}

test "a narrow peak with one heavy side isn't taken for a wave when noise or a ripple is under it" {
  (side, has_noise) = (each(1.0, -1.0), each(true, false))
  var rng = random.new(8)
  for _ in 0..200 {
    (top, speed) = (magnitude(0.0, 0.99, edit rng), magnitude(0.0, 3.0, edit rng))
    answer = integrate_to(two_places, 0.0, 10.0, x => {
      ripple = if has_noise { trig_noise(x) } else { 1e-13 * (speed * x).sin() }
      ripple + lomax(1.0, side * (x - top) * 1e8) * 1e8
    })

    expect answer.outcome == :converged and answer.area.is_near(1.0, 1e-2)
  }
}
