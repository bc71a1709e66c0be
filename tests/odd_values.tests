// Single odd points, rounding noise, and values that aren't finite.

import math { pi }
import random
import /integrals { Integral, Outcome }
import /src/span { Span }
import ./backgrounds { Background }
import ./functions { normal, trig_noise }
import ./helpers {
  finds, infinity, integrate, integrate_to, is_about, plenty, six_digits, usual, with_absolute,
}
import ./requests { Request, ask, draw_request }
import ./subjects { Kind, Subject, magnitude }

test "a stray NaN is stepped around, but a stretch of them leaves the error infinite" {
  expect finds(integrate(0.0, 2.0, x => (x - 1.0).sin() / (x - 1.0)), 1.892166140734366)

  answer = integrate(0.0, 2.0, x => (x - 0.7).sqrt())
  expect answer.outcome == :stuck and answer.error == infinity
  expect answer.area.is_near(1.3.pow(1.5) / 1.5, 1e-9)
}

test "a function that's odd where a piece is split converges" {
  expect is_about(integrate_to(usual, 0.0, 1.0, x => if x == 0.5 { 5.0 } else { x }), 0.5)
}

test "whichever node hits a stretch that isn't finite, the error is infinite" {
  (background, value) = (each(Background.all), each(F64.nan(), infinity))
  var integral = Integral.new(background.low, background.high, [], [])
  _ = integral.refine(six_digits, plenty, x => background.at(x))

  // Where a piece ends or would be split, it's left to the probes, which are ignored if they aren't
  // finite.
  var ends = List<F64>()
  for row in integral.running_totals() {
    ends.extend([row.low, row.high, Span { low: row.low, high: row.high }.middle() else row.low])
  }

  for point in background.called_points() {
    if point.abs() > 1e15 or ends.any(end => end.is_near(point, 1e-6)) { continue }

    answer =
      background.integrate(x => if x.is_near(point, 1e-6) { value } else { background.at(x) })
    expect answer.outcome == :stuck and answer.error == infinity
  }
}

test "whichever call hits a single odd point, the run converges without it" {
  (background, value) = (each(Background.all), each(5.0, -1e9, 1e300, F64.nan(), infinity))
  for point in background.called_points() {
    answer = background.integrate(x => if x == point { value } else { background.at(x) })
    expect finds(answer, background.area)
  }
}

test "an absolute tolerance still ends rounding noise and an ordinary tail" {
  noise = integrate_to(with_absolute, 0.0, 10.0, trig_noise)
  expect noise.outcome == :converged and noise.area.abs() <= 1e-8

  density = integrate_to(with_absolute, -infinity, infinity, normal)
  expect is_about(density, 1.0) and density.calls < 600
}

test "rounding noise of any kind converges under an absolute tolerance" {
  (kind, high) = (each(0..6), each(0.01, 1.0, 10.0, 37.0, 1000.0))
  var expected = Outcome.only_zeros
  answer = integrate_to(with_absolute, 0.0, high, x => {
    value = match kind {
      0 => trig_noise(x)
      1 => trig_noise(x) * (-x * x).exp()
      2 => x + 1.0 - x - 1.0
      3 => x.sqrt().powi(2) - x
      4 => x / 49.0 * 49.0 - x
      else => normal(x) - (-x * x / 2.0 - (2.0 * pi).ln() / 2.0).exp()
    }

    if value != 0.0 { expected = :converged }
    value
  })

  expect answer.outcome == expected and answer.area.abs() <= 1e-8 and answer.calls < 5000
}

// What a function may return where its formula breaks down.
const wild_values = [infinity, -infinity, F64.nan(), 0.0, 5e-324, 1e301, F64.max_value()]

test "no value beside an end or a split aborts a run" (kind: Kind, seed: u64) {
  var rng = random.new(seed)
  for wild in wild_values {
    subject = Subject { ..Subject.draw(kind, :flawless, edit rng), height: 1.0 }
    (mark, reach) = ([0.0, 0.5, 1.0][rng.below(3)], magnitude(-16.0, -3.0, edit rng))
    (high, rate) = (min(subject.high, 1.0), magnitude(0.0, 3.0, edit rng))
    var integral = Integral.new(0.0, high, [], subject.singular())
    for _ in 0..4 {
      reply = ask(edit integral, draw_request(subject, edit rng), usual, rng.below(300), x => {
        if x.is_near(mark, reach) { wild } else { subject.at(x).abs() * (-rate * x).exp() }
      })

      expect reply.outcome != :converged or reply.numbers[..2].all(number => number.is_finite())
    }
  }
}

test "nor does a function that gives another value when a point is called again" {
  var rng = random.new(each(0..300))
  high = 1.0 + F64.epsilon() * magnitude(0.3, 2.0, edit rng).round()
  var integral = Integral.new(1.0, high, [], [])
  for _ in 0..30 {
    (a, b) = (1.0 + (high - 1.0) * rng.float(), 1.0 + (high - 1.0) * rng.float())
    request = if rng.chance(0.5) {
      Request.share(0.3, :below)
    } else {
      :between(min(a, b), max(a, b))
    }

    reply = ask(edit integral, request, usual, 100, _ => {
      if rng.chance(0.5) { 1.0 } else { magnitude(-3.0, 3.0, edit rng) }
    })

    expect reply.calls <= 100 and not reply.numbers.any(number => number.is_nan())
  }
}
