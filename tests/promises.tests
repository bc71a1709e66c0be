// A whole that met a tolerance meets it again, unless a later value shows that its answer was
// wrong.

import math { pi }
import random
import /integrals { Answer, Integral, Outcome, Tolerance }
import ./functions { planck }
import ./helpers { finds, infinity, plenty, usual, within }
import ./requests { ask, draw_request }
import ./subjects { Kind, Subject }

// Its quotient is rounded, so it's noise within some doubles of its pole.
fn steep(x: F64) -> F64 { (1.0 - x / 0.93).pow(-0.8) }

test "asking for more beside a noisy pole doesn't take the whole's answer away" {
  var integral = Integral.new(0.0, 0.93, [], [0.93])
  expect finds(integral.refine(within(1e-3), plenty, steep), 4.65)

  outcome = match each(0..3) {
    0 => {
      median = integral.quantile(0.5, :below, within(1e-6), plenty, steep)
      expect median.low <= 0.9009375 <= median.high
      median.outcome
    }
    1 => integral.part(0.5, 0.93, within(1e-6), plenty, steep).outcome
    else => integral.refine(within(1e-6), plenty, steep).outcome
  }

  expect outcome is :converged | :stuck
  expect finds(integral.refine(within(1e-3), plenty, steep), 4.65)
}

fn mild(x: F64) -> F64 { (1.0 - x / 11.0).pow(-0.5) }

test "nor does it beside a mild one" {
  var integral = Integral.new(0.0, 11.0, [], [11.0])
  expect finds(integral.refine(within(1e-6), plenty, mild), 22.0)

  median = integral.quantile(0.5, :below, within(1e-8), plenty, mild)
  expect median.outcome is :converged | :stuck and median.low <= 8.25 <= median.high
  expect finds(integral.refine(within(1e-6), plenty, mild), 22.0)
}

// Returns an integral of `steep` that's met 1e-3, and whose pieces no longer can.
fn spoiled() -> (Integral, Answer) {
  var integral = Integral.new(0.0, 0.93, [], [0.93])
  first = integral.refine(within(1e-3), plenty, steep)
  expect integral.refine(within(1e-6), plenty, steep).error > 0.1
  (integral, first)
}

test "the answer comes back for no call, with its table and places, and undoes no later work" {
  var untouched = Integral.new(0.0, 0.93, [], [0.93])
  _ = untouched.refine(within(1e-3), plenty, steep)

  (earlier, first) = spoiled()
  var integral = earlier
  (rows, stuck) = (integral.running_totals(), integral.refine(within(1e-6), 0, steep))
  for _ in 0..2 {
    expect integral.refine(within(1e-3), 0, steep) == Answer { ..first, calls: 0 }
    expect integral.running_totals() == untouched.running_totals()
    expect integral.resistant_places() == untouched.resistant_places()

    expect integral.refine(within(1e-6), plenty, steep) == stuck
    expect integral.running_totals() == rows
  }
}

test "the earlier table outlasts a refused run, but not a part that makes no call" {
  var integral = Integral.new(0.0, 0.93, [], [0.93])
  first = integral.refine(within(1e-3), plenty, steep)
  (rows, places) = (integral.running_totals(), integral.resistant_places())
  expect finds(first, 4.65) and integral.refine(within(1e-6), plenty, steep).outcome == :stuck

  later_rows = integral.running_totals()
  expect later_rows != rows and finds(integral.refine(within(1e-3), plenty, steep), 4.65)
  expect integral.quantile(2.0, :below, usual, plenty, steep) fails :bad_share
  expect integral.running_totals() == rows and integral.resistant_places() == places

  expect integral.part(0.1, 0.2, usual, 0, steep).outcome == :out_of_calls
  expect integral.running_totals() == later_rows

  expect integral.refine(within(1e-3), plenty, steep) == Answer { ..first, calls: 0 }
  expect integral.running_totals() == rows
}

test "a looser answer in between doesn't take the place of a tighter one" {
  (earlier, first) = spoiled()
  var integral = earlier
  expect integral.refine(within(0.1), plenty, steep).error > 0.1
  expect integral.refine(within(1e-3), plenty, steep) == Answer { ..first, calls: 0 }
}

fn steep_with_box(height: F64, x: F64) -> F64 {
  steep(x) + if 0.31 < x < 0.3101 { height } else { 0.0 }
}

test "the answer only comes back if its error covers what a part has found since" {
  (height, budget) = (each(1e-6, 1.0, 30.0, 100.0, -100.0, 1e6, F64.nan()), each(23, plenty))
  (earlier, _) = spoiled()
  var integral = earlier
  _ = integral.part(0.3099, 0.3102, within(1e-8), budget, x => steep_with_box(height, x))

  answer = integral.refine(within(1e-3), plenty, x => steep_with_box(height, x))
  if height.abs() <= 30.0 {
    expect finds(answer, 4.65 + height * 1e-4)
  } else {
    expect answer.outcome == :stuck
  }
}

test "a single odd point that's found later doesn't take it away" {
  odd = each(1e9, F64.nan())
  (earlier, first) = spoiled()
  var integral = earlier
  _ = integral.part(0.25, 0.375, within(1e-8), 23, x => if x == 0.3125 { odd } else { steep(x) })

  again = integral.refine(within(1e-3), plenty, x => if x == 0.3125 { odd } else { steep(x) })
  expect again == Answer { ..first, calls: again.calls } and 2 <= again.calls < 100
}

test "a faint pole that's found later does" {
  size = each(1e-6, 1e-9, 1e-11)
  var integral = Integral.new(0.0, 1.0, [], [])
  for (relative, outcome) in [(1e-2, Outcome.converged), (1e-13, :stuck), (1e-2, :stuck)] {
    answer = integral.refine(within(relative), plenty, x => 1.0 + size / (x - 0.3).abs())
    expect answer.outcome == outcome
  }
}

test "so does a stretch of infinity that a part's nodes reach, even just beside an end" {
  var integral = Integral.new(0.0, 1000.0, [], [])
  expect finds(integral.refine(usual, plenty, planck), 25.0 * pi * pi / 6.0)

  tip = integral.part(0.0, 1e-14, usual, plenty, planck)
  whole = integral.refine(usual, plenty, planck)
  expect tip.outcome == :stuck and tip.error == infinity
  expect whole.outcome == :stuck and whole.error == infinity
  expect integral.resistant_places().any(place => place.low == 0.0 and place.reason == :not_finite)
}

test "the same part does no harm if the formula has no such stretch" {
  var integral = Integral.new(0.0, 1000.0, [], [])
  truth = 25.0 * pi * pi / 6.0
  expect finds(integral.refine(usual, plenty, x => x / (x / 5.0).expm1()), truth)
  expect finds(integral.part(0.0, 1e-14, usual, plenty, x => x / (x / 5.0).expm1()), 5e-14)
  expect finds(integral.refine(usual, plenty, _ => panic("called")), truth)
}

test "a sound pole that wasn't named doesn't take it away, though its last piece can't be measured" {
  var rng = random.new(1), unmeasured = 0
  for _ in 0..200 {
    (pole, power) = (0.1 + 0.8 * rng.float(), -0.5 - 0.25 * rng.float())
    var integral = Integral.new(0.0, 1.0, [], [])
    if integral.refine(within(0.05), plenty, x => (x - pole).abs().pow(power)).outcome
        != :converged {
      continue
    }

    if not integral
        .refine(within(0.0), plenty, x => (x - pole).abs().pow(power)).error
        .is_finite() {
      unmeasured += 1
    }

    expect finds(
      integral.refine(within(0.05), plenty, x => (x - pole).abs().pow(power)),
      (pole.pow(1.0 + power) + (1.0 - pole).pow(1.0 + power)) / (1.0 + power),
    )
  }

  expect unmeasured > 5
}

test "a whole that met a tolerance meets it again, whatever is asked in between" (
  kind: Kind,
  is_noisy: Bool,
  seed: u64,
) {
  var rng = random.new(seed)
  drawn = Subject.draw(kind, if is_noisy { :noise } else { :flawless }, edit rng)
  subject = Subject { ..drawn, height: drawn.height.abs() }
  var integral = Integral.new(subject.low, subject.high, [], subject.singular())

  // Each is the tightest tolerance that its answer met.
  var met = List<Tolerance>()
  for _ in 0..3 {
    reached =
      integral.refine(Tolerance { ..usual, relative: 0.0 }, rng.below(2500), x => subject.at(x))
    if reached.error < infinity {
      tolerance = Tolerance { absolute: reached.error, relative: 0.0 }
      expect integral.refine(tolerance, 0, _ => panic("called")).outcome is :converged | :only_zeros
      met.push(tolerance)
    }

    exact = Tolerance { ..usual, relative: 1e-16 }
    _ = ask(
      edit integral,
      draw_request(subject, edit rng),
      exact,
      rng.below(2000),
      x => subject.at(x),
    )
  }

  for tolerance in met {
    answer = integral.refine(tolerance, 10_000, x => subject.at(x))
    expect answer.outcome == :converged

    last = integral.running_totals().last() else panic("there's a row")
    expect last.running_area.is_near(
      answer.area,
      1e-13 * subject.height + 1e-13 * answer.area.abs(),
    )
    expect last.running_error.is_near(answer.error, 1e-13 * answer.error)
  }
}
