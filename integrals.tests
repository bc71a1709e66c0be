import math { pi }
import random
import ./src/mesh { Step }
import ./tests/functions { normal }
import ./tests/helpers { finds, infinity, integrate, integrate_to, plenty, tight, usual }
import ./tests/subjects { Flaw, Kind, Subject, magnitude }

test "smooth functions" {
  expect finds(integrate(0.0, pi, x => x.sin()), 2.0)
  expect finds(integrate(-1.0, 1.0, normal), 0.6826894921370859)
  expect finds(integrate(0.0, 1.0, x => (200.0 * x).cos()), (200.0).sin() / 200.0)
}

test "an empty range has no area, and costs nothing" {
  x = each(1.0, infinity, -infinity)
  expect integrate(x, x, normal) == Answer { outcome: :converged, area: 0.0, error: 0.0, calls: 0 }
}

test "calls go where the estimates disagree" {
  var integral = Integral.new(0.0, 1.0, [], []), far = 0
  answer = integral.refine(tight, plenty, x => {
    if x > 0.5 { far += 1 }
    (x - 0.1).abs()
  })

  expect finds(answer, 0.41) and answer.calls > 500 and far < calls_per_step
}

test "a corner that's named needs no splitting" {
  var integral = Integral.new(0.0, 1.0, [0.1], [])
  answer = integral.refine(tight, plenty, x => (x - 0.1).abs())
  expect finds(answer, 0.41) and answer.calls == calls_per_step
}

test "a singular point is never called, even where a node would fall" {
  var integral = Integral.new(0.0, 2.0, [], [1.0])
  answer = integral.refine(tight, plenty, x => {
    expect x != 1.0
    (x - 1.0).abs().ln()
  })

  expect finds(answer, -2.0)
}

test "a finite range may be wider than the largest double" {
  expect finds(integrate(-F64.max_value(), F64.max_value(), _ => 0.25), F64.max_value() / 2.0)
}

test "a jump that's just beside a split isn't lost" {
  at = each(0.5001, 0.4999, 0.250000001, 1e-7, 0.9999)
  expect finds(integrate(0.0, 1.0, x => if x < at { 1.0 } else { 0.0 }), at)
}

test "a corner may be the very next double to another named point" {
  (low, corners, singular) = each(
    (0.0, [0.3, 0.1 + 0.2], 9.0),
    (0.0, [0.3, 0.3], 0.1 + 0.2),
    (0.0, [0.1 + 0.2, 1.0.nextafter(0.0)], 0.3),
    (-5e-324, [5e-324, 0.3], 9.0),
  )

  var integral = Integral.new(low, 1.0, corners, [singular])
  expect finds(integral.refine(tight, plenty, x => (x - 0.3).abs()), 0.29)
}

fn begin(subject: Subject) -> Integral {
  Integral.new(subject.low, subject.high, [], subject.singular())
}

// Returns the open piece with the largest error, without asking the tally.
fn Integral.least_certain(self) -> Size? {
  var open = List<Size>()
  for index, known in @mesh.records {
    if known.is_open(@mesh.cover.pieces[index].span) { open.push(index) }
  }

  open.max_by(index => @mesh.records[index].found.error)
}

// Refines with no tolerance, and so with no rule for giving up, while any piece is open. Returns
// the area and the error after each step.
fn estimates_without_giving_up(subject: Subject, budget: Int) -> List<(F64, F64)> {
  var integral = begin(subject), calls = Calls { seen: :nothing }, estimates = List<(F64, F64)>()
  while calls.count < budget {
    var step = Step.measure(integral.mesh.waiting)
    if integral.mesh.waiting == integral.mesh.records.size {
      index = integral.least_certain() else break
      step = if integral.mesh.records[index].found.doubt is some(doubt) {
        :look_into(index, doubt)
      } else {
        :split(index)
      }
    }

    integral.mesh.take_step(step, edit calls, x => subject.at(x))
    estimates.push(integral.mesh.estimate())
  }

  estimates
}

test "a run is never stuck at a tolerance that more calls would have met" (
  kind: Kind,
  flaw: Flaw,
  seed: u64,
) {
  expect_best_estimate_is_reached(kind, flaw, seed)
}

test "a run isn't stuck while the rounding of the area's sum may still meet the tolerance" {
  expect_best_estimate_is_reached(:power_at_low, :odd_points, 99999)
}

fn expect_best_estimate_is_reached(kind: Kind, flaw: Flaw, seed: u64) {
  var rng = random.new(seed)
  subject = Subject.draw(kind, flaw, edit rng)
  estimates = estimates_without_giving_up(subject, 6000)
  (area, error) = estimates.min_by(each => each.1) else panic("there was a step")
  if error == infinity or area == 0.0 { return }

  just_met = [
    Tolerance { absolute: error, relative: 0.0 },
    Tolerance { absolute: 0.0, relative: (error / area.abs()).nextafter(infinity) },
  ]
  for tolerance in just_met {
    var integral = begin(subject)
    expect integral.refine(tolerance, plenty, x => subject.at(x)).outcome == :converged
  }
}

test "a piece has each finite value that was returned inside it, in order" (
  kind: Kind,
  flaw: Flaw,
  seed: u64,
) {
  var rng = random.new(seed)
  subject = Subject.draw(kind, flaw, edit rng)
  var integral = begin(subject), calls = Calls { seen: :nothing }
  var points = List<F64>(), suspects = List<F64>()
  for _ in 0..rng.below(100) {
    step = integral.mesh.next_step(tight) else break
    if step is :look_into(_, :suspect(sample)) { suspects.push(sample.x) }
    integral.mesh.take_step(step, edit calls, x => {
      points.push(x)
      subject.at(x)
    })
  }

  // A suspect may have been dropped as a single odd point.
  points.retain(x => subject.at(x).is_finite() and not suspects.has(x))
  points.sort()
  points.dedup()
  for index, known in integral.mesh.records {
    span = integral.mesh.cover.pieces[index].span
    kept =
      known.evidence.samples.filter(each => each.value.is_finite() and not suspects.has(each.x))
    expect kept.map(each => (each.x, each.value))
      == points.filter(x => span.low < x < span.high).map(x => (x, subject.at(x)))
  }
}

test "the extra call beside an end that's near zero comes out of the budget" {
  var integral = Integral.new(1e-9, 1.0, [], [])
  expect integral.refine(tight, 23, x => x).calls == 0

  answer = integral.refine(tight, 24, x => x)
  expect finds(answer, 0.5) and answer.calls == 24
}

test "a tail probability that has lost digits to underflow doesn't have an error of 0" {
  answer = integrate_to(usual, 730.0, infinity, x => (-x).exp())
  expect answer.outcome == :stuck and answer.area.is_near((-730.0).exp(), answer.error)
}

test "the error covers the truth however small the values or the area are" (kind: Kind, seed: u64) {
  var rng = random.new(seed)
  subject = Subject { ..Subject.draw(kind, :flawless, edit rng), height: 1.0 }
  tiny = magnitude(-320.0, -305.0, edit rng)

  // Only 0 to 1 is taken, since a tail that underflows to 0 really has less area.
  for width in [1.0, (2.0).powi(-300)] {
    var integral = Integral.new(0.0, width, [], subject.singular().map(x => x * width))
    answer = integral.refine(tight, 5000, x => tiny / width * subject.at(x / width))
    if answer.outcome == :only_zeros and kind == :bell { continue }  // Its sides underflow to 0.

    expect answer.area.is_near(tiny * subject.area(0.0, 1.0), answer.error)
  }
}
