// The tests that look inside an integral. Those that only call it are in tests/, by subject.

import random
import ./src/mesh { Step }
import ./tests/helpers { infinity, plenty, tight }
import ./tests/subjects { Flaw, Kind, Subject }

fn begin(subject: Subject) -> Integral {
  Integral.new(subject.low, subject.high, [], subject.singular())
}

// Returns the open piece with the largest error, without asking the tally.
fn Integral.least_certain(self) -> Size? {
  var open = List<Size>()
  for index, known in @mesh.records {
    if known.is_open(@mesh.cover.pieces[index].span) { open.push(index) }
  }

  open.max_by(index => @mesh.records[index].found.error)
}

// Refines with no tolerance, and so with no rule for giving up, while any piece is open. Returns
// the area and the error after each step.
fn estimates_without_giving_up(subject: Subject, budget: Int) -> List<(F64, F64)> {
  var integral = begin(subject), calls = Calls { seen: :nothing }, estimates = List<(F64, F64)>()
  while calls.count < budget {
    var step = Step.measure(integral.mesh.waiting)
    if integral.mesh.waiting == integral.mesh.records.size {
      index = integral.least_certain() else break
      step = if integral.mesh.records[index].found.doubt is some(doubt) {
        :look_into(index, doubt)
      } else {
        :split(index)
      }
    }

    integral.mesh.take_step(step, edit calls, x => subject.at(x))
    estimates.push(integral.mesh.estimate())
  }

  estimates
}

test "a run is never stuck at a tolerance that more calls would have met" (
  kind: Kind,
  flaw: Flaw,
  seed: u64,
) {
  expect_best_estimate_is_reached(kind, flaw, seed)
}

test "a run isn't stuck while the rounding of the area's sum may still meet the tolerance" {
  expect_best_estimate_is_reached(:power_at_low, :odd_points, 99999)
}

fn expect_best_estimate_is_reached(kind: Kind, flaw: Flaw, seed: u64) {
  var rng = random.new(seed)
  subject = Subject.draw(kind, flaw, edit rng)
  estimates = estimates_without_giving_up(subject, 6000)
  (area, error) = estimates.min_by(each => each.1) else panic("there was a step")
  if error == infinity or area == 0.0 { return }

  just_met = [
    Tolerance { absolute: error, relative: 0.0 },
    Tolerance { absolute: 0.0, relative: (error / area.abs()).nextafter(infinity) },
  ]
  for tolerance in just_met {
    var integral = begin(subject)
    expect integral.refine(tolerance, plenty, x => subject.at(x)).outcome == :converged
  }
}

test "a piece has each finite value that was returned inside it, in order" (
  kind: Kind,
  flaw: Flaw,
  seed: u64,
) {
  var rng = random.new(seed)
  subject = Subject.draw(kind, flaw, edit rng)
  var integral = begin(subject), calls = Calls { seen: :nothing }
  var points = List<F64>(), suspects = List<F64>()
  for _ in 0..rng.below(100) {
    step = integral.mesh.next_step(tight) else break
    if step is :look_into(_, :suspect(sample)) { suspects.push(sample.x) }
    integral.mesh.take_step(step, edit calls, x => {
      points.push(x)
      subject.at(x)
    })
  }

  // A suspect may have been dropped as a single odd point.
  points.retain(x => subject.at(x).is_finite() and not suspects.has(x))
  points.sort()
  points.dedup()
  for index, known in integral.mesh.records {
    span = integral.mesh.cover.pieces[index].span
    kept =
      known.evidence.samples.filter(each => each.value.is_finite() and not suspects.has(each.x))
    expect kept.map(each => (each.x, each.value))
      == points.filter(x => span.low < x < span.high).map(x => (x, subject.at(x)))
  }
}
