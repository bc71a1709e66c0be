// Measures one piece: samples it, and says what all of its values show of its area and error.

import ./caller { Calls }
import ./curve { Curve }
import ./evidence { Evidence, Sample, has_one_at }
import ./fitting
import ./fringe
import ./measurement { Doubt, Measurement, climbing, unknown }
import ./peak
import ./rule { Estimate, Values }
import ./sampling
import ./span { Point, Span }
import ./tip { Tip }

// What measuring a piece costs.
pub const calls_per_piece = rule.sample_count

// Adds the evidence that one of a mesh's first pieces begins with. Its close probe is handed down
// like any other sample, so later pieces need none of their own.
pub fn first_evidence(span: Span, edit evidence: Evidence, edit calls: Calls, f: fn(F64) -> F64) {
  claim before caller.call(x, _) { span.surrounds(x) }
  claim caller.call.calls.size == first_evidence_cost(span) and calls.follows(old calls)
  claim calls.count > old calls.count or identical(evidence, old evidence)

  if span.close_probe() is some(x) {
    sample = calls.sample(x, f)
    if fringe.counts_as_close_probe(sample) { evidence.add([sample]) }
  }
}

pub fn first_evidence_cost(span: Span) -> Int {
  if span.close_probe() is none { 0 } else { 1 }
}

// Measures a piece, given the evidence from the pieces that it was split from. It adds the values
// that it finds to `evidence`, and the calls that it makes to `calls`.
pub fn measure(
  span: Span,
  edit evidence: Evidence,
  edit calls: Calls,
  f: fn(F64) -> F64,
) -> Measurement {
  claim before caller.call(x, _) { span.surrounds(x) }
  claim caller.call.calls.size <= calls_per_piece and calls.follows(old calls)
  claim calls.count >= old calls.count
  claim span.interior() is none or calls.count > old calls.count
  claim calls.count > old calls.count
    or (identical(evidence, old evidence) and result.doubt is none)
  claim result.finding != :not_measured
  claim every sample in old evidence.samples { has_one_at(evidence.samples, sample.x) }

  points = sampling.points(span) else return unknown(:no_room)

  var values: Values = [0.0; rule.sample_count]
  for index, point in points {
    // Each point is counted once, and called once.
    invariant calls.count == old calls.count + index
    invariant caller.call.calls.size == index and calls.follows(old calls)

    values[index] = calls.sample(point.x, f).value
  }

  take_in(span, points, values, edit evidence)
}

// Adds the values at a piece's own points to its evidence, and assesses it. This is kept out of
// `measure` for the proofs in proved.stet, which go through each function that's handed `f` again.
fn take_in(
  span: Span,
  points: [Point; rule.sample_count],
  values: Values,
  edit evidence: Evidence,
) -> Measurement {
  proved require every j in 0..rule.sample_count {
    span.surrounds(points[j].x) and every i in 0..j { points[i].x <= points[j].x }
  }

  claim result.finding != :not_measured
  claim every sample in old evidence.samples { has_one_at(evidence.samples, sample.x) }

  var latest = [Sample { x: 0.0, value: 0.0 }; rule.sample_count]
  for index, point in points { latest[index] = Sample { x: point.x, value: values[index] } }

  evidence.add(fringe.counted_own(span, latest))
  assess(span, evidence)
}

// Adds values that were found inside a piece for some other purpose, at points where it has none.
pub fn absorb(span: Span, found: Evidence, edit evidence: Evidence) {
  evidence.add(fringe.counted_from_elsewhere(span, evidence.lacking(found)))
}

// A piece with more samples than this is split before another climb. Among many peaks, each climb
// finds the sides of others, and they'd pile up in one piece at a cost of the square of the calls.
// It's high since noise is best climbed in one piece, whose halves wouldn't share their summits.
const most_samples_for_a_climb = 4000

// Returns what the evidence says of a piece that's been sampled. It goes by nothing else, so the
// same curve can be fitted again later.
pub fn assess(span: Span, evidence: Evidence) -> Measurement {
  claim if result.doubt is some(doubt) { doubt.is_new(evidence) }
  claim result.finding != :not_measured

  (xs, values) = sampling.reread(span, evidence)
  curve = fitting.fit(span, xs, values, evidence) catch finding { return unknown(finding) }
  if Tip.of(span, xs, curve, evidence) is some(tip) and tip.witness() is some(x) {
    return Measurement { ..unknown(:hidden_peak), doubt: :witness(x) }
  }

  var estimate = curve.estimate, doubt: Doubt? = none

  // The error has to cover every value that's known, and not only the nodes'. A probe's stake is
  // in the error already, but may be most of it.
  others = evidence.without(xs[1..rule.sample_count - 1])
  stakes = curve.stakes(span, others)
  if stakes.find_max_by(stake => stake) is some(worst) {
    if stakes[worst] > estimate.error {
      estimate = Estimate { ..estimate, error: rule.safety_factor * stakes[worst], fit: :rough }
    }

    if estimate.fit != :settled and stakes[worst] > harmless_stake(curve) {
      doubt = :suspect(others[worst])
    }
  }

  area = estimate.area * span.scale() * curve.unit
  var error = estimate.error * span.scale() * curve.unit
  if estimate.error > 0.0 { error += rule.least_step }  // Those products may underflow.
  if not area.is_finite() or not error.is_finite() {
    return Measurement { ..unknown(:partly_undefined), doubt }
  }

  law_end = if curve.law is none { none } else { curve.end }
  if peak.find(span, xs, evidence, law_end) is some(climb) {
    // There's no searching out to infinity, but splitting a tail takes its samples further.
    is_too_full = evidence.samples.size > most_samples_for_a_climb and span.middle() is not none
    return if climb.is_bounded() and not is_too_full {
      climbing(climb)
    } else {
      unknown(:hidden_peak)
    }
  }

  Measurement {
    area,
    error,
    finding: match estimate.fit {
      :settled => :settled
      :smooth => :smooth
      :rough => :rough
    },
    doubt,
  }
}

// Returns whether a new value would leave its piece's measurement as it is. It's too near the curve
// to be a suspect, and no peak can begin or end at it, since it's between its neighbors in size.
pub fn is_expected(span: Span, sample: Sample, evidence: Evidence) -> Bool {
  (left, right) = evidence.around(sample.x) else return false
  (low, size, high) = (left.value.abs(), sample.value.abs(), right.value.abs())
  if not (low <= size <= high or high <= size <= low) { return false }

  // A probe that was missing would change the curve itself.
  (xs, values) = sampling.reread(span, evidence)
  curve = fitting.fit(span, xs, values, evidence) catch _ { return false }
  if Tip.of(span, xs, curve, evidence) is some(tip) and tip.is_against(sample) { return false }

  not xs.has(sample.x) and curve.stakes(span, [sample])[0] <= harmless_stake(curve)
}

// A value may be a suspect if its stake is above this, since it's then most of the curve's error.
// Up to this it changes nothing in `assess`, which `is_expected` relies on.
fn harmless_stake(curve: Curve) -> F64 { curve.estimate.error / 2.0 }
