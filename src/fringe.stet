// Decides which values count in a piece's fringe, which is between an outer node and an end.
//
// A sound formula often breaks down there, so the piece ignores some of what it gives:
// - A probe's value counts by `counts_at`, and so does a climb's anywhere in the fringe.
// - One that another mesh found, or a height, counts by `counts_beyond_probe` from the probe
//   outward, and always counts further in.
// - One that's called to check a power law or a suspect always counts, as a node's does.

import ./evidence { Sample }
import ./rule
import ./sampling
import ./span { End, Span }

// A sound formula often divides by 0 very near a finite end. Far out in a tail it may overflow, but
// what should bring it back down is then 0 or infinite too, which gives NaN. So infinity there
// means that the function grows.
fn counts_at(end: F64, sample: Sample) -> Bool {
  if end.is_finite() { sample.value.is_finite() } else { not sample.value.is_nan() }
}

// A value that has all but overflowed at a finite end is ignored too, since the power law that
// accounts for it may overflow there.
fn counts_beyond_probe(end: F64, sample: Sample) -> Bool {
  counts_at(end, sample) and not (end.is_finite() and sample.value.abs() > rule.vast)
}

// Returns those of a piece's own samples that count, which is all but perhaps its probes.
pub fn counted_own(span: Span, own: [Sample; rule.sample_count]) -> [Sample] {
  last = rule.sample_count - 1
  from = if counts_at(span.low, own[0]) { 0 } else { 1 }
  to = if counts_at(span.high, own[last]) { last + 1 } else { last }
  own[from..to]
}

// Returns whether a close probe counts. It's always beside an end that's finite.
pub fn counts_as_close_probe(sample: Sample) -> Bool { sample.value.is_finite() }

// Returns whether a sample counts that was taken in search of a peak's top.
pub fn counts_in_climb(span: Span, sample: Sample) -> Bool {
  not End.all.any(
    end => span.distance(end, sample.x) < rule.position(0) and not counts_at(span.at(end), sample)
  )
}

// Returns those samples that count in a piece, of some that were taken for another purpose.
pub fn counted_from_elsewhere(span: Span, samples: [Sample]) -> List<Sample> {
  points = sampling.points(span) else return []
  (first, last) = (points[0].x, points[rule.sample_count - 1].x)
  samples.filter(
    each => (each.x > first or counts_beyond_probe(span.low, each))
      and (each.x < last or counts_beyond_probe(span.high, each))
  )
}
