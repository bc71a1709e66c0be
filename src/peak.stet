// Finds a value that may be on the side of a peak that the nodes miss, and climbs to the top.
//
// However small such a value is, it says nothing of how high the peak may be. Splitting would find
// out, but rounding noise is full of values like it, and each half would bring new ones. A climb
// makes no new pieces, and the top that it reaches counts toward the error like any other value.

import ./evidence { Evidence, Sample }
import ./rule { Values }
import ./span { End, Span }

// A value stands out if the function falls to less than a tenth of it on both sides.
const prominence = 10.0

// If more than this many of a piece's own samples are on the way down, they've seen the peak.
const widest_spike = 2

// A golden-section search for the greatest height, which is a value's size. The top is the highest
// sample so far, and it's between `low` and `high`.
pub type Climb { low: Sample, top: Sample, high: Sample, flat_steps: Int = 0 }

// Returns the climb from a value that stands out, if there's one that hasn't been climbed. `xs` are
// the piece's own samples. A rise toward `explained` is already accounted for.
pub fn find(span: Span, xs: Values, evidence: Evidence, explained: End?) -> Climb? {
  claim if result is some(climb) { climb.is_new(evidence) }

  samples = evidence.samples
  for index, top in samples {
    (first, last) = spike_around(samples, index) else continue
    if (first == 0 and explained == :low) or (last == samples.size - 1 and explained == :high) {
      continue
    }

    if xs.count(x => samples[first].x <= x <= samples[last].x) > widest_spike { continue }
    if evidence.summits.any(summit => is_as_high(height(top), summit)) { continue }

    low = samples.get(first - 1) else beyond_reach(span.low)
    high = samples.get(last + 1) else beyond_reach(span.high)
    return Climb { low, top, high }
  }

  none
}

// Returns the first and the last of the samples around one that are at least a tenth as high, or
// none if they lead up to a higher one. A tie goes to the left.
fn spike_around(samples: [Sample], index: Int) -> (Int, Int)? {
  claim if result is not none { height(samples[index]) > 0.0 }

  top = height(samples[index])
  if not top > 0.0 or (index > 0 and height(samples[index - 1]) >= top) { return none }

  var first = index, last = index
  while samples.get(last + 1) is some(next) and prominence * height(next) >= top {
    if height(next) > top { return none }
    last += 1
  }

  while samples.get(first - 1) is some(next) and prominence * height(next) >= top {
    if height(next) >= top { return none }
    first -= 1
  }

  (first, last)
}

// Noise leads to summits of its own height, so one climb answers for all the values like it. A
// climb that ended much higher says nothing of them, since it may have found another peak.
fn is_as_high(start: F64, summit: F64) -> Bool {
  claim if start > 0.0 and start == summit { result }

  start <= prominence * summit and summit <= prominence * start
}

fn height(sample: Sample) -> F64 { sample.value.abs() }

// A piece's end is never called, so it's taken to be no drop.
fn beyond_reach(x: F64) -> Sample { Sample { x, value: F64.infinity() } }

const golden_share = 0.3819660112501051

// Returns where to call next, or none once the top is found. That's when both sides are at least
// half as high, twice running since once may be luck, or when there are no doubles left.
pub fn Climb.next_point(self) -> F64? {
  if @flat_steps >= 2 { return none }

  far = if @top.x - @low.x > @high.x - @top.x { @low.x } else { @high.x }
  x = @top.x + golden_share * (far - @top.x)
  if x != @top.x and x != far { x } else { none }
}

// Narrows the search by the value at its next point.
pub fn Climb.advance(edit self, latest: Sample) {
  var lower = latest
  if latest.value.is_finite() and height(latest) > height(@top) {
    lower = replace(edit @top, latest)
  }

  if lower.x < @top.x { @low = lower } else { @high = lower }

  is_flat = 2.0 * height(@low) >= height(@top) and 2.0 * height(@high) >= height(@top)
  @flat_steps = if is_flat { @flat_steps + 1 } else { 0 }
}

pub fn Climb.is_bounded(self) -> Bool { @low.x.is_finite() and @high.x.is_finite() }

pub fn Climb.summit(self) -> F64 { height(@top) }

pub spec fn is_climbed(sample: Sample, summits: [F64]) -> Bool {
  any summit in summits { is_as_high(height(sample), summit) }
}

// If it ended now, its summit would answer for a sample that no other does.
pub spec fn Climb.is_new(self, evidence: Evidence) -> Bool {
  any sample in evidence.samples {
    not is_climbed(sample, evidence.summits) and is_as_high(height(sample), @summit())
  }
}
