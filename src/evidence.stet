// The values that the function has returned inside one piece. They're handed down when the piece is
// split, since its halves' own samples may miss what an earlier call found.

import ./span { Span }

pub data Sample { x: F64, value: F64 }

pub type Evidence {
  // In ascending order of x, and no two have the same x.
  pub readonly samples: List<Sample>,
  // The height at which each climb ended, in this piece or in one that it was split from.
  pub summits: List<F64>,
}

pub fn Evidence.new() -> Evidence { Evidence { samples: [], summits: [] } }

// Returns the evidence for a part of the piece.
pub fn Evidence.within(self, span: Span) -> Evidence {
  first = @samples.partition_point(each => each.x <= span.low)
  Evidence { samples: copy @samples[first..@position(span.high)], summits: @summits }
}

// Adds samples, which are in ascending order. Each takes the place of any other at its x.
pub fn Evidence.add(edit self, latest: [Sample]) {
  var merged = List<Sample>(), done = 0
  merged.reserve_exact(@samples.size + latest.size)
  for sample in latest {
    while done < @samples.size and @samples[done].x <= sample.x {
      merged.push(@samples[done])
      done += 1
    }

    if merged.last()?.x == sample.x { merged.pop() }
    merged.push(sample)
  }

  merged.extend(@samples[done..])
  @samples = merged
}

// Returns the samples that aren't at any of the points, which are in ascending order.
pub fn Evidence.without(self, points: [F64]) -> List<Sample> {
  var others = List<Sample>(), next = 0
  others.reserve_exact(@samples.size)
  for sample in @samples {
    while next < points.size and points[next] < sample.x { next += 1 }
    if points.get(next) != sample.x { others.push(sample) }
  }

  others
}

pub fn Evidence.forget(edit self, x: F64) { @samples.retain(each => each.x != x) }

pub fn Evidence.value_at(self, x: F64) -> F64? {
  sample = try @samples.get(@position(x))
  if sample.x == x { sample.value } else { none }
}

fn Evidence.position(self, x: F64) -> Size { @samples.partition_point(each => each.x < x) }
