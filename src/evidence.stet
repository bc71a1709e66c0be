// The values that the function has returned inside one piece. They're handed down when the piece is
// split, since its halves' own samples may miss what an earlier call found.

import ./span { Span }

pub data Sample { x: F64, value: F64 }

pub type Evidence {
  pub readonly samples: List<Sample>,
  // The height at which each climb ended, in this piece or in one that it was split from.
  pub summits: List<F64>,
}
  // The samples are in ascending order of x, and no two have the same x.
  claim every sample in @samples { not sample.x.is_nan() }
  claim is_strictly_ascending(@samples)

spec fn is_strictly_ascending(samples: [Sample]) -> Bool {
  every j in 0..samples.size {
    every i in 0..j { samples[i].x < samples[j].x }
  }
}

pub spec fn is_ascending(samples: [Sample]) -> Bool {
  every j in 0..samples.size {
    every i in 0..=j { samples[i].x <= samples[j].x }
  }
}

// Unlike `has`, this finds a sample whose value is NaN.
pub spec fn holds(samples: [Sample], sample: Sample) -> Bool {
  any each in samples { identical(each, sample) }
}

pub spec fn has_one_at(samples: [Sample], x: F64) -> Bool {
  any each in samples { each.x == x }
}

// It has a sample at each point inside the span where `earlier` has one.
pub spec fn Evidence.keeps(self, earlier: Evidence, span: Span) -> Bool {
  every sample in earlier.samples {
    if span.low < sample.x < span.high { has_one_at(@samples, sample.x) }
  }
}

pub fn Evidence.new() -> Evidence { Evidence { samples: [], summits: [] } }

// Returns the evidence for a part of the piece.
pub fn Evidence.within(self, span: Span) -> Evidence {
  proved require span.low < span.high

  // It has the samples that are inside the part, and no others.
  claim every sample in @samples {
    if span.low < sample.x < span.high { holds(result.samples, sample) }
  }

  claim every sample in result.samples {
    span.low < sample.x < span.high and holds(@samples, sample)
  }

  first = @samples.partition_point(each => each.x <= span.low)
  Evidence { samples: copy @samples[first..@position(span.high)], summits: @summits }
}

// Returns the samples that are strictly inside a span.
pub fn Evidence.between(self, span: Span) -> [Sample] {
  rest = @samples[@samples.partition_point(each => each.x <= span.low)..]
  rest[..rest.partition_point(each => each.x < span.high)]
}

// Adds samples, which are in ascending order. Each takes the place of any other at its x.
pub fn Evidence.add(edit self, latest: [Sample]) {
  proved require is_ascending(latest)

  // Nothing is lost, and nothing is made up.
  claim every sample in latest { has_one_at(@samples, sample.x) }
  claim every sample in old @samples { has_one_at(@samples, sample.x) }
  claim every sample in @samples { holds(latest, sample) or holds(old @samples, sample) }

  var merged = List<Sample>(), done = 0
  merged.reserve_exact(@samples.size + latest.size)
  for added, sample in latest {
    invariant 0 <= done <= @samples.size and is_strictly_ascending(merged)
    invariant every each in merged {
      every i in done..@samples.size { each.x < @samples[i].x }
    }

    invariant every each in merged {
      every i in added..latest.size { each.x <= latest[i].x }
    }

    while done < @samples.size and @samples[done].x <= sample.x {
      invariant every each in merged {
        every i in added..latest.size { each.x <= latest[i].x }
      }

      merged.push(@samples[done])
      done += 1
    }

    if merged.last()?.x == sample.x { merged.pop() }
    merged.push(sample)
  }

  merged.extend(@samples[done..])
  @samples = merged
}

// Adds one sample, at a point that has none.
pub fn Evidence.insert(edit self, sample: Sample) {
  proved require not sample.x.is_nan() and not has_one_at(@samples, sample.x)

  @samples.insert(@position(sample.x), sample)
}

// Returns the nearest samples on either side of a point that has none.
pub fn Evidence.around(self, x: F64) -> (Sample, Sample)? {
  next = @position(x)
  (try @samples.get(next - 1), try @samples.get(next))
}

// Returns the samples that aren't at any of the points, which are in ascending order.
pub fn Evidence.without(self, points: [F64]) -> List<Sample> {
  claim every sample in @samples { points.has(sample.x) or holds(result, sample) }
  claim every sample in result { has_one_at(@samples, sample.x) }

  var others = List<Sample>(), next = 0
  others.reserve_exact(@samples.size)
  for sample in @samples {
    while next < points.size and points[next] < sample.x { next += 1 }
    if points.get(next) != sample.x { others.push(sample) }
  }

  others
}

// Returns the other's samples, at the points where it has none of its own.
pub fn Evidence.lacking(self, other: Evidence) -> List<Sample> {
  var next = 0
  other.samples.filter(sample => {
    while next < @samples.size and @samples[next].x < sample.x { next += 1 }
    @samples.get(next)?.x != sample.x
  })
}

pub fn Evidence.forget(edit self, x: F64) {
  claim identical(@samples, (old @samples).filter(each => each.x != x))

  @samples.retain(each => each.x != x)
}

pub fn Evidence.value_at(self, x: F64) -> F64? {
  claim (result is not none) == has_one_at(@samples, x)
  claim every each in @samples {
    if each.x == x { identical(result, some(each.value)) }
  }

  sample = try @samples.get(@position(x))
  if sample.x == x { sample.value } else { none }
}

fn Evidence.position(self, x: F64) -> Size { @samples.partition_point(each => each.x < x) }
