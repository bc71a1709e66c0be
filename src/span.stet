// A stretch of the caller's axis, and how it maps onto the rule's interval from 0 to 1.

const infinity = F64.infinity()

pub data Span { low: F64, high: F64 }

// Returns whether x is strictly inside.
pub fn Span.surrounds(self, x: F64) -> Bool { @low < x < @high }

// Returns the numbers that are strictly inside, as the first and the last, or none if the two ends
// are neighboring doubles.
pub fn Span.interior(self) -> (F64, F64)? {
  claim if result is some((first, last)) { @low < first <= last < @high }

  (first, last) = (@low.nextafter(infinity), @high.nextafter(-infinity))
  if @low < first <= last < @high { (first, last) } else { none }
}

pub fn Span.width(self) -> F64 { @high - @low }

// Returns the point that a position between 0 and 1 stands for. It's measured from the nearer end,
// which keeps its distance from that end accurate.
pub fn Span.point_at(self, position: F64) -> F64 {
  if position <= 0.5 { @low + position * @width() } else { @high - (1.0 - position) * @width() }
}

// Returns the largest step between neighboring doubles in the span, as a share of its width.
pub fn Span.grain(self) -> F64 {
  max(max(@low.abs(), @high.abs()), F64.smallest_normal()) * F64.epsilon() / @width()
}

// In the halves of a span with a coarser grain, the outer nodes would all but touch the ends.
const coarsest_grain = 1.0 / 4096.0

// Returns where to split the span, or none if it's too narrow.
pub fn Span.middle(self) -> F64? {
  claim if result is some(x) { @surrounds(x) }

  x = @point_at(0.5)
  if @grain() <= coarsest_grain and @surrounds(x) { x } else { none }
}
