// A stretch of the caller's axis, and how it maps onto the rule's interval from 0 to 1.

const infinity = F64.infinity()

pub data Span { low: F64, high: F64 }

// Returns whether x is strictly inside.
pub fn Span.surrounds(self, x: F64) -> Bool { @low < x < @high }

// Returns the number that's nearest to x, of those inside the span or at its ends.
pub fn Span.nearest(self, x: F64) -> F64 {
  if x >= @high { @high } else if x >= @low { x } else { @low }
}

// Returns the numbers that are strictly inside, as the first and the last, or none if the two ends
// are neighboring doubles.
pub fn Span.interior(self) -> (F64, F64)? {
  claim if result is some((first, last)) { @low < first <= last < @high }

  (first, last) = (@low.nextafter(infinity), @high.nextafter(-infinity))
  if @low < first <= last < @high { (first, last) } else { none }
}

// A tail is a span with one infinite end. An integral is always cut at zero, so no span has two,
// and no finite one is too wide for a double.
pub fn Span.is_tail(self) -> Bool { not (@low.is_finite() and @high.is_finite()) }

// Returns what an area over the rule's interval is multiplied by. A tail's scale grows with its
// distance from zero, so each split moves it twice as far out.
pub fn Span.scale(self) -> F64 {
  if not @is_tail() { return @high - @low }

  max(min(@low.abs(), @high.abs()), 1.0)
}

pub type End = low | high

pub fn Span.at(self, end: End) -> F64 {
  match end {
    :low => @low
    :high => @high
  }
}

// `stretch` is how much the map spreads the axis at x, so the function's value is multiplied by it.
pub data Point { x: F64, stretch: F64 }

// Returns the point that's at some distance, up to a half, from one end of the rule's interval.
// A tail is mapped by x = start + scale * t / (1 - t).
pub fn Span.point(self, end: End, distance: F64) -> Point {
  (near, far, inward) = match end {
    :low => (@low, @high, @scale())
    :high => (@high, @low, -@scale())
  }

  rest = 1.0 - distance
  if not near.is_finite() {
    Point { x: far - inward * (rest / distance), stretch: 1.0 / (distance * distance) }
  } else if not far.is_finite() {
    Point { x: near + inward * (distance / rest), stretch: 1.0 / (rest * rest) }
  } else {
    Point { x: near + inward * distance, stretch: 1.0 }
  }
}

// Returns the point at which to probe an end. It's close enough to see a peak of ordinary width at
// the end of a vast span, and no closer, since a singular function's value there adds to the error.
pub fn Span.probe(self, end: End) -> Point {
  reach = if @at(end).is_finite() { max(@scale(), 1.0) } else { 1.0 }
  @point(end, F64.epsilon() / reach)
}

// Returns the double just inside an end that's so near zero that a thousand more lie between it and
// the probe, which is room for a whole peak.
pub fn Span.close_probe(self) -> F64? {
  claim if result is some(x) { @surrounds(x) }

  (first, last) = try @interior()
  near = min(@scale(), 1.0) / 1000.0
  if 0.0 < @low.abs() < near { return first }
  if 0.0 < @high.abs() < near { return last }

  none
}

// Returns how far an end is from zero, on the rule's interval, if its probe is too far away to tell
// the two apart.
pub fn Span.hidden_offset(self, end: End) -> F64? {
  offset = @at(end).abs()
  if 0.0 < offset < (@probe(end).x - @at(end)).abs() {
    (offset / @scale()).nextafter(infinity)  // It's rounded up, since it may underflow.
  } else {
    none
  }
}

// Returns how far x is from one end, on the rule's interval. It undoes `point`, so it says where a
// sample really is once its x has been rounded.
pub fn Span.distance(self, end: End, x: F64) -> F64 {
  if not @is_tail() { return (x - @at(end)).abs() / @scale() }

  if not x.is_finite() {
    return if @at(end).is_finite() { 1.0 } else { 0.0 }
  }

  out = @scales_out(x)
  if @at(end).is_finite() { out / (1.0 + out) } else { 1.0 / (1.0 + out) }
}

// Returns a power of that distance, which may be far from 0 though the distance underflows.
pub fn Span.distance_to_the(self, power: F64, end: End, x: F64) -> F64 {
  distance = @distance(end, x)
  if distance >= F64.smallest_normal() or @is_tail() { return distance.pow(power) }

  (power * ((x - @at(end)).abs().ln() - @scale().ln())).exp()
}

// Returns how much the map spreads the axis at x.
pub fn Span.stretch(self, x: F64) -> F64 {
  if @is_tail() { (1.0 + @scales_out(x)).powi(2) } else { 1.0 }
}

// Returns a value at x times that. Far beyond a tail's probe the stretch overflows, though the
// product may not.
pub fn Span.stretched(self, x: F64, value: F64) -> F64 {
  stretch = @stretch(x)
  if stretch.is_finite() { value * stretch } else { value * @scales_out(x) * @scales_out(x) }
}

// Returns how much of the rule's interval a stretch of the span takes up.
pub fn Span.share(self, stretch: Span) -> F64 {
  if not @is_tail() { return stretch.scale() / @scale() }

  (@distance(@far_end(), stretch.low) - @distance(@far_end(), stretch.high)).abs()
}

// Returns a tail's infinite end.
pub fn Span.far_end(self) -> End {
  if @low.is_finite() { :high } else { :low }
}

// Returns how far x is from a tail's start, as a multiple of its scale.
fn Span.scales_out(self, x: F64) -> F64 {
  start = if @low.is_finite() { @low } else { @high }
  (x - start).abs() / @scale()
}

// Returns the largest step between neighboring doubles, as a share of the rule's interval.
pub fn Span.grain(self) -> F64 {
  if @is_tail() { return F64.epsilon() }

  max(max(@low.abs(), @high.abs()), F64.smallest_normal()) * F64.epsilon() / @scale()
}

// In the halves of a span with a coarser grain, the outer nodes would all but touch the probes.
const coarsest_grain = 1.0 / 4096.0

// Returns where to split the span, or none if it's too narrow or too far out.
pub fn Span.middle(self) -> F64? {
  claim if result is some(x) {
    @surrounds(x) and Span { ..self, high: x }.interior() is not none
  }

  x = @point(:low, 0.5).x
  has_room = Span { ..self, high: x }.interior() is not none  // So a split always makes calls.
  if @grain() <= coarsest_grain and @surrounds(x) and has_room { x } else { none }
}
