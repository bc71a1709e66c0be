// What an estimate takes the function to be across a piece, and how much a sample says against it.

import ./evidence { Sample }
import ./power_law { Law }
import ./rule { Estimate, Values }
import ./span { End, Span }

// The polynomial through `rest`, on top of any law. Both run from `end`. They and the estimate of
// their area are in multiples of `unit`.
pub data Curve { end: End, law: Law?, rest: Values, estimate: Estimate, unit: F64 }

pub fn Curve.has_pole(self) -> Bool { @law is some(law) and law.power < 0.0 }

// Returns each sample's stake, which is the area that the curve would leave out if it were as far
// off as it is there, all the way from one node to the next. It's infinite if the value isn't
// finite.
pub fn Curve.stakes(self, span: Span, samples: [Sample]) -> List<F64> {
  distances = samples.map(sample => span.distance(@end, sample.x))
  var stakes = rule.interpolate(@rest, distances)
  for index, sample in samples {
    (distance, value) = (distances[index], span.stretched(sample.x, sample.value) / @unit)
    var height = stakes[index], width = rule.gap_around(distance)
    if @law is some(law) {
      height += law.at(distance)

      // A law may be vast near its end, but only over a stretch as short as the distance to there.
      // A value that's far above it is something else, which may be wider.
      if distance < rule.position(0) and value.abs() <= 2.0 * height.abs() { width = distance }
    }

    // Only a part calls so far out in a tail, where no split may ever reach. Were the value to keep
    // that much area in each factor of e, there'd still be fewer than 1,000 of those in all.
    if span.is_tail() {
      from_infinity = span.distance(span.far_end(), sample.x)
      if from_infinity < F64.epsilon() / 4.0 { width = min(width, 1000.0 * from_infinity) }
    }

    stake = (value - height).abs() * width
    stakes[index] = if stake.is_nan() { F64.infinity() } else { stake }
  }

  stakes
}

// Returns the area under the curve over a stretch of its piece.
pub fn Curve.area_over(self, span: Span, stretch: Span) -> F64 {
  (to_low, to_high) = (@area_to(span, stretch.low), @area_to(span, stretch.high))
  (if @end == :low { to_high - to_low } else { to_low - to_high }) * span.scale() * @unit
}

// Returns the area between `end` and x, on the rule's interval.
fn Curve.area_to(self, span: Span, x: F64) -> F64 {
  if x == span.at(@end) { return 0.0 }

  var area = rule.area_to(@rest, span.distance(@end, x))
  if @law is some(law) {
    area += law.area() * span.distance_to_the(1.0 + law.power, @end, x)
  }

  area
}
