// Estimates the area under a function that behaves like c * d^p at a distance d from one end, as
// most awkward endpoints and heavy tails do. The power law's area is known exactly, so only what's
// left over goes through the rule.
//
// Splitting alone can't do this. Under (1 - x)^-0.9, a fortieth of the area is between 1 and the
// double before it.

import ./poles
import ./rule { Estimate, Values }

// A power that's closer to 0 than this isn't awkward.
const least_power = 0.001

// How far rounding alone can move a power that's worked out from two samples.
const power_rounding = 16.0 * F64.epsilon()

// The law whose value is `height` at the distance `anchor`.
pub data Law { power: F64, anchor: F64, height: F64 }

pub fn Law.at(self, distance: F64) -> F64 { @height * (distance / @anchor).pow(@power) }

// Returns its area from the end to a distance of 1.
pub fn Law.area(self) -> F64 { @height * (@anchor.pow(-@power) / (1.0 + @power)) }

// Returns whether most of its area is between the end and the outer node.
pub fn Law.is_steep(self) -> Bool { @power < poles.steep_power }

pub type Verdict =
  | no_law
  | hides_peak
  | diverges
  // The law, what's left of the samples without it, and the area of the two together.
  | follows(Law, Values, Estimate)

// The samples are in order of their distance from the end. They'd look the same if the law began
// `offset` beyond it.
pub fn judge(distances: Values, values: Values, jitter: F64, offset: F64?) -> Verdict {
  verdict = fit_law(distances, values, jitter, offset)
  if verdict is not :diverges and climbs_steeply(distances, values) { :hides_peak } else { verdict }
}

// Returns whether the outer nodes climb toward the end faster than 1 / d. There may be a peak
// between them and the probe then, and nothing bounds its area, however small the samples are. A
// lone value beside a zero is left to peak.stet, as rounding noise can have one in every piece.
fn climbs_steeply(distances: Values, values: Values) -> Bool {
  values[2] != 0.0
    and values[1].abs() * distances[1]
      > values[2].abs() * distances[2]
      >= values[3].abs() * distances[3]
}

fn fit_law(distances: Values, values: Values, jitter: F64, offset: F64?) -> Verdict {
  // The two outermost samples set the law, and the third checks it.
  outer = if values[0].is_finite() { 0 } else { 1 }
  power = power_after(outer, distances, values) else return :no_law
  if power.abs() < least_power { return :no_law }
  inner_power = power_after(outer + 1, distances, values) else return :no_law

  // A steep rise between just two samples is a jump or a peak.
  if power <= poles.divergent_law_power {
    return if inner_power < poles.confirming_power { :diverges } else { :no_law }
  }

  (anchor, height) = (distances[outer + 1], values[outer + 1])
  law = Law { power, anchor, height }
  var rest = values
  for index, distance in distances { rest[index] -= law.at(distance) }
  if outer == 0 { rest[0] = 0.0 }  // It's on the law, and would only show magnified rounding.

  tip_area = height * anchor / (1.0 + power)
  law_area = law.area()  // The tip's area may have underflowed.
  rounding = law_area.abs() * (rule.value_rounding + power_rounding / (1.0 + power))
  var doubt = tip_area.abs() * tip_doubt(power, inner_power, (anchor / distances[outer]).ln())

  // From 1e-30 up, x^-0.99 has only half of the area that it has from 0.
  if offset is some(width) {
    doubt += rule.safety_factor * tip_area.abs() * (width / anchor).pow(1.0 + power)
  }

  leftover = rule.estimate(rest, jitter, rounding)
  underflow = ((law_area / height).abs() / (1.0 + power) + 1.0) * rule.least_step
  (area, error) = (law_area + leftover.area, leftover.error + doubt + underflow)
  if not area.is_finite() { return :no_law }

  // If the law and the leftover mostly cancel, their rounding is no measure of what can be had.
  if law_area.abs() > 4.0 * area.abs() { return :no_law }

  is_doubtful = leftover.fit == :settled and doubt > leftover.error
  :follows(law, rest, Estimate {
    area,
    error,
    fit: if is_doubtful { :rough } else { leftover.fit },
  })
}

// Returns the power of the law through a sample and the next, if there is one.
fn power_after(index: Int, distances: Values, values: Values) -> F64? {
  require 0 <= index < rule.sample_count - 1

  (rise, run) = (values[index + 1] / values[index], distances[index + 1] / distances[index])
  if 0.0 < rise < F64.infinity() and 1.0 < run < F64.infinity() {
    rise.ln() / run.ln()
  } else {
    none
  }
}

// Returns the share by which the law's area at the very tip may be wrong, given that the power
// isn't constant. `reach` is the logarithm of the ratio of distances that set the law.
fn tip_doubt(power: F64, inner_power: F64, reach: F64) -> F64 {
  drift = max((power - inner_power).abs() - power_rounding, 0.0)

  // The area lies about `depth` factors of e closer to the end. The three terms allow for a jump
  // between the two outer samples, for a power that's off by `drift`, and for one that goes on
  // drifting, as it does in 1 / (x * ln(x)^2).
  depth = 1.0 / (1.0 + power)
  (drift * (reach + 2.0 * depth + 4.0 * depth * depth / reach)).expm1()
}
