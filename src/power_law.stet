// Estimates the area under a function that behaves like c * d^p at a distance d from one end, as
// most awkward endpoints and heavy tails do. The power law's area is known exactly, so only what's
// left over goes through the rule.
//
// Splitting alone can't do this. Under (1 - x)^-0.9, a fortieth of the area is between 1 and the
// double before it.

import ./evidence { Sample }
import ./rule { Estimate, Values }
import ./span { Span }

// A power that's closer to 0 than this isn't awkward.
const least_power = 0.001

// A power at or below this is taken for -1, whose area is infinite.
const divergent_power = -1.0 + 1e-9

// How far rounding alone can move a power that's worked out from two samples.
const power_rounding = 16.0 * F64.epsilon()

// The law whose value is `height` at the distance `anchor`.
pub data Law { power: F64, anchor: F64, height: F64 }

pub fn Law.at(self, distance: F64) -> F64 { @height * (distance / @anchor).pow(@power) }

// Returns its area from the end to a distance of 1.
pub fn Law.area(self) -> F64 { @height * (@anchor.pow(-@power) / (1.0 + @power)) }

// Below this power, most of a law's area is between the end and the outer node.
const steep_power = -0.9

pub fn Law.is_steep(self) -> Bool { @power < steep_power }

pub type Verdict =
  | no_law
  | hides_peak
  | diverges
  // The law, what's left of the samples without it, and the area of the two together.
  | follows(Law, Values, Estimate)

// The samples are in order of their distance from the end. They'd look the same if the law began
// `offset` beyond it.
pub fn judge(distances: Values, values: Values, jitter: F64, offset: F64?) -> Verdict {
  verdict = fit_law(distances, values, jitter, offset)
  if verdict is not :diverges and climbs_steeply(distances, values) { :hides_peak } else { verdict }
}

// Returns whether the outer nodes climb toward the end faster than 1 / d. There may be a peak
// between them and the probe then, and nothing bounds its area, however small the samples are. A
// lone value beside a zero is left to peak.stet, as rounding noise can have one in every piece.
fn climbs_steeply(distances: Values, values: Values) -> Bool {
  values[2] != 0.0
    and values[1].abs() * distances[1]
      > values[2].abs() * distances[2]
      >= values[3].abs() * distances[3]
}

// Returns whether the nodes on either side of their highest one climb as they would toward a pole
// beside it. `heights` are the sizes of the function's own values at `xs`.
pub fn has_inner_pole(xs: Values, heights: Values) -> Bool {
  var top = 1
  for index in 2..=rule.node_count {
    if heights[index] > heights[top] { top = index }
  }

  // It's a slope up to a probe.
  if heights[top - 1] > heights[top] or heights[top + 1] > heights[top] { return false }

  falls_from_pole(xs, heights, top, -1) or falls_from_pole(xs, heights, top, 1)
}

// Going away from a pole, 1 / |f| rises from zero in a straight line, or faster.
fn falls_from_pole(xs: Values, heights: Values, top: Int, away: Int) -> Bool {
  // The top may be on the pole's other side, so it's only used if there aren't three beyond it.
  c = (top + 3 * away).clamp(0, rule.sample_count - 1)
  (a, b) = (c - 2 * away, c - away)
  if a == top - away { return false }  // A side as short as this is a spike, for peak.stet.

  // These are in units of 1 / |f| at a, and of the room that there is for a pole before it.
  (middle, far) = (heights[a] / heights[b], heights[a] / heights[c])
  room = xs[a] - xs[top - away]
  near_slope = (middle - 1.0) * (room / (xs[b] - xs[a]))
  far_slope = (far - middle) * (room / (xs[c] - xs[b]))

  far.is_finite() and far_slope >= 0.99 * near_slope and near_slope >= 1.0
}

// Leaves out what a formula may give at a pole itself, which is 0 if it's guarded.
pub fn telling(samples: [Sample]) -> List<Sample> {
  samples.filter(each => 0.0 < each.value.abs() < F64.infinity())
}

// The furthest back that a pole could be, and the power by which the samples fall from there.
pub data Pole { origin: F64, power: F64 }

// Takes a span's samples to fall from a pole beside their highest, to either side that has enough.
// That needs less room than `judge` does.
pub fn poles(span: Span, samples: [Sample]) -> List<Pole> {
  [pole_at_top(span.low, samples), pole_at_top(span.high, samples.reversed())].filter_map(
    pole => pole
  )
}

// The samples are in order of their distance from `start`.
fn pole_at_top(start: F64, samples: [Sample]) -> Pole? {
  top = try samples.find_max_by(sample => sample.value.abs())
  origin = samples.get(top - 1)?.x else start

  // The top may be on the pole's other side, so it's only used if there aren't two beyond it.
  side = samples[if top + 2 < samples.size { top + 1 } else { top }..]
  if side.size < 2 { return none }

  // From there a pole can only seem steeper than it is, and much steeper on a short side.
  last = side.size - 1
  if top > 0 and (side[last].x - origin) / (side[0].x - origin) < 4.0 { return none }

  powers = [(0, last - last / 2), (last / 2, last)].map(((near, far)) => {
    rise = (side[far].value / side[near].value).abs()
    rise.ln() / ((side[far].x - origin) / (side[near].x - origin)).ln()
  })

  Pole { origin, power: try powers.max() }
}

// Returns about the most area that a span could have, if its samples show one pole that isn't
// steep.
pub fn area_around_pole(span: Span, all_samples: [Sample]) -> F64? {
  if span.is_tail() { return none }

  // A value that isn't finite tells just where the pole is.
  samples = telling(all_samples)
  found = match all_samples.filter(each => not each.value.is_finite()) {
    [] => poles(span, samples)
    [hit] => poles(Span { ..span, high: hit.x }, samples.filter(each => each.x < hit.x))
      + poles(Span { ..span, low: hit.x }, samples.filter(each => each.x > hit.x))
    else => return none
  }

  power = try found.map(pole => pole.power).min()
  if not power >= steep_power { return none }

  top = try samples.max_by(each => each.value.abs())
  sides = [samples[0], samples[samples.size - 1]].sum(each => (each.value * (each.x - top.x)).abs())
  sides / (1.0 + min(power, 0.0)) + top.value.abs() * span.scale() * span.grain()
}

fn fit_law(distances: Values, values: Values, jitter: F64, offset: F64?) -> Verdict {
  // The two outermost samples set the law, and the third checks it.
  outer = if values[0].is_finite() { 0 } else { 1 }
  power = power_after(outer, distances, values) else return :no_law
  if power.abs() < least_power { return :no_law }
  inner_power = power_after(outer + 1, distances, values) else return :no_law

  // A steep rise between just two samples is a jump or a peak.
  if power <= divergent_power {
    return if inner_power < -0.5 { :diverges } else { :no_law }
  }

  (anchor, height) = (distances[outer + 1], values[outer + 1])
  law = Law { power, anchor, height }
  var rest = values
  for index, distance in distances { rest[index] -= law.at(distance) }
  if outer == 0 { rest[0] = 0.0 }  // It's on the law, and would only show magnified rounding.

  tip_area = height * anchor / (1.0 + power)
  law_area = law.area()  // The tip's area may have underflowed.
  rounding = law_area.abs() * (rule.value_rounding + power_rounding / (1.0 + power))
  var doubt = tip_area.abs() * tip_doubt(power, inner_power, (anchor / distances[outer]).ln())

  // From 1e-30 up, x^-0.99 has only half of the area that it has from 0.
  if offset is some(width) {
    doubt += rule.safety_factor * tip_area.abs() * (width / anchor).pow(1.0 + power)
  }

  leftover = rule.estimate(rest, jitter, rounding)
  underflow = ((law_area / height).abs() / (1.0 + power) + 1.0) * rule.least_step
  (area, error) = (law_area + leftover.area, leftover.error + doubt + underflow)
  if not area.is_finite() { return :no_law }

  // If the law and the leftover mostly cancel, their rounding is no measure of what can be had.
  if law_area.abs() > 4.0 * area.abs() { return :no_law }

  is_doubtful = leftover.fit == :settled and doubt > leftover.error
  :follows(law, rest, Estimate {
    area,
    error,
    fit: if is_doubtful { :rough } else { leftover.fit },
  })
}

// Returns the power of the law through a sample and the next, if there is one.
fn power_after(index: Int, distances: Values, values: Values) -> F64? {
  require 0 <= index < rule.sample_count - 1

  (rise, run) = (values[index + 1] / values[index], distances[index + 1] / distances[index])
  if 0.0 < rise < F64.infinity() and 1.0 < run < F64.infinity() {
    rise.ln() / run.ln()
  } else {
    none
  }
}

// Returns the share by which the law's area at the very tip may be wrong, given that the power
// isn't constant. `reach` is the logarithm of the ratio of distances that set the law.
fn tip_doubt(power: F64, inner_power: F64, reach: F64) -> F64 {
  drift = max((power - inner_power).abs() - power_rounding, 0.0)

  // The area lies about `depth` factors of e closer to the end. The three terms allow for a jump
  // between the two outer samples, for a power that's off by `drift`, and for one that goes on
  // drifting, as it does in 1 / (x * ln(x)^2).
  depth = 1.0 / (1.0 + power)
  (drift * (reach + 2.0 * depth + 4.0 * depth * depth / reach)).expm1()
}
