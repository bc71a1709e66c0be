// What's known of poles: the limits on their powers, and how samples show one that's anywhere in a
// piece. power_law.stet measures one that's at an end.
//
// A pole is like d^power at a distance d, and its area is infinite if the power is -1 or less. The
// limits below run from the mildest to the steepest.

import ./evidence { Sample }
import ./rule { Values }
import ./span { Span }

// A rise to a probe is only taken for a divergence if the next pair of samples is steeper than
// this.
pub const confirming_power = -0.5

// However narrow a mesh is, its error covers a pole that's as mild as this.
pub const mild_power = -0.75

// Below this power, most of a pole's area is between the end and the outer node.
pub const steep_power = -0.9

// The last two limits both stand for -1, and differ in how well the power is known. `find` has only
// a short run of samples, over which a background can make a pole of -1 seem a little milder.
pub const divergent_found_power = -0.99

// A power law is set by samples that are many powers of ten apart, so its limit can be far closer.
pub const divergent_law_power = -1.0 + 1e-9

// Returns whether a span has too little room for a pole to show its power, which takes about a
// thousand doubles.
pub fn is_cramped(span: Span) -> Bool { span.grain() > 1e-3 }

// Returns whether the nodes on either side of their highest one climb as they would toward a pole
// beside it. `heights` are the sizes of the function's own values at `xs`.
pub fn is_among_nodes(xs: Values, heights: Values) -> Bool {
  var top = 1
  for index in 2..=rule.node_count {
    if heights[index] > heights[top] { top = index }
  }

  // It's a slope up to a probe.
  if heights[top - 1] > heights[top] or heights[top + 1] > heights[top] { return false }

  falls_from_pole(xs, heights, top, -1) or falls_from_pole(xs, heights, top, 1)
}

// Going away from a pole, 1 / |f| rises from zero in a straight line, or faster.
fn falls_from_pole(xs: Values, heights: Values, top: Int, away: Int) -> Bool {
  // The top may be on the pole's other side, so it's only used if there aren't three beyond it.
  c = (top + 3 * away).clamp(0, rule.sample_count - 1)
  (a, b) = (c - 2 * away, c - away)
  if a == top - away { return false }  // A side as short as this is a spike, for peak.stet.

  // These are in units of 1 / |f| at a, and of the room that there is for a pole before it.
  (middle, far) = (heights[a] / heights[b], heights[a] / heights[c])
  room = xs[a] - xs[top - away]
  near_slope = (middle - 1.0) * (room / (xs[b] - xs[a]))
  far_slope = (far - middle) * (room / (xs[c] - xs[b]))

  far.is_finite() and far_slope >= 0.99 * near_slope and near_slope >= 1.0
}

// Leaves out what a formula may give at a pole itself, which is 0 if it's guarded.
pub fn telling(samples: [Sample]) -> List<Sample> {
  samples.filter(each => 0.0 < each.value.abs() < F64.infinity())
}

// The furthest back that a pole could be, and the power by which the samples fall from there.
pub data Pole { origin: F64, power: F64 }

// Takes a span's samples to fall from a pole beside their highest, to either side that has enough.
// That needs less room than `power_law.judge` does.
pub fn find(span: Span, samples: [Sample]) -> List<Pole> {
  [pole_at_top(span.low, samples), pole_at_top(span.high, samples.reversed())].filter_map(
    pole => pole
  )
}

// The samples are in order of their distance from `start`.
fn pole_at_top(start: F64, samples: [Sample]) -> Pole? {
  top = try samples.find_max_by(sample => sample.value.abs())
  origin = samples.get(top - 1)?.x else start

  // The top may be on the pole's other side, so it's only used if there aren't two beyond it.
  side = samples[if top + 2 < samples.size { top + 1 } else { top }..]
  if side.size < 2 { return none }

  // From there a pole can only seem steeper than it is, and much steeper on a short side.
  last = side.size - 1
  if top > 0 and (side[last].x - origin) / (side[0].x - origin) < 4.0 { return none }

  powers = [(0, last - last / 2), (last / 2, last)].map(((near, far)) => {
    rise = (side[far].value / side[near].value).abs()
    rise.ln() / ((side[far].x - origin) / (side[near].x - origin)).ln()
  })

  Pole { origin, power: try powers.max() }
}

// Returns about the most area that a span could have, if its samples show one pole that isn't
// steep.
pub fn area_around(span: Span, all_samples: [Sample]) -> F64? {
  if span.is_tail() { return none }

  // A value that isn't finite tells just where the pole is.
  samples = telling(all_samples)
  found = match all_samples.filter(each => not each.value.is_finite()) {
    [] => find(span, samples)
    [hit] => find(Span { ..span, high: hit.x }, samples.filter(each => each.x < hit.x))
      + find(Span { ..span, low: hit.x }, samples.filter(each => each.x > hit.x))
    else => return none
  }

  power = try found.map(pole => pole.power).min()
  if not power >= steep_power { return none }

  top = try samples.max_by(each => each.value.abs())
  sides = [samples[0], samples[samples.size - 1]].sum(each => (each.value * (each.x - top.x)).abs())
  sides / (1.0 + min(power, 0.0)) + top.value.abs() * span.scale() * span.grain()
}
