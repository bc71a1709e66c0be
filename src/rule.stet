// Estimates the area under a function from 0 to 1, from its values at 21 fixed nodes. The fine
// estimate is Kronrod's, which uses them all, and the coarse one is Gauss's, which uses 10.
//
// Both are blind between the outer nodes and the ends, where a jump or a narrow peak can hide. So
// there's also a probe just inside each end, which adds to the error but not to the area.

pub const node_count = 21

// The two probes are the first and the last sample, and the nodes are between them.
pub const sample_count = node_count + 2

// The function's value at each sample.
pub type Values = [F64; sample_count]

// How well the coarse and the fine estimates agree. A `settled` estimate has nothing left in its
// error but rounding, so a narrower piece wouldn't improve it.
pub type Fit = settled | smooth | rough

pub data Estimate { area: F64, error: F64, fit: Fit }

data Node { at: F64, fine: F64, coarse: F64 }

// The nodes up to the middle one, with their weights. The rest mirror these.
const lower_nodes: [Node; 11] = [
  Node { at: 0.0021714184870959595, fine: 0.005847319433685937, coarse: 0.0 },
  Node { at: 0.01304673574141414, fine: 0.016279081153982362, coarse: 0.03333567215434407 },
  Node { at: 0.034921254322145885, fine: 0.027377948287175997, coarse: 0.0 },
  Node { at: 0.06746831665550775, fine: 0.03751983740545998, coarse: 0.0747256745752903 },
  Node { at: 0.10959113670679155, fine: 0.0465627272918488, coarse: 0.0 },
  Node { at: 0.1602952158504878, fine: 0.05469357940114882, coarse: 0.10954318125799102 },
  Node { at: 0.21862143266569767, fine: 0.06174598813103292, coarse: 0.0 },
  Node { at: 0.2833023029353764, fine: 0.06735460865573667, coarse: 0.13463335965499817 },
  Node { at: 0.3528035686492699, fine: 0.07138796928853004, coarse: 0.0 },
  Node { at: 0.4255628305091844, fine: 0.07386955245066924, coarse: 0.14776211235737644 },
  Node { at: 0.5, fine: 0.07472277700145845, coarse: 0.0 },
]

const nodes: [Node; node_count] = all_nodes()

fn all_nodes() -> [Node; node_count] {
  var all = [lower_nodes[10]; node_count]
  for index in 0..10 {
    node = lower_nodes[index]
    all[index] = node
    all[node_count - 1 - index] = Node { ..node, at: 1.0 - node.at }
  }

  all
}

// Returns where a node is, between 0 and 1. They're in ascending order.
pub fn position(index: Int) -> F64 {
  require 0 <= index < node_count

  nodes[index].at
}

// The weights that extend the polynomial through the nodes to 0. Reversed, they extend it to 1.
const edge_weights: [F64; node_count] = lagrange_weights_at_zero()

fn lagrange_weights_at_zero() -> [F64; node_count] {
  var weights = [1.0; node_count]
  for index, node in nodes {
    for other in nodes {
      if other.at != node.at { weights[index] *= other.at / (other.at - node.at) }
    }
  }

  weights
}

// A node's Lagrange polynomial is its weight here times the distances from all the other nodes.
const lagrange_weights: [F64; node_count] = all_lagrange_weights()

fn all_lagrange_weights() -> [F64; node_count] {
  var weights = [1.0; node_count]
  for index, node in nodes {
    for other in nodes {
      if other.at != node.at { weights[index] /= node.at - other.at }
    }
  }

  weights
}

// Returns the value at each point of the polynomial through the nodes, whose area is the fine
// estimate. The points are in the inner loop so that it can be vectorized.
pub fn interpolate(samples: Values, points: [F64]) -> List<F64> {
  // The weights are vast and the products tiny, so the values are brought near to 1.
  var size = F64.smallest_normal()
  for value in samples[1..sample_count - 1] { size = max(size, value.abs()) }

  var sums = List.filled(points.size, 0.0), products = List.filled(points.size, 1.0)
  for rank, node in nodes {
    term = samples[1 + rank] / size * lagrange_weights[rank]
    for index, point in points {
      sums[index] = sums[index] * (point - node.at) + term * products[index]
      products[index] *= point - node.at
    }
  }

  for edit sum in sums { sum *= size }
  sums
}

// Returns the area under that polynomial from 0 to a point. The fine estimate is exact for it.
pub fn area_to(samples: Values, point: F64) -> F64 {
  var area = 0.0
  for index, height in interpolate(samples, nodes.map(node => node.at * point)) {
    area += nodes[index].fine * height
  }

  area * point
}

// Returns the distance between the nodes, or the node and the end, on either side of a point.
pub fn gap_around(at: F64) -> F64 {
  next = nodes.count(node => node.at < at)
  if 0 < next < node_count { nodes[next].at - nodes[next - 1].at } else { nodes[0].at }
}

// At a corner or a jump, the fine estimate can be further from the truth than from the coarse one.
pub const safety_factor = 100.0

// The rounding that's allowed for in the function's values and in the sums of them.
pub const value_rounding = 20.0 * F64.epsilon()

// The smallest double above 0. Below about 1e-308, it's the step from each one to the next.
pub const least_step = 5e-324

// A few more splits, or a sum, may take a value as large as this past the largest double.
pub const vast = 1e300

// A disagreement above this share of the function's spread means that the nodes don't resolve it.
const rough_share = 1e-6

// `jitter` is how far rounding may have moved each node from its place, and `noise` is any rounding
// that the samples carry from larger numbers.
pub fn estimate(samples: Values, jitter: F64, noise: F64 = 0.0) -> Estimate {
  values = samples[1..sample_count - 1]
  var area = 0.0, magnitude = 0.0, area_gap = 0.0, moment_gap = 0.0
  for index, node in nodes {
    value = values[index]
    area += node.fine * value
    magnitude += node.fine * value.abs()
    area_gap += (node.fine - node.coarse) * value
    moment_gap += (node.fine - node.coarse) * (2.0 * node.at - 1.0) * value
  }

  var variation = 0.0
  for index in 1..node_count { variation += (values[index] - values[index - 1]).abs() }

  // The two areas can agree by luck, so the two first moments have to agree as well.
  node_gap = area_gap.abs() + moment_gap.abs()
  unseen = unseen_area(samples)
  disagreement = node_gap + unseen

  // However small a term of a sum is, it may be off by half a step, which can hide a disagreement.
  underflow = F64(values.count(value => value != 0.0)) / 2.0 * least_step
  rounding = value_rounding * magnitude + jitter * variation + noise
  if disagreement <= rounding + underflow {
    return Estimate { area, error: safety_factor * underflow + rounding, fit: :settled }
  }

  Estimate {
    area,
    error: safety_factor * (node_gap + underflow) + unseen + rounding,
    fit: if is_rough(samples, disagreement) { :rough } else { :smooth },
  }
}

// Returns whether a disagreement is too large for the nodes to have resolved the function.
pub fn is_rough(samples: Values, disagreement: F64) -> Bool {
  var area = 0.0, spread = 0.0
  for index, node in nodes { area += node.fine * samples[1 + index] }
  for index, node in nodes { spread += node.fine * (samples[1 + index] - area).abs() }
  disagreement > rough_share * spread
}

// Returns how much area could lie beyond the outer nodes, going by how far each probe is from what
// the nodes predict. A probe that isn't finite is left for fringe.stet to judge.
fn unseen_area(samples: Values) -> F64 {
  var low_surprise = samples[0], high_surprise = samples[sample_count - 1]
  for index, weight in edge_weights {
    low_surprise -= weight * samples[1 + index]
    high_surprise -= weight * samples[node_count - index]
  }

  var unseen = 0.0
  if samples[0].is_finite() { unseen += low_surprise.abs() * nodes[0].at }
  if samples[sample_count - 1].is_finite() { unseen += high_surprise.abs() * nodes[0].at }
  unseen
}
