// Tells what kind of stretch a piece is, from how its nodes' values rise and fall.

import ./rule { Values }

// One jump, corner or cusp seldom doubles the function across this many gaps between nodes.
const steep_gaps = 6

// Returns whether the function keeps on doubling, halving or changing sign from node to node.
pub fn is_steep(values: Values) -> Bool {
  var count = 0
  for index in 1..rule.node_count {
    (left, right) = (values[index], values[index + 1])
    if (right - left).abs() > max(left.abs(), right.abs()) / 2.0 { count += 1 }
  }

  count >= steep_gaps
}

// Returns whether the nodes only rise, or only fall.
pub fn is_one_way(values: Values) -> Bool {
  var rises = false, falls = false
  for index in 1..rule.node_count {
    if values[index + 1] > values[index] { rises = true }
    if values[index + 1] < values[index] { falls = true }
  }

  not (rises and falls)
}

// Two peaks and the valley between them are three turns.
const wave_turns = 4

// A turn that's less than this share of the nodes' range may be a ripple on a peak's side.
const ripple = 0.05

// Returns whether the nodes go up and down again and again. A turn is a node that's well above both
// of its neighbors, or well below them.
pub fn is_wave(values: Values) -> Bool {
  var lowest = values[1], highest = values[1], turns = 0
  for value in values[1..=rule.node_count] {
    (lowest, highest) = (min(lowest, value), max(highest, value))
  }

  least = ripple * (highest - lowest)
  for index in 2..rule.node_count {
    (before, after) = (values[index] - values[index - 1], values[index] - values[index + 1])
    if min(before, after) > least or max(before, after) < -least { turns += 1 }
  }

  turns >= wave_turns
}
