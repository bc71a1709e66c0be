// Tells what kind of stretch a piece is, from how its nodes' values rise and fall.

import ./rule { Values }

// A jump, a corner or a pole doubles the function across fewer gaps between nodes than this.
const steep_gaps = 6

// Returns whether the function keeps on doubling, halving or changing sign from node to node.
pub fn is_steep(values: Values) -> Bool {
  var count = 0
  for index in 1..rule.node_count {
    (left, right) = (values[index], values[index + 1])
    if (right - left).abs() > max(left.abs(), right.abs()) / 2.0 { count += 1 }
  }

  count >= steep_gaps
}

// Returns whether the nodes only rise, or only fall.
pub fn is_one_way(values: Values) -> Bool {
  var rises = false, falls = false
  for index in 1..rule.node_count {
    if values[index + 1] > values[index] { rises = true }
    if values[index + 1] < values[index] { falls = true }
  }

  not (rises and falls)
}
