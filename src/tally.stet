// Adds up the pieces, and knows which one is least certain.
//
// The sums are kept in a tree, and each is made afresh from the two below it. A single running
// total would have to subtract a piece that's replaced, which leaves the rounding of a huge early
// estimate behind, and can't take back an infinite one at all.

// The sums over some pieces. A piece is open if more calls may help, and otherwise closed.
pub data Sums {
  area: F64 = 0.0,
  open_error: F64 = 0.0,
  closed_error: F64 = 0.0,
  worst: Candidate? = none,
}

// Returns the sums over one piece.
pub fn Sums.of(index: Size, area: F64, error: F64, is_open: Bool) -> Sums {
  if is_open {
    Sums { area, open_error: error, worst: Candidate { index, error } }
  } else {
    Sums { area, closed_error: error }
  }
}

pub fn Sums.error(self) -> F64 { @open_error + @closed_error }

// An open piece.
pub data Candidate { index: Size, error: F64 }

// The root is at 1, node n's children are at 2n and 2n + 1, and the second half is the leaves.
pub type Tally { nodes: List<Sums> } where nodes.size >= 2

pub fn Tally.new() -> Tally { Tally { nodes: [Sums {}, Sums {}] } }

pub fn Tally.total(self) -> Sums { @nodes[1] }

// Records a piece's estimate, in place of any that it had.
pub fn Tally.put(edit self, index: Size, area: F64, error: F64, is_open: Bool) {
  while index >= @nodes.size / 2 { @grow() }

  var node = @nodes.size / 2 + index
  @nodes[node] = Sums.of(index, area, error, is_open)
  while node > 1 {
    node /= 2
    @nodes[node] = combine(@nodes[2 * node], @nodes[2 * node + 1])
  }
}

// Doubles the number of leaves.
fn Tally.grow(edit self) {
  leaf_count = @nodes.size
  var nodes = List.filled(2 * leaf_count, Sums {})
  for index, leaf in @nodes[leaf_count / 2..] { nodes[leaf_count + index] = leaf }
  for node in reverse 1..leaf_count { nodes[node] = combine(nodes[2 * node], nodes[2 * node + 1]) }
  @nodes = nodes
}

pub fn combine(left: Sums, right: Sums) -> Sums {
  Sums {
    area: left.area + right.area,
    open_error: left.open_error + right.open_error,
    closed_error: left.closed_error + right.closed_error,
    worst: worse(left.worst, right.worst),
  }
}

// A tie goes to the left.
fn worse(left: Candidate?, right: Candidate?) -> Candidate? {
  if left is some(a) and right is some(b) and b.error > a.error { right } else { left else right }
}
