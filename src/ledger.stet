// Adds up the pieces by where they are, so that the sums on either side of a point can be had
// without visiting them all.
//
// It's a tree that forks on the bits of each piece's low end. So it's never more than 64 forks
// deep, and its shape, and with that the rounding of its sums, depends only on which pieces it has.

import ./span { Span }
import ./tally { Sums, combine }

const key_bits = 64

// How many forks there can still be below a node.
type Levels = Int where 0 <= it <= key_bits

type Content = piece(Size) | fork(Size, Size)

// The keys of the pieces under a node only differ from its own in their last `free_bits` bits.
data Node { span: Span, sums: Sums, key: u64, free_bits: Int, content: Content }

// The root is the first node.
pub type Ledger { nodes: List<Node> = [] }

pub fn Ledger.new() -> Ledger { Ledger {} }

pub fn Ledger.is_empty(self) -> Bool { @nodes.is_empty() }

// Records a piece's sums, in place of any piece that began at the same point.
pub fn Ledger.put(edit self, index: Size, span: Span, sums: Sums) {
  leaf = Node { span, sums, key: span.low.ordered_bits(), free_bits: 0, content: :piece(index) }
  if @is_empty() { @nodes.push(leaf) } else { @put_under(0, leaf, key_bits) }
}

fn Ledger.put_under(edit self, at: Size, leaf: Node, levels: Levels) {
  decreases levels

  node = @nodes[at]
  differing_bits = (leaf.key ^ node.key).bit_width()
  if differing_bits > node.free_bits {
    @nodes.extend(if leaf.key < node.key { [leaf, node] } else { [node, leaf] })
    @nodes[at] = @fork(@nodes.size - 2, @nodes.size - 1)
  } else if node.content is :fork(left, right) {
    is_left = (leaf.key ^ @nodes[left].key).bit_width() < node.free_bits
    @put_under(if is_left { left } else { right }, leaf, levels - 1)
    @nodes[at] = @fork(left, right)
  } else {
    @nodes[at] = leaf
  }
}

fn Ledger.fork(self, left: Size, right: Size) -> Node {
  (low, high) = (@nodes[left], @nodes[right])
  Node {
    span: Span { low: low.span.low, high: high.span.high },
    sums: combine(low.sums, high.sums),
    key: low.key,
    free_bits: (low.key ^ high.key).bit_width(),
    content: :fork(left, right),
  }
}

// Returns the sums over the pieces that are wholly inside a span.
pub fn Ledger.within(self, span: Span) -> Sums {
  if @is_empty() { Sums {} } else { @within_under(0, span, key_bits) }
}

fn Ledger.within_under(self, at: Size, span: Span, levels: Levels) -> Sums {
  decreases levels

  node = @nodes[at]
  if span.low <= node.span.low and node.span.high <= span.high { return node.sums }
  if span.high <= node.span.low or node.span.high <= span.low { return Sums {} }
  :fork(left, right) = node.content else return Sums {}

  combine(@within_under(left, span, levels - 1), @within_under(right, span, levels - 1))
}

// A piece, and the sums over all of those on either side of it.
pub data Spot { before: Sums, index: Size, after: Sums }

// Finds a piece whose low end `is_short` of what's sought, and whose high end isn't. That's asked
// of borders between pieces, with the sums on either side, and never of the range's own ends.
pub fn Ledger.find(self, is_short: fn(Sums, F64, Sums) -> Bool) -> Spot {
  var before = Sums {}, after = Sums {}, at: Size = 0
  for _ in 0..=key_bits {
    match @nodes[at].content {
      :piece(index) => return Spot { before, index, after }
      :fork(left, right) => {
        (below, above) = (combine(before, @nodes[left].sums), combine(@nodes[right].sums, after))
        if is_short(below, @nodes[right].span.low, above) {
          (before, at) = (below, right)
        } else {
          (after, at) = (above, left)
        }
      }
    }
  }

  panic("each fork takes a bit of the key")
}
