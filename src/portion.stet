// A part of the range, which is some whole pieces and an edge at either end.

import ./edge { Edge, Move }
import ./measure { Calls }
import ./mesh { Mesh }
import ./span { Span }
import ./tally { Sums, combine }
import ./tolerance { Tolerance, is_hopeless }

pub type Portion { span: Span, pub readonly edges: List<Edge> }

pub fn Portion.empty() -> Portion { Portion { span: Span { low: 0.0, high: 0.0 }, edges: [] } }

// Turns to the part between two points. An edge that it shares with the last one is kept, which is
// how a part goes on from where it stopped. The whole's ledger has to be open.
pub fn Portion.turn_to(edit self, span: Span, whole: Mesh) { @find_edges(span, whole, none) }

// `stale` is a piece that's been measured or split since its edge last saw it.
fn Portion.find_edges(edit self, span: Span, whole: Mesh, stale: Size?) {
  var edges = List<Edge>()
  for point in [span.low, span.high] {
    if span.low == span.high or not whole.cover.range.surrounds(point) { continue }

    index = whole.ledger.find((_, border, _) => border < point).index
    piece = whole.cover.pieces[index].span
    if not piece.surrounds(point) or edges.any(each => each.index == index) { continue }

    stretch = Span { low: max(span.low, piece.low), high: min(span.high, piece.high) }
    var edge = match @edges.find_where(each => each.stretch == stretch) {
      some(at) => @edges.remove(at)
      none => Edge.new(whole, index, stretch)
    }

    if edge.index == stale { edge.follow(whole, index) }
    edges.push(edge)
  }

  (@span, @edges) = (span, edges)
}

// Returns the part's sums, and what to do next unless nothing would help. The budget has no say in
// this.
pub fn Portion.plan(self, whole: Mesh, tolerance: Tolerance) -> (Sums, Move?) {
  var total = whole.ledger.within(@span)
  var move = total.worst.map(worst => Move.in_whole(whole.step_for(worst.index)))
  for edge in @edges {
    reading = edge.reading(whole)
    total = combine(total, reading.sums)
    if total.worst?.index == edge.index { move = reading.move }
  }

  (total, if is_hopeless(total, tolerance) { none } else { move })
}

pub fn Portion.cost(self, move: Move, whole: Mesh) -> Int {
  match move {
    :in_whole(step) => whole.cost(step)
    :in_edge(index, step) => @edges[@position(index)].own.cost(step)
  }
}

fn Portion.position(self, index: Size) -> Size {
  @edges.find_where(each => each.index == index) else panic("the move came from an edge")
}

pub fn Portion.make(edit self, move: Move, edit whole: Mesh, edit calls: Calls, f: fn(F64) -> F64) {
  match move {
    :in_edge(index, step) => @edges[@position(index)].take_step(step, edit whole, edit calls, f)
    :in_whole(step) => {
      earlier = calls.count
      whole.take_step(step, edit calls, f)
      if calls.count > earlier { @find_edges(@span, whole, step.index()) }
    }
  }
}
