// A part of the range, which is some whole pieces and an edge at either end.

import ./caller { Calls }
import ./edge { Edge, Move, Source }
import ./mesh { Mesh, calls_per_step, idle_steps }
import ./span { Span }
import ./tally { Sums, combine }
import ./tolerance { Tolerance, is_hopeless }

pub type Portion {
  span: Span = nowhere,
  edges: List<Edge> = [],
  // The edges of earlier parts, by their stretches, so that each goes on from where it stopped.
  shelf: Map<(u64, u64), Edge> = Map(),
}

const nowhere = Span { low: 0.0, high: 0.0 }

fn key(stretch: Span) -> (u64, u64) { (stretch.low.bits(), stretch.high.bits()) }

pub fn Portion.empty() -> Portion { Portion {} }

// Turns to the part between two points. The whole's ledger has to be open.
pub fn Portion.turn_to(edit self, span: Span, whole: Mesh) {
  claim identical(@span, span)

  if span != @span { @set_aside(whole) }
  @find_edges(span, whole, none)
}

// Leaves the part. That has to be done before any other run changes the whole.
pub fn Portion.set_aside(edit self, whole: Mesh) {
  while @edges.pop() is some(edge) {
    if edge.is_worth_keeping(whole) { @shelf.put(key(edge.stretch), edge) }
  }

  @span = nowhere
}

// `stale` is a piece that's been measured or split since its edge last saw it.
fn Portion.find_edges(edit self, span: Span, whole: Mesh, stale: Size?) {
  claim identical(@span, span)

  var edges = List<Edge>()
  for point in [span.low, span.high] {
    if span.low == span.high or not whole.cover.range.surrounds(point) { continue }

    index = whole.ledger.find((_, border, _) => border < point).index
    piece = whole.cover.pieces[index].span
    if not piece.surrounds(point) or edges.any(each => each.index == index) { continue }

    stretch = Span { low: max(span.low, piece.low), high: min(span.high, piece.high) }
    var edge = match @edges.find_where(each => each.stretch == stretch) {
      some(at) => @edges.remove(at)
      none => @take_up(stretch, whole, index)
    }

    if edge.index == stale { edge.follow(whole, index) }
    edges.push(edge)
  }

  (@span, @edges) = (span, edges)
}

fn Portion.take_up(edit self, stretch: Span, whole: Mesh, index: Size) -> Edge {
  var edge = @shelf.swap_remove(key(stretch)) else return Edge.new(whole, index, stretch)
  edge.follow(whole, index)
  edge
}

pub spec fn Portion.is_due(self, move: Move, whole: Mesh) -> Bool {
  match move {
    :in_whole(step) => step.is_due(whole.records)
    :in_edge(at, step) => at < @edges.size and step.is_due(@edges[at].own.records)
  }
}

// Returns the part's sums, and what to do next unless nothing would help. The budget has no say in
// this.
pub fn Portion.plan(self, whole: Mesh, tolerance: Tolerance) -> (Sums, Move?) {
  claim if result.1 is some(move) { @is_due(move, whole) }

  var total = whole.ledger.within(@span), next: Move? = none
  if total.worst is some(worst) { next = Move.in_whole(whole.step_for(worst.index)) }
  for at, edge in @edges {
    reading = edge.reading(at, whole)
    total = combine(total, reading.sums)
    if total.worst?.index == edge.index and reading.move is some(move) { next = move }
  }

  (total, if is_hopeless(total, tolerance) { none } else { next })
}

// Returns the edge that's in a piece, if there is one, and what its estimate rests on.
pub fn Portion.edge_in(self, index: Size, whole: Mesh) -> (read Edge, Source)? {
  at = try @edges.find_where(edge => edge.index == index)
  (@edges[at], @edges[at].reading(at, whole).source)
}

pub fn Portion.cost(self, move: Move, whole: Mesh) -> Int {
  claim result <= calls_per_step

  match move {
    :in_whole(step) => whole.cost(step)
    :in_edge(at, step) => @edges[at].own.cost(step)
  }
}

// A limit on how many steps its edges can take before the next call.
pub spec fn Portion.idle_steps(self) -> Int {
  claim result >= 0

  @edges.sum(edge => idle_steps(edge.own.records))
}

pub fn Portion.make_move(
  edit self,
  move: Move,
  edit whole: Mesh,
  edit calls: Calls,
  f: fn(F64) -> F64,
) {
  claim identical(whole.singular, old whole.singular)
    and identical(whole.cover.range, old whole.cover.range)
  claim before caller.call(x, _) { (old whole).allows(x) }
  claim caller.call.calls.size <= (old self).cost(move, old whole) and calls.follows(old calls)
  claim calls.count >= old calls.count
  claim if calls.count == old calls.count and (old self).is_due(move, old whole) {
    idle_steps(whole.records) + @idle_steps()
      < idle_steps(old whole.records) + (old self).idle_steps()
  }

  match move {
    :in_edge(at, step) => @edges[at].take_step(step, edit whole, edit calls, f)
    :in_whole(step) => {
      earlier = calls.count
      whole.take_step(step, edit calls, f)
      if calls.count > earlier { @find_edges(@span, whole, step.index()) }
    }
  }
}
