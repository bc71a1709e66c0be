// Divides a range into pieces. A piece is known by its index, which never changes.

import ./span { Span }

// `next` is the index of the piece on its right.
pub data Piece { span: Span, next: Size? }

pub type Cover { pub readonly range: Span, pub readonly pieces: List<Piece> }
  // **No gap and no overlap.** Each number in the range is in one piece, and no other is in any.
  claim every x: F64 {
    @pieces.count(piece => piece.span.low <= x < piece.span.high)
      == if @range.low <= x < @range.high { 1 } else { 0 }
  }
  claim every piece in @pieces {
    @range.low <= piece.span.low < piece.span.high <= @range.high
  }
  // The links lead from one end of the range to the other.
  claim if @pieces.size == 0 {
    @range.low == @range.high
  } else {
    @pieces[0].span.low == @range.low
  }
  claim every piece in @pieces {
    if piece.next is some(next) {
      next < @pieces.size and @pieces[next].span.low == piece.span.high
    } else {
      piece.span.high == @range.high
    }
  }

// No piece has x strictly inside it.
pub spec fn Cover.avoids(self, x: F64) -> Bool {
  every piece in @pieces { not piece.span.surrounds(x) }
}

// Divides the range at each of the cuts that's inside it. They may be in any order, and repeat.
pub fn Cover.new(range: Span, cuts: [F64]) -> Cover {
  require range.low <= range.high

  claim identical(result.range, range)
  claim every cut in cuts { result.avoids(cut) }

  if range.low == range.high { return Cover { range, pieces: [] } }

  var cover = Cover { range, pieces: [Piece { span: range, next: none }] }
  inside = cuts.filter(cut => range.surrounds(cut)).sorted()
  for done, cut in inside {
    invariant cover.pieces[cover.pieces.size - 1].span.high == range.high
    invariant every index in 0..cover.pieces.size - 1 {
      every later in inside[done..] { cover.pieces[index].span.high <= later }
    }

    invariant every earlier in inside[..done] { cover.avoids(earlier) }

    last = cover.pieces.size - 1
    if cover.pieces[last].span.surrounds(cut) { cover.split(last, cut) }
  }

  cover
}

// Cuts a piece in two. The left part keeps the index, and the right part gets the next free one.
pub fn Cover.split(edit self, index: Int, at: F64) {
  require 0 <= index < @pieces.size and @pieces[index].span.surrounds(at)

  spec whole = old @pieces[index].span

  claim identical(@range, old @range) and @pieces.size == old @pieces.size + 1
  claim identical(@pieces[index].span, Span { low: whole.low, high: at })
  claim identical(@pieces[@pieces.size - 1].span, Span { low: at, high: whole.high })
  claim every other in 0..old @pieces.size {
    other == index or identical(@pieces[other], old @pieces[other])
  }

  piece = @pieces[index]
  @pieces[index] = Piece { span: Span { ..piece.span, high: at }, next: @pieces.size }
  @pieces.push(Piece { ..piece, span: Span { ..piece.span, low: at } })
}

// Returns the pieces' indexes, from left to right.
pub fn Cover.in_order(self) -> List<Size> {
  claim every index in result { index < @pieces.size }
  claim if result.size == 0 {
    @range.low == @range.high
  } else {
    @pieces[result[0]].span.low == @range.low
      and @pieces[result[result.size - 1]].span.high == @range.high
  }

  claim every i in 1..result.size {
    @pieces[result[i - 1]].span.high == @pieces[result[i]].span.low
  }

  if @pieces.is_empty() { return [] }

  var order: List<Size> = [0], index: Size = 0
  while @pieces[index].next is some(next) {
    invariant order.size > 0 and order[0] == 0 and order[order.size - 1] == index
    decreases count_beyond(@pieces, @pieces[index].span.low)

    index = next
    order.push(index)
  }

  order
}

spec fn count_beyond(pieces: [Piece], x: F64) -> Int { pieces.count(piece => piece.span.low > x) }
