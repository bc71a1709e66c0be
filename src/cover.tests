const infinity = F64.infinity()

fn borders(cover: Cover) -> List<F64> {
  cover.in_order().map(index => cover.pieces[index].span.low) + [cover.range.high]
}

test "cuts may be unsorted, repeated or out of range" {
  cover = Cover.new(Span { low: -1.0, high: 5.0 }, [3.0, 9.0, 0.0, -0.0, 5.0, 3.0, -infinity])
  expect borders(cover) == [-1.0, 0.0, 3.0, 5.0]
}

test "an empty range has no pieces" {
  x = each(2.0, infinity)
  expect Cover.new(Span { low: x, high: x }, [x]).in_order().is_empty()
}

test "the pieces agree with a sorted list of borders" (cuts: List<i8>, splits: List<i8>) {
  var cover = Cover.new(Span { low: -infinity, high: infinity }, cuts.map(cut => F64(cut)))
  for split in splits {
    at = F64(split)
    if cover.pieces.find_where(piece => piece.span.surrounds(at)) is some(index) {
      cover.split(index, at)
    }
  }

  var model = (cuts + splits).sorted()
  model.dedup()
  expect borders(cover) == [-infinity] + model.map(at => F64(at)) + [infinity]
  expect cover.pieces.size == model.size + 1
}
