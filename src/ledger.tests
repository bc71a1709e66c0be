const infinity = F64.infinity()

// Cuts the whole line at each point in turn, and gives each new piece its index plus 1 as its area.
// Returns the ledger, and the pieces by their indexes.
fn cut_at(points: [F64]) -> (Ledger, List<Span>) {
  var ledger = Ledger.new(), spans: List<Span> = [Span { low: -infinity, high: infinity }]
  ledger.put(0, spans[0], Sums { area: 1.0 })
  for point in points {
    index = spans.find_where(span => span.surrounds(point)) else continue
    spans.push(Span { ..spans[index], low: point })
    spans[index].high = point
    for half in [index, spans.size - 1] {
      ledger.put(half, spans[half], Sums { area: F64(half + 1) })
    }
  }

  (ledger, spans)
}

fn area_within(spans: [Span], low: F64, high: F64) -> F64 {
  var area = 0.0
  for index, span in spans {
    if low <= span.low and span.high <= high { area += F64(index + 1) }
  }

  area
}

fn expect_same_as_list(points: [F64], low: F64, high: F64) {
  (ledger, spans) = cut_at(points)
  expect ledger.within(Span { low, high }).area == area_within(spans, low, high)

  spot = ledger.find((_, border, _) => border < high)
  span = spans[spot.index]
  expect (span.low < high or span.low == -infinity) and high <= span.high
  expect spot.before.area == area_within(spans, -infinity, span.low)
  expect spot.after.area == area_within(spans, span.high, infinity)
}

test "the ledger agrees with a plain list" (points: List<i8>, a: i8, b: i8) {
  expect_same_as_list(points.map(point => F64(point)), F64(min(a, b)), F64(max(a, b)))
}

test "so it does for any doubles" (points: List<F64>, a: F64, b: F64) {
  if a <= b { expect_same_as_list(points, a, b) }
}

test "so it does when every bit of the key makes a fork" {
  points = List.filled_by(63, bit => F64.from_bits(u64(1) << bit)) + [0.0]
  expect_same_as_list(points, 0.0, each(5e-324, 1.0))
}

test "its sums don't depend on the order in which the pieces came" {
  var forward = Ledger.new(), backward = Ledger.new()
  for index in 0..100 {
    put_harmonic(edit forward, index)
    put_harmonic(edit backward, 99 - index)
  }

  span = Span { low: F64(each(0..10)), high: 97.0 }
  expect forward.within(span) == backward.within(span)
}

fn put_harmonic(edit ledger: Ledger, index: Size) {
  span = Span { low: F64(index), high: F64(index + 1) }
  ledger.put(index, span, Sums { area: 1.0 / span.high })
}
