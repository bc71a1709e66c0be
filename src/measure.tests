fn measured(low: F64, high: F64, f: fn(F64) -> F64) -> Measurement {
  var calls = Calls { seen: :nothing }, evidence = Evidence.new()
  measure(Span { low, high }, edit evidence, edit calls, f)
}

test "the area is scaled to the piece" {
  found = measured(2.0, 5.0, x => x * x)
  expect found.finding == :settled and found.area.is_near(39.0, found.error) and found.error < 1e-12
}

test "a piece with one double inside is only asked about that one" {
  inside = 1.0 + F64.epsilon()
  found =
    measured(1.0, inside + F64.epsilon(), x => if x == inside { 3.0 } else { panic("outside") })
  expect found.area.is_near(6.0 * F64.epsilon(), 1e-30)
}

test "a piece with no double inside costs nothing, and its area is unknown" {
  var calls = Calls { seen: :nothing }, evidence = Evidence.new()
  expect measure(Span { low: 0.3, high: 0.1 + 0.2 }, edit evidence, edit calls, x => x)
    == unknown(:no_room)
  expect calls.count == 0
}

test "values that aren't finite leave the area unknown" {
  expect measured(-2.0, -1.0, x => x.sqrt()) == unknown(:undefined)
  expect measured(0.0, 2.0, x => (x - 1.0).sqrt()) == unknown(:partly_undefined)
  expect measured(0.0, 1e300, _ => 1e300) == unknown(:partly_undefined)
}

test "values may be as large as a double can be" {
  found = measured(0.0, 1.0, x => F64.max_value() * (1.0 - x / 2.0))
  expect found.finding == :settled and found.area.is_near(0.75 * F64.max_value(), found.error)
}
