import random
import ./span { End }
import /tests/subjects { Flaw, Kind, Subject, magnitude }

fn measured(low: F64, high: F64, f: fn(F64) -> F64) -> Measurement {
  var calls = Calls { seen: :nothing }, evidence = Evidence.new()
  measure(Span { low, high }, edit evidence, edit calls, f)
}

test "the area is scaled to the piece" {
  found = measured(2.0, 5.0, x => x * x)
  expect found.finding == :settled and found.area.is_near(39.0, found.error) and found.error < 1e-12
}

test "a piece with one double inside is only asked about that one" {
  inside = 1.0 + F64.epsilon()
  found =
    measured(1.0, inside + F64.epsilon(), x => if x == inside { 3.0 } else { panic("outside") })
  expect found.area.is_near(6.0 * F64.epsilon(), 1e-30)
}

test "a piece with no double inside costs nothing, and its area is unknown" {
  var calls = Calls { seen: :nothing }, evidence = Evidence.new()
  expect measure(Span { low: 0.3, high: 0.1 + 0.2 }, edit evidence, edit calls, x => x)
    == unknown(:no_room)
  expect calls.count == 0
}

test "values that aren't finite leave the area unknown" {
  expect measured(-2.0, -1.0, x => x.sqrt()) == unknown(:undefined)
  expect measured(0.0, 2.0, x => (x - 1.0).sqrt()) == unknown(:partly_undefined)
  expect measured(0.0, 1e300, _ => 1e300) == unknown(:partly_undefined)
}

test "values may be as large as a double can be" {
  found = measured(0.0, 1.0, x => F64.max_value() * (1.0 - x / 2.0))
  expect found.finding == :settled and found.area.is_near(0.75 * F64.max_value(), found.error)
}

test "a value that's expected leaves its piece's measurement as it is" (
  kind: Kind,
  flaw: Flaw,
  seed: u64,
) {
  var rng = random.new(seed), calls = Calls { seen: :nothing }, evidence = Evidence.new()
  subject = Subject.draw(kind, flaw, edit rng)
  span = Span {
    low: 0.0,
    high: if rng.chance(0.5) { subject.high } else { magnitude(-3.0, 0.0, edit rng) },
  }

  var found = measure(span, edit evidence, edit calls, x => subject.at(x))
  for _ in 0..30 {
    x = span.point(End.all[rng.below(2)], 0.5 * magnitude(-4.0, 0.0, edit rng)).x
    if evidence.value_at(x) is not none { continue }

    // Some values are a little off, and some stand out.
    off = if rng.chance(0.8) { 0.0 } else { magnitude(-16.0, 2.0, edit rng) }
    sample = Sample { x, value: subject.at(x) * (1.0 + off) }
    is_quiet = found.error.is_finite() and is_expected(span, sample, evidence)
    evidence.insert(sample)
    earlier = replace(edit found, assess(span, evidence))
    if is_quiet { expect found == earlier }
  }
}
