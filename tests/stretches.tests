// A piece's curve gives the area over any stretch of it.

import random
import /src/caller { Calls }
import /src/mesh { Mesh }
import /src/span { Span }
import /src/tolerance { Tolerance }
import ./subjects { Kind, Subject, magnitude }

test "a stretch's area is within its error of the truth, at any stage of refinement" (seed: u64) {
  var rng = random.new(seed)
  for kind in Kind.all {
    subject = Subject.draw(kind, :flawless, edit rng)
    var mesh = Mesh.new(Span { low: subject.low, high: subject.high }, subject.singular(), [0.0])
    var calls = Calls { seen: :nothing }
    budget = rng.between(500, 3000)
    while calls.count < budget {
      step = mesh.next_step(Tolerance { absolute: 0.0, relative: 0.0 }) else break
      mesh.take_step(step, edit calls, x => subject.at(x))
    }

    // No call can tell where a jump is between two neighboring doubles.
    unseen = if kind == :jump { F64.epsilon() * subject.height.abs() } else { 0.0 }
    for index, known in mesh.records {
      span = mesh.cover.pieces[index].span
      curve = known.curve(span) else continue
      low = span.point(:low, magnitude(-20.0, 0.0, edit rng) / 2.0).x
      high = span.point(:high, magnitude(-20.0, 0.0, edit rng) / 2.0).x
      for stretch in [Span { low, high }, Span { ..span, low }, Span { ..span, high: low }] {
        expect curve.area_over(span, stretch).is_near(
          subject.area(stretch.low, stretch.high),
          known.stretch_error() + unseen + subject.rounding(stretch.low, stretch.high),
        )
      }
    }
  }
}

test "a steep power has its area up to a point whose distance from the end underflows" {
  span = Span { low: 0.0, high: 1e10 }
  var mesh = Mesh.new(span, [], []), calls = Calls { seen: :nothing }
  mesh.take_step(:measure(0), edit calls, x => x.pow(-0.999))

  curve = mesh.records[0].curve(span) else panic("it's measured")
  area = curve.area_over(span, Span { low: 0.0, high: 1e-320 })
  expect area.is_near(1000.0 * (1e-320).pow(0.001), mesh.records[0].stretch_error())
}
