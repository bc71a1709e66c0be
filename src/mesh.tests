const loose = Tolerance { absolute: 0.0, relative: 1e-3 }

test "pieces may be measured and split in any order, and the rest are then measured in turn" {
  var mesh = Mesh.new(Span { low: 1.0, high: 5.0 }, [], [2.0, 3.0, 4.0])
  var calls = Calls { seen: :nothing }, steps = List<Step>()
  for step in [Step.measure(2), :split(2), :measure(1)] { mesh.take_step(step, edit calls, x => x) }
  expect mesh.estimate().1 == F64.infinity()

  while mesh.next_step(loose) is some(step) and mesh.estimate().1 == F64.infinity() {
    steps.push(step)
    mesh.take_step(step, edit calls, x => x)
  }

  (area, error) = mesh.estimate()
  expect steps == [Step.measure(0), :measure(3)] and area.is_near(12.0, error) and error < 1e-12
}

test "the ledger keeps up with the tally, whenever it's opened" {
  var mesh = Mesh.new(Span { low: -1.0, high: 2.0 }, [], [0.0, 1.0])
  var calls = Calls { seen: :nothing }
  opening = each(0..10)
  for done in 0..10 {
    if done == opening { mesh.open_ledger() }
    step = mesh.next_step(loose) else panic("a cusp takes many steps")
    mesh.take_step(step, edit calls, x => (x - 0.3).abs().sqrt())
  }

  (found, total) = (mesh.ledger.within(mesh.cover.range), mesh.tally.total())
  expect found.worst == total.worst and found.area.is_near(total.area, 1e-15)
}
