type Index = Int where 0 <= it < 20
data Entry { area: i8 = 0, error: u8 = 0, is_open: Bool = false }

test "the tally agrees with a plain list" (steps: List<(Index, Entry)>) {
  var tally = Tally.new(), model = List.filled(20, Entry {})
  for (index, entry) in steps {
    tally.put(index, F64(entry.area), F64(entry.error), entry.is_open)
    model[index] = entry

    total = tally.total()
    open_errors = model.filter(each => each.is_open).map(each => Int(each.error))
    expect total.area == F64(model.sum(each => Int(each.area)))
    expect total.open_error == F64(open_errors.sum())
    expect total.open_error + total.closed_error == F64(model.sum(each => Int(each.error)))

    largest = open_errors.max() else 0
    expect total.worst?.index == model.find_where(each => each.is_open and each.error == largest)
  }
}

test "an estimate that's replaced leaves no trace" {
  var tally = Tally.new()
  tally.put(0, 0.1, 1e-20, true)
  tally.put(1, 1e30, F64.infinity(), true)
  tally.put(1, 0.0, 0.0, false)
  expect tally.total().area == 0.1 and tally.total().open_error == 1e-20
}
