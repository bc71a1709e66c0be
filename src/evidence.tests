type Spot = Int where 0 <= it < 8
type Change = add(List<Spot>) | forget(Spot) | keep_within(Spot, Spot)

test "the evidence agrees with a plain table" (changes: List<Change>) {
  var evidence = Evidence.new(), model = List<F64?>.filled(8, none)
  for step, change in changes {
    match change {
      :add(spots) => {
        evidence.add(spots.sorted().map(spot => Sample { x: F64(spot), value: F64(step) }))
        for spot in spots { model[spot] = F64(step) }
      }
      :forget(spot) => {
        evidence.forget(F64(spot))
        model[spot] = none
      }
      :keep_within(low, high) => if low < high {
        evidence = evidence.within(Span { low: F64(low), high: F64(high) })
        for spot in 0..8 {
          if not low < spot < high { model[spot] = none }
        }
      }
    }

    var expected = List<Sample>()
    for spot, known in model {
      expect evidence.value_at(F64(spot)) == known
      if known is some(value) { expected.push(Sample { x: F64(spot), value }) }
    }

    expect evidence.samples == expected
    expect evidence.without([2.0, 2.0, 5.0])
      == expected.filter(each => each.x != 2.0 and each.x != 5.0)
  }
}
