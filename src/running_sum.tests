fn sum_of(xs: [F64]) -> F64 {
  var sum = RunningSum {}
  for x in xs { sum.add(x) }
  sum.value()
}

expect sum_of([1.0, 1e100, 1.0, -1e100]) == 2.0
expect sum_of([1e308, 1e308, 1.0]) == F64.infinity()
