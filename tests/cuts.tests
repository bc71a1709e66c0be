// Corners and singular points, and the first pieces that they make.

import /integrals { Integral, calls_per_step }
import ./helpers { finds, plenty, tight }

test "a corner that's named needs no splitting" {
  var integral = Integral.new(0.0, 1.0, [0.1], [])
  answer = integral.refine(tight, plenty, x => (x - 0.1).abs())
  expect finds(answer, 0.41) and answer.calls == calls_per_step
}

test "a singular point is never called, even where a node would fall" {
  var integral = Integral.new(0.0, 2.0, [], [1.0])
  answer = integral.refine(tight, plenty, x => {
    expect x != 1.0
    (x - 1.0).abs().ln()
  })

  expect finds(answer, -2.0)
}

test "a corner may be the very next double to another named point" {
  (low, corners, singular) = each(
    (0.0, [0.3, 0.1 + 0.2], 9.0),
    (0.0, [0.3, 0.3], 0.1 + 0.2),
    (0.0, [0.1 + 0.2, 1.0.nextafter(0.0)], 0.3),
    (-5e-324, [5e-324, 0.3], 9.0),
  )

  var integral = Integral.new(low, 1.0, corners, [singular])
  expect finds(integral.refine(tight, plenty, x => (x - 0.3).abs()), 0.29)
}

test "the extra call beside an end that's near zero comes out of the budget" {
  var integral = Integral.new(1e-9, 1.0, [], [])
  expect integral.refine(tight, 23, x => x).calls == 0

  answer = integral.refine(tight, 24, x => x)
  expect finds(answer, 0.5) and answer.calls == 24
}
