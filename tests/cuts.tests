// Corners and singular points, and the first pieces that they make.

import /integrals { Answer, Integral, Row, calls_per_step }
import ./helpers { finds, infinity, plenty, tight, usual }

test "a corner that's named needs no splitting" {
  var integral = Integral.new(0.0, 1.0, [0.1], [])
  answer = integral.refine(tight, plenty, x => (x - 0.1).abs())
  expect finds(answer, 0.41) and answer.calls == calls_per_step
}

test "a singular point is never called, even where a node would fall" {
  var integral = Integral.new(0.0, 2.0, [], [1.0])
  answer = integral.refine(tight, plenty, x => {
    expect x != 1.0
    (x - 1.0).abs().ln()
  })

  expect finds(answer, -2.0)
}

test "a corner may be the very next double to another named point" {
  (low, corners, singular) = each(
    (0.0, [0.3, 0.1 + 0.2], 9.0),
    (0.0, [0.3, 0.3], 0.1 + 0.2),
    (0.0, [0.1 + 0.2, 1.0.nextafter(0.0)], 0.3),
    (-5e-324, [5e-324, 0.3], 9.0),
  )

  var integral = Integral.new(low, 1.0, corners, [singular])
  expect finds(integral.refine(tight, plenty, x => (x - 0.3).abs()), 0.29)
}

test "the extra call beside an end that's near zero comes out of the budget" {
  var integral = Integral.new(1e-9, 1.0, [], [])
  expect integral.refine(tight, 23, x => x).calls == 0

  answer = integral.refine(tight, 24, x => x)
  expect finds(answer, 0.5) and answer.calls == 24
}

// Returns the points at which two kinks are called, and the answer and the table that they give.
fn trace_kinks(corners: [F64], singular: [F64]) -> (List<F64>, Answer, List<Row>) {
  var integral = Integral.new(0.0, 1.0, corners, singular), points = List<F64>()
  answer = integral.refine(usual, plenty, x => {
    points.push(x)
    (x - 0.3).abs() + (x - 0.7).abs()
  })

  (points, answer, integral.running_totals())
}

test "named points may be in any order, repeated, at an end or outside the range" {
  (points, answer, rows) = trace_kinks([2.0, 0.7, -infinity, 0.3, 0.7, 1.0], [5.0])
  expect finds(answer, 0.58) and answer.calls == 69
  expect (points, answer, rows) == trace_kinks([0.3, 0.7], [])
}

fn borders_with(corners: [F64]) -> List<F64> {
  var integral = Integral.new(-1.0, 2.0, corners, [])
  expect finds(integral.refine(usual, plenty, _ => 1.0), 3.0)

  rows = integral.running_totals()
  [rows[0].low] + rows.map(row => row.high)
}

test "a range is cut at zero, and at the mirror image of a point that's very near it" {
  expect borders_with([]) == [-1.0, 0.0, 2.0]
  expect borders_with([1e-13]) == [-1.0, -1e-13, 0.0, 1e-13, 2.0]
  expect borders_with([1e-11]) == [-1.0, 0.0, 1e-11, 2.0]
}
