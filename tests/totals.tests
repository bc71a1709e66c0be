// The table of running totals.

import random
import /integrals { Integral, calls_per_step }
import ./functions { normal }
import ./helpers { infinity, plenty, tight }
import ./requests { draw_run }
import ./subjects { Kind, Subject }

test "the running totals of a density are its distribution function" {
  var integral = Integral.new(-infinity, infinity, [1.96, -1.96], [])
  answer = integral.refine(tight, plenty, normal)
  rows = integral.running_totals()
  expect rows.any(row => row.high == 1.96) and rows.any(row => row.high == -1.96)

  for row in rows {
    expect row.running_area.is_near((-row.high / 2.0.sqrt()).erfc() / 2.0, row.running_error)
  }

  last = rows[rows.size - 1]
  expect last.running_area.is_near(answer.area, 1e-15)
  expect last.running_error.is_near(answer.error, 1e-15 * answer.error)
  expect rows.sum(row => row.area).is_near(1.0, 1e-14)
}

test "a piece that the budget didn't reach is in the table, with an infinite error" {
  var integral = Integral.new(0.0, 2.0, [1.0], [])
  _ = integral.refine(tight, calls_per_step - 1, _ => 3.0)
  [first, second] = integral.running_totals() else panic("there are two pieces")
  expect first.running_area.is_near(3.0, first.running_error) and first.running_error < 1e-13
  expect second.area == 0.0 and second.error == infinity and second.running_error == infinity
}

test "each row's area and running area are within their errors of the truth" (seed: u64) {
  var rng = random.new(seed)
  for kind in Kind.all {
    subject = Subject.draw(kind, :flawless, edit rng)
    (integral, answer) = draw_run(subject, rng.between(500, 3000), edit rng)

    var area = 0.0, error = 0.0, size = 0.0
    for row in integral.running_totals() {
      expect is_area(subject, row.low, row.high, row.area, row.error)
      expect is_area(subject, subject.low, row.high, row.running_area, row.running_error)

      // An error that was too large would pass those.
      (area, error, size) = (area + row.area, error + row.error, size + row.area.abs())
      expect row.running_area.is_near(area, 1e-14 * size) and row.running_error == error
    }

    expect answer.area.is_near(area, 1e-14 * size)
    expect answer.error == error or answer.error.is_near(error, 1e-14 * min(error, answer.error))
  }
}

fn is_area(subject: Subject, low: F64, high: F64, area: F64, error: F64) -> Bool {
  area.is_near(subject.area(low, high), error + subject.rounding(low, high))
}
