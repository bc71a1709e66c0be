// Builds the table of running totals.

import ./cover { Cover }
import ./record { Record }
import ./running_sum { RunningSum }
import ./span { Span }

// One piece, in the table of running totals.
pub data Row {
  low: F64,
  high: F64,
  area: F64,
  error: F64,
  // The area from the start of the range to this piece's `high`, and its error.
  running_area: F64,
  running_error: F64,
}

// **No gap and no overlap.**
pub spec fn tiles(rows: [Row], range: Span) -> Bool {
  (rows.size == 0) == (range.low == range.high)
    and (if rows.size > 0 {
      rows[0].low == range.low and rows[rows.size - 1].high == range.high
    })
    and (every row in rows { row.low < row.high })
    and every i in 1..rows.size { rows[i - 1].high == rows[i].low }
}

pub fn rows_of(cover: Cover, records: [Record]) -> List<Row> {
  claim tiles(result, cover.range)

  order = cover.in_order()
  var rows = List<Row>(), area = RunningSum {}, running_error = 0.0
  for done, index in order {
    invariant rows.size == done
    invariant every i in 0..done {
      identical(Span { low: rows[i].low, high: rows[i].high }, cover.pieces[order[i]].span)
    }

    span = cover.pieces[index].span
    found = records[index].found
    area.add(found.area)
    running_area = area.value()
    running_error = if running_area.is_finite() {
      running_error + found.error
    } else {
      F64.infinity()
    }

    rows.push(Row {
      low: span.low,
      high: span.high,
      area: found.area,
      error: found.error,
      running_area,
      running_error,
    })
  }

  rows
}
