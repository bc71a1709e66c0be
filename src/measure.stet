// Measures one piece. This is the only module that calls the caller's function.

import ./power_law
import ./rule { Values }
import ./span { End, Point, Span }

// What measuring a piece costs.
pub const calls_per_piece = rule.sample_count

// What was learned about a piece, besides its area and error.
pub type Finding =
  | settled  // Only rounding is left in its error.
  | smooth
  | rough  // The nodes don't resolve the function.
  // There may be a peak or a pole between two samples.
  | partly_undefined
  | hidden_peak
  // It grows like 1 / x, or faster, toward one end.
  | divergent
  // Some values weren't finite, or their sum wasn't.
  | undefined  // No value was finite.
  | not_measured
  | no_room  // There's no double inside it.

pub data Measurement { area: F64, error: F64, finding: Finding }

// A piece that couldn't be measured adds nothing to the area, and makes the error infinite.
pub fn unknown(finding: Finding) -> Measurement {
  Measurement { area: 0.0, error: F64.infinity(), finding }
}

// Every call of the caller's function goes through here, so that claims can speak of it.
pub fn call(x: F64, f: fn(F64) -> F64) -> F64 { f(x) }

// Measures a piece, and adds the calls that it makes to `calls`.
pub fn measure(span: Span, edit calls: Int, f: fn(F64) -> F64) -> Measurement {
  claim before call(x, _) { span.surrounds(x) }
  claim call.calls.size <= calls_per_piece and calls == old calls + call.calls.size

  (first, last) = span.interior() else return unknown(:no_room)

  var xs: Values = [0.0; rule.sample_count], values = copy xs
  for index in 0..rule.sample_count {
    point = sample_point(span, index)
    x = keep_between(point.x, first, last)
    (xs[index], values[index]) = (x, call(x, f) * point.stretch)
  }

  calls += calls_per_piece
  assess(span, xs, values)
}

// Each sample is placed from its nearer end, which keeps its distance from that end accurate.
fn sample_point(span: Span, index: Int) -> Point {
  mirror = rule.sample_count - 1 - index
  end: End = if index <= mirror { :low } else { :high }
  rank = min(index, mirror)
  if rank == 0 { span.probe(end) } else { span.point(end, rule.position(rank - 1)) }
}

// Rounding can put a sample on an end, which may be a singular point.
fn keep_between(x: F64, first: F64, last: F64) -> F64 {
  if x >= last { last } else if x >= first { x } else { first }
}

fn assess(span: Span, xs: Values, take values: Values) -> Measurement {
  if not values.any(value => value.is_finite()) { return unknown(:undefined) }

  // Sums of values near the largest double would overflow, however narrow the piece became.
  unit = if values.any(value => value.abs() > 1e300) { 65536.0 } else { 1.0 }
  for edit value in values { value /= unit }

  var estimate = rule.estimate(values, span.grain() / 2.0)
  if estimate.fit != :settled {
    for end in End.all {
      match judge_end(span, end, xs, values) {
        :no_law => {}
        :hides_peak => return unknown(:hidden_peak)
        :diverges => return unknown(:divergent)
        :follows(better) => if better.error < estimate.error { estimate = better }
      }
    }
  }

  if estimate.fit == :rough and power_law.has_inner_pole(distances_from(span, :low, xs), values) {
    return unknown(:hidden_peak)
  }

  (area, error) = (estimate.area * span.scale() * unit, estimate.error * span.scale() * unit)
  if not area.is_finite() or not error.is_finite() { return unknown(:partly_undefined) }

  Measurement {
    area,
    error,
    finding: match estimate.fit {
      :settled => :settled
      :smooth => :smooth
      :rough => :rough
    },
  }
}

fn judge_end(span: Span, end: End, xs: Values, values: Values) -> power_law.Verdict {
  var distances = distances_from(span, end, xs), ordered = values
  if end == :high {
    distances.reverse()
    ordered.reverse()
  }

  power_law.judge(distances, ordered, span.grain() / 2.0)
}

fn distances_from(span: Span, end: End, xs: Values) -> Values {
  var distances = xs
  for edit each in distances { each = span.distance(end, each) }
  distances
}
