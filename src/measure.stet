// Measures one piece. This is the only module that calls the caller's function.

import ./rule
import ./span { Point, Span }

// What measuring a piece costs.
pub const calls_per_piece = rule.node_count

// What was learned about a piece, besides its area and error.
pub type Finding =
  | settled  // Only rounding is left in its error.
  | smooth
  | rough             // The nodes don't resolve the function.
  | partly_undefined  // Some values weren't finite, or their sum wasn't.
  | undefined         // No value was finite.
  | no_room           // There's no double inside it.

pub data Measurement { area: F64, error: F64, finding: Finding }

// A piece that couldn't be measured adds nothing to the area, and makes the error infinite.
pub fn unknown(finding: Finding) -> Measurement {
  Measurement { area: 0.0, error: F64.infinity(), finding }
}

// Every call of the caller's function goes through here, so that claims can speak of it.
pub fn call(x: F64, f: fn(F64) -> F64) -> F64 { f(x) }

// Measures a piece, and adds the calls that it makes to `calls`.
pub fn measure(span: Span, edit calls: Int, f: fn(F64) -> F64) -> Measurement {
  claim before call(x, _) { span.surrounds(x) }
  claim call.calls.size <= calls_per_piece and calls == old calls + call.calls.size

  (first, last) = span.interior() else return unknown(:no_room)

  var values: rule.Values = [0.0; rule.node_count]
  for index in 0..rule.node_count {
    invariant call.calls.size == index

    point = node_point(span, index)
    values[index] = call(keep_between(point.x, first, last), f) * point.stretch
  }

  calls += calls_per_piece
  assess(span, values)
}

// Each node is placed from its nearer end, which keeps its distance from that end accurate.
fn node_point(span: Span, index: Int) -> Point {
  mirror = rule.node_count - 1 - index
  span.point(if index <= mirror { :low } else { :high }, rule.position(min(index, mirror)))
}

// In a very narrow span, rounding can put a node on an end, which may be a singular point.
fn keep_between(x: F64, first: F64, last: F64) -> F64 {
  if x >= last { last } else if x >= first { x } else { first }
}

fn assess(span: Span, values: rule.Values) -> Measurement {
  if not values.any(value => value.is_finite()) { return unknown(:undefined) }

  estimate = rule.estimate(values, span.grain() / 2.0)
  (area, error) = (estimate.area * span.scale(), estimate.error * span.scale())
  if not area.is_finite() or not error.is_finite() { return unknown(:partly_undefined) }

  Measurement {
    area,
    error,
    finding: match estimate.fit {
      :settled => :settled
      :smooth => :smooth
      :rough => :rough
    },
  }
}
