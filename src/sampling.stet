// Places a piece's own samples, which are its nodes and its two probes, and finds their values
// again.

import ./evidence { Evidence }
import ./rule { Values }
import ./span { End, Point, Span }

// Returns where a piece's own samples are, or none if there's no double inside it.
pub fn points(span: Span) -> [Point; rule.sample_count]? {
  claim (result is none) == (span.interior() is none)
  claim if result is some(placed) {
    every j in 0..rule.sample_count {
      span.surrounds(placed[j].x) and every i in 0..j { placed[i].x <= placed[j].x }
    }
  }

  (first, last) = try span.interior()

  var placed = [Point { x: first, stretch: 1.0 }; rule.sample_count], x = first
  for index in 0..rule.sample_count {
    invariant first <= x <= last
    invariant every j in 0..index {
      first <= placed[j].x <= x and every i in 0..j { placed[i].x <= placed[j].x }
    }

    point = nth_point(span, index)
    x = Span { low: x, high: last }.nearest(point.x)  // Rounding can put it on a singular end.
    placed[index] = Point { ..point, x }
  }

  placed
}

// Each sample is placed from its nearer end, which keeps its distance from that end accurate.
fn nth_point(span: Span, index: Int) -> Point {
  mirror = rule.sample_count - 1 - index
  end: End = if index <= mirror { :low } else { :high }
  rank = min(index, mirror)
  if rank == 0 { span.probe(end) } else { span.point(end, rule.position(rank - 1)) }
}

// Returns the points and the values of a piece's own samples, once it's been measured.
pub fn reread(span: Span, evidence: Evidence) -> (Values, Values) {
  placed = points(span) else panic("a piece with evidence has room for it")

  var xs: Values = [0.0; rule.sample_count], values = copy xs
  for index, point in placed {
    // A probe that's missing was odd or wasn't finite, and NaN has it ignored.
    (xs[index], values[index]) =
      (point.x, (evidence.value_at(point.x) else F64.nan()) * point.stretch)
  }

  (xs, values)
}

// Returns whether the evidence has each value that measuring one of a mesh's first pieces calls
// for.
pub fn is_sampled(span: Span, evidence: Evidence) -> Bool {
  placed = points(span) else return false
  placed.all(point => evidence.value_at(point.x) is not none)
    and evidence.value_at(span.close_probe() else placed[0].x) is not none
}
