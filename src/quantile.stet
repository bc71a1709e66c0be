// Finds the point that divides the area in a given way, from the pieces' curves and with no call.
//
// At that point the areas on its two sides balance, once each is weighted by the other's share. An
// error on either side counts by that same weight, so a tiny share keeps its relative accuracy.

import ./caller { Calls }
import ./ledger { Spot }
import ./mesh { Mesh, Step }
import ./outcome { Outcome }
import ./rule
import ./span { Span }
import ./tally { Candidate, Sums, combine }
import ./tolerance { Tolerance }

// Which side of a quantile has the given share of the area.
pub type Side = below | above

// What the area below a point is multiplied by, and the area above it. They add up to 1.
pub data Weights { below: F64, above: F64 }

pub fn Weights.of(share: F64, side: Side) -> Weights {
  match side {
    :below => Weights { below: 1.0 - share, above: share }
    :above => Weights { below: share, above: 1.0 - share }
  }
}

// A point, and the bounds that hold the true one.
pub data Bracket { low: F64, point: F64, high: F64 }

pub spec fn Bracket.is_within(self, range: Span) -> Bool {
  range.low <= @low <= @point <= @high <= range.high
}

// Returns the bracket that says nothing.
fn Bracket.across(range: Span) -> Bracket {
  Bracket { low: range.low, point: range.nearest(0.0), high: range.high }
}

fn Bracket.meets(self, tolerance: Tolerance) -> Bool {
  tolerance.accepts(@point, @point - @low) and tolerance.accepts(@point, @high - @point)
}

fn Bracket.centered(low: F64, high: F64) -> Bracket {
  Bracket { low, point: Span { low, high }.nearest(low / 2.0 + high / 2.0), high }
}

pub type Next = stop(Outcome) | go_on(Step)

const any_finite_error = Tolerance { absolute: F64.infinity(), relative: 0.0 }

// Returns what's known of a quantile, and what to do next. The budget has no say in this.
pub fn plan(mesh: Mesh, weights: Weights, tolerance: Tolerance, calls: Calls) -> (Bracket, Next) {
  claim result.0.is_within(mesh.cover.range)
  claim if result.1 is :go_on(step) { step.is_due(mesh.records) }

  ends = Bracket.across(mesh.cover.range)
  if calls.has_negative { return (ends, :stop(:negative)) }
  if not mesh.estimate().1.is_finite() {
    step = mesh.next_step(any_finite_error) else return (ends, :stop(:stuck))
    return (ends, :go_on(step))
  }

  if calls.seen == :only_zeros { return (ends, :stop(:only_zeros)) }

  (bracket, worst) = if mesh.records.is_empty() {
    (ends, none)
  } else {
    survey(mesh, weights, tolerance)
  }

  if bracket.meets(tolerance) { return (bracket, :stop(:converged)) }

  index = worst else return (bracket, :stop(:stuck))
  (bracket, :go_on(mesh.step_for(index)))
}

// Returns what the pieces say of the point, and the piece to improve next if that may help to meet
// the tolerance. The mesh's ledger has to be open, and its error finite.
fn survey(mesh: Mesh, weights: Weights, tolerance: Tolerance) -> (Bracket, Size?) {
  claim result.0.is_within(mesh.cover.range)

  (lowest, highest) = (cross(mesh, weights, 1.0, 0.0), cross(mesh, weights, -1.0, 0.0))

  // The two only pass each other if an error has flattered its piece.
  bounds = Span {
    low: min(lowest.step.low, highest.step.low),
    high: max(lowest.step.high, highest.step.high),
  }

  best = cross(mesh, weights, 0.0, 0.0).step
  point = bounds.nearest(if best.high.is_finite() { best.high } else { best.low })
  bracket = Bracket { low: bounds.low, point, high: bounds.high }
  if bracket.meets(tolerance) { return (bracket, none) }

  // Where the function is 0, the best estimate is at one end of the stretch.
  centered = Bracket.centered(bounds.low, bounds.high)
  if centered.meets(tolerance) { return (centered, none) }

  (at_low, at_high) =
    (errors_at(mesh, weights, lowest.spot), errors_at(mesh, weights, highest.spot))
  if bounds.interior() is none or is_out_of_reach(mesh, weights, tolerance, at_low, at_high) {
    return (bracket, none)
  }

  (bracket, combine(at_low, at_high).worst?.index)
}

// Returns whether the closed errors would break the tolerance, even if the open ones vanished and
// took the balance as far the right way as they could. So they're then the smaller part.
fn is_out_of_reach(
  mesh: Mesh,
  weights: Weights,
  tolerance: Tolerance,
  at_low: Sums,
  at_high: Sums,
) -> Bool {
  both = combine(at_low, at_high)
  if both.open_error <= F64.epsilon() * both.closed_error { return true }
  if at_low.open_error > at_low.closed_error or at_high.open_error > at_high.closed_error {
    return false
  }

  low = cross(mesh, weights, 0.0, at_low.closed_error - at_low.open_error).step.low
  high = cross(mesh, weights, 0.0, at_high.open_error - at_high.closed_error).step.high
  not Bracket.centered(low, high).meets(tolerance)
}

// The two neighboring doubles between which the balance tips, and the piece that they're in.
data Crossing { spot: Spot, step: Span }

// Finds where the weighted area below a point stops being less than that above it, once `lean`
// times their error and then `shift` have been added to the one below.
fn cross(mesh: Mesh, weights: Weights, lean: F64, shift: F64) -> Crossing {
  claim mesh.cover.range.low <= result.step.low < result.step.high <= mesh.cover.range.high

  spot = mesh.ledger.find((before, _, after) => weights.excess(before, after, lean) + shift < 0.0)
  (known, span) = (mesh.records[spot.index], mesh.cover.pieces[spot.index].span)
  curve = known.curve(span) else panic("every piece's error is finite")

  // Area that moves from above the point to below it adds to the excess by both weights.
  at_low = weights.excess(spot.before, spot.after, lean) - weights.above * known.found.area
  shortfall = -(at_low + lean * known.stretch_error() + shift)
  step = bisect(span, x => curve.area_over(span, Span { ..span, high: x }) < shortfall)
  Crossing { spot, step }
}

// Each of the two products may underflow.
const underflow = 2.0 * rule.least_step

fn Weights.excess(self, before: Sums, after: Sums, lean: F64) -> F64 {
  error = @below * before.error() + @above * after.error() + underflow
  @below * before.area - @above * after.area + lean * error
}

// Narrows a span to two neighboring doubles, by halving the number of doubles in it.
fn bisect(span: Span, is_short: fn(F64) -> Bool) -> Span {
  require span.low < span.high

  claim span.low <= result.low < result.high <= span.high

  var left = span
  for _ in 0..64 {
    (low, high) = (left.low.ordered_bits(), left.high.ordered_bits())
    x = F64.from_ordered_bits(low + (high - low) / 2)
    if not left.surrounds(x) { break }

    if is_short(x) { left.low = x } else { left.high = x }
  }

  left
}

// Returns the weighted errors of the balance at a point in a piece. That piece's own is open even
// if it's only rounding, since a narrower one would leave most of that on the lighter side.
fn errors_at(mesh: Mesh, weights: Weights, spot: Spot) -> Sums {
  (known, span) = (mesh.records[spot.index], mesh.cover.pieces[spot.index].span)
  is_open = known.found.doubt is not none or known.can_narrow(span)
  own = Sums.of(spot.index, 0.0, known.stretch_error(), is_open)
  sides = combine(weigh(spot.before, weights.below), weigh(spot.after, weights.above))
  combine(own, Sums { ..sides, closed_error: sides.closed_error + underflow })
}

fn weigh(sums: Sums, weight: F64) -> Sums {
  Sums {
    open_error: weight * sums.open_error,
    closed_error: weight * sums.closed_error,
    worst: sums.worst.map(worst => Candidate { ..worst, error: weight * worst.error }),
  }
}
