// What's known about a piece, and whether to split it.

import ./curve { Curve }
import ./doubts
import ./evidence { Evidence }
import ./fitting
import ./measurement { Measurement }
import ./span { End, Span }

// `depth` is how many splits led to the piece.
pub data Record { found: Measurement, depth: Int, evidence: Evidence }

pub fn Record.unmeasured(take evidence: Evidence) -> Record {
  Record { found: measurement.unknown(:not_measured), depth: 0, evidence }
}

pub fn Record.is_measured(self) -> Bool { @found.finding != :not_measured }

// A limit on how many steps can be taken in the piece before the next call.
pub spec fn Record.idle_steps(self) -> Int {
  claim result >= 0

  doubts.idle_steps(@found.doubt, @evidence) + if @is_measured() { 0 } else { 1 }
}

// A tail is followed for 60 orders of magnitude. Much further out, a formula such as
// x / (1 + x * x) overflows and gives 0, and its divergent integral would seem to converge.
const deepest_tail = 200

// Returns whether more calls may help.
pub fn Record.is_open(self, span: Span) -> Bool {
  not @is_measured() or @found.doubt is not none or @is_worth_splitting(span)
}

fn Record.is_worth_splitting(self, span: Span) -> Bool {
  @found.finding is :smooth | :rough | :hidden_peak | :divergent | :partly_undefined
    and @has_halves(span)
}

fn Record.has_halves(self, span: Span) -> Bool {
  span.middle() is not none and not (span.is_tail() and @depth >= deepest_tail)
}

// Returns whether it may be split to get closer to a point inside it, which the whole has no need
// of. Beside a pole that can spoil the whole for good: doubles are too coarse there for the half
// that's left without the power law, or the function is about to overflow.
pub fn Record.can_narrow(self, span: Span) -> Bool {
  if @found.finding is :not_measured | :undefined or not @has_halves(span) { return false }
  if @may_overflow(span) { return false }

  law = @curve(span)?.law else return true
  law.power >= 0.0 or @found.error > span.grain() / 2.0 * (1.0 + law.power) * @found.area.abs()
}

// Returns whether a few more splits toward a pole may make the function overflow, and a finite
// error infinite. In a wider piece that isn't settled, vast values may only be the function's
// scale.
pub fn Record.may_overflow(self, span: Span) -> Bool {
  (span.scale() < 1e-60 or @found.finding == :settled)
    and @curve(span) is some(curve)
    and curve.has_pole()
    and curve.unit > 1.0
}

// Returns whether the function grows without limit toward an end, or splitting may yet show that.
pub fn Record.may_have_pole(self, span: Span, end: End) -> Bool {
  @found.finding == :divergent
    or (@found.finding is not :settled | :smooth and @is_worth_splitting(span))
    or (@curve(span) is some(curve) and curve.has_pole() and curve.end == end)
}

// Returns the curve that the piece's area is under, unless its error is infinite.
pub fn Record.curve(self, span: Span) -> Curve? {
  if @found.error.is_finite() { fitting.refit(span, @evidence) } else { none }
}

// Returns the error of the curve's area over any stretch of the piece. The coarse estimate is about
// as good as the curve is, so the piece's own error covers each of the stretch's two ends.
pub fn Record.stretch_error(self) -> F64 { 2.0 * @found.error }
