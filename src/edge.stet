// What a part has of a piece that holds one of its ends.
//
// The whole's mesh is never cut at such an end. That could leave a sliver that can't be measured,
// or take a pole away from the end where its power law is found, and the whole would be lost for
// good. So the stretch has two estimates, and the better one counts:
// - The piece's curve gives one for no call. It's good beside a pole, or at an end that's far out.
// - A mesh of its own gives the other. It's good for a tiny area, or beside a flaw. Each value that
//   it finds is handed to the piece, which has to answer for it.

import ./caller { Calls }
import ./mesh { Mesh, Step, calls_per_step, idle_steps }
import ./poles
import ./record { Record }
import ./sampling
import ./span { End, Span }
import ./tally { Candidate, Sums }

// `index` is the piece's, in the whole's mesh.
pub type Edge {
  pub readonly index: Size,
  pub readonly stretch: Span,
  pub readonly own: Mesh,
  // Whether its own mesh has gone beyond its first measurement.
  has_refined: Bool = false,
  // The single odd points that its own mesh has dropped, and that the piece may still have.
  odd_points: List<F64> = [],
} where stretch.low < stretch.high

pub fn Edge.new(whole: Mesh, index: Size, stretch: Span) -> Edge {
  span = with_room(stretch, whole.cover.pieces[index].span)
  var own = Mesh.new(span, [], [])
  own.absorb(0, whole.records[index].evidence)
  own.assess_first()
  own.open_ledger()
  Edge { index, stretch, own }
}

// Returns whether it knows anything that a new edge wouldn't find in its piece's samples.
pub fn Edge.is_worth_keeping(self, whole: Mesh) -> Bool {
  @has_refined
    or (@own.waiting > 0
      and not sampling.is_sampled(@own.cover.range, whole.records[@index].evidence))
}

// Follows the stretch into the piece that it's in now, and takes in that piece's samples.
pub fn Edge.follow(edit self, whole: Mesh, index: Size) {
  if @own.cover.range != with_room(@stretch, whole.cover.pieces[index].span) {
    self = Edge.new(whole, index, @stretch)
    return
  }

  @index = index
  var found = whole.records[index].evidence.within(@own.cover.range)
  for x in @odd_points { found.forget(x) }
  for piece in 0..@own.records.size { @own.absorb(piece, found) }
}

// Returns the stretch, widened if need be to have two doubles inside, which it takes to show a
// slope.
fn with_room(stretch: Span, piece: Span) -> Span {
  var span = stretch
  for _ in 0..2 {
    if span.interior() is some((first, last)) and first < last { break }

    span = Span { low: span.low.nextafter(piece.low), high: span.high.nextafter(piece.high) }
  }

  span
}

// A step in the whole's mesh, or in the edge's own.
pub type Move = in_whole(Step) | in_own(Step)

// An edge's estimate, whether that's from its own mesh, and what would improve it.
pub data Reading {
  sums: Sums,
  is_own: Bool,
  move: Move?,
  // The stretch has a pole that neither mesh may have been able to measure.
  diverges: Bool = false,
}

pub fn Edge.reading(self, whole: Mesh) -> Reading {
  claim if result.move is some(:in_whole(step)) { step.is_due(whole.records) }
  claim if result.move is some(:in_own(step)) { step.is_due(@own.records) }

  (known, span) = (whole.records[@index], whole.cover.pieces[@index].span)
  area = known.curve(span).map(curve => curve.area_over(span, @stretch)) else 0.0
  error = known.stretch_error()
  if not known.is_measured() or known.found.doubt is some(:witness(_)) {
    return @read(area, error, false, Move.in_whole(whole.step_for(@index)))
  }

  // The piece's other doubts are never looked into. They may be outside the part, and the edge's
  // next values would only raise them again.
  halve = Move.in_whole(:split(@index))
  for_curve = if known.is_open(span) and known.can_narrow(span) { some(halve) } else { none }
  if @is_in_pole(known, span) { return @read(area, error, false, for_curve) }

  if @own.waiting == 0 {
    move = if is_crowded(known, span) { halve } else { Move.in_own(@own.step_for(0)) }
    return @read(area, if @is_probed(known, span) { error } else { F64.infinity() }, false, move)
  }

  own = @own_sums()
  if own.error().is_finite() and @cramped_power(known, span) is some(power) {
    if power < poles.divergent_found_power {
      return Reading { ..@read(area, F64.infinity(), false, for_curve), diverges: true }
    }

    if power < poles.mild_power { return @read(area, error, false, for_curve) }
  }

  // A curve whose error is more than its area doesn't overrule a divergence.
  is_own = not (error < own.error() and known.found.error <= known.found.area.abs())
  (best_area, best_error) = if is_own { (own.area, own.error()) } else { (area, error) }

  // If its own mesh can never do better than the curve, the piece gets a chance, since that mesh
  // may only have been where a formula overflows. But a flaw that it's pinned down isn't sought
  // again.
  is_pinned = not error.is_finite() and @own.records.size > 1
  has_chance = for_curve is not none and not is_pinned
  if own.closed_error >= error and (has_chance or not is_own) {
    return @read(best_area, best_error, is_own, for_curve)
  }

  worst = own.worst else return @read(best_area, best_error, is_own, none)
  step = @own.step_for(worst.index)
  is_halving = (step is :split(_) or not is_own) and has_paid(known, span, @stretch, head_start)
  move = if is_halving { halve } else { Move.in_own(step) }
  if not is_own { return @read(area, error, false, move) }

  Reading { sums: Sums { ..own, worst: Candidate { ..worst, index: @index } }, is_own, move }
}

fn Edge.read(self, area: F64, error: F64, is_own: Bool, move: Move?) -> Reading {
  Reading { sums: Sums.of(@index, area, error, move is not none), is_own, move }
}

// A mesh that was given room has more area than the stretch, and is off center by a double or so.
fn Edge.own_sums(self) -> Sums {
  span = @own.cover.range
  total = @own.ledger.within(span)
  if span == @stretch { return total }

  Sums {
    ..total,
    area: total.area * (@stretch.scale() / span.scale()),
    open_error: 4.0 * total.open_error,
    closed_error: 4.0 * total.closed_error,
  }
}

// Returns whether the stretch is so close to what may be a pole that its own samples would mislead.
fn Edge.is_in_pole(self, known: Record, span: Span) -> Bool {
  End.all.any(end => {
    reach = if end == :low {
      Span { ..span, high: @stretch.high }
    } else {
      Span { ..span, low: @stretch.low }
    }

    poles.is_cramped(reach) and known.may_have_pole(span, end)
  })
}

// Returns the power of any pole that the stretch has too little room to measure, inside it or at an
// end that the caller chose. Only its own values count, since a pole outside mustn't stop the part.
fn Edge.cramped_power(self, known: Record, span: Span) -> F64? {
  // With a little more room it can measure an exact power, but not one that a formula has rounded.
  is_cramped = poles.is_cramped(@stretch)
    or (@stretch.middle() is none and @own.records[0].found.finding != :settled)
  if not is_cramped or known.found.finding is :settled | :smooth { return none }

  inside = known.evidence.between(@stretch)
  if not inside.is_empty() and inside.all(sample => sample.value == 0.0) { return none }

  // With too few values to tell, the piece's word is taken for it.
  found = poles.find(@stretch, poles.telling(inside))
  has_pole = known.found.finding is :hidden_peak | :divergent
  if found.is_empty() and has_pole { return -1.0 }

  // Unless the piece has a pole, a fall from its border is only the way down to a zero.
  found.filter(pole => has_pole or span.surrounds(pole.origin)).map(pole => pole.power).min()
}

// Returns whether the piece has a sample just inside each end that the caller chose. A peak there
// is found, as it is at a corner, so the curve isn't believed until then.
fn Edge.is_probed(self, known: Record, span: Span) -> Bool {
  inside = known.evidence.within(@stretch).samples
  (first, last) = (inside.first() else return false, inside.last() else return false)
  (@stretch.low == span.low or first.x.is_near(@stretch.low, 1e-12 * first.x.abs()))
    and (@stretch.high == span.high or last.x.is_near(@stretch.high, 1e-12 * last.x.abs()))
}

// Splitting the piece serves later runs too, but it may take many halvings to get down to a
// stretch, and those calls go outside the part. So it waits until the piece has two steps' worth of
// samples for each of those halvings, and `extra` more.
fn has_paid(known: Record, span: Span, stretch: Span, extra: Int) -> Bool {
  halvings = -span.share(stretch).log2()
  F64(known.evidence.samples.size - extra) >= F64(2 * calls_per_step) * halvings
    and known.can_narrow(span)
}

// A stretch that needs splitting gets the first two halvings for nothing.
const head_start = -4 * calls_per_step

// A piece with fewer samples than this is never split just to spread them.
const crowd = 1000

// Returns whether it's worth splitting the piece just to spread its samples. Each step of an edge
// goes through them all, so many parts in one piece would cost the square of their number.
fn is_crowded(known: Record, span: Span) -> Bool {
  samples = known.evidence.samples
  if samples.size < crowd { return false }

  quarter = samples.size / 4
  has_paid(known, span, Span { low: samples[quarter].x, high: samples[3 * quarter].x }, crowd)
}

// Takes a step in the edge's own mesh, and hands what it finds to the whole.
pub fn Edge.take_step(
  edit self,
  step: Step,
  edit whole: Mesh,
  edit calls: Calls,
  f: fn(F64) -> F64,
) {
  // This is what keeps it from the singular points, which its own mesh isn't told of.
  require @index < whole.cover.pieces.size
  require whole.cover.pieces[@index].span.low <= @own.cover.range.low
  require @own.cover.range.high <= whole.cover.pieces[@index].span.high

  claim identical(whole.singular, old whole.singular) and identical(whole.cover, old whole.cover)
  claim before caller.call(x, _) { (old whole).allows(x) }
  claim caller.call.calls.size <= (old @own).cost(step) and calls.follows(old calls)
  claim calls.count >= old calls.count
  claim if calls.count == old calls.count and step.is_due(old @own.records) {
    identical(whole, old whole) and idle_steps(@own.records) < idle_steps(old @own.records)
  }

  earlier = calls.count
  @own.take_step(step, edit calls, f)
  @note(step)
  if calls.count > earlier { @hand_over(step, edit whole) }
}

fn Edge.note(edit self, step: Step) {
  claim identical(self, Edge { ..old self, has_refined: @has_refined, odd_points: @odd_points })

  if step is not :measure(_) { @has_refined = true }
  if step is :look_into(piece, :suspect(sample))
      and @own.records[piece].evidence.value_at(sample.x) is none {
    @odd_points.push(sample.x)
  }
}

fn Edge.hand_over(self, step: Step, edit whole: Mesh) {
  claim identical(whole.singular, old whole.singular) and identical(whole.cover, old whole.cover)

  whole.absorb(@index, @own.records[step.index()].evidence)
  if step is :split(_) {
    whole.absorb(@index, @own.records[@own.records.size - 1].evidence)
  }
}
