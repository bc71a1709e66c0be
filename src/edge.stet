// What a part has of a piece that holds one of its ends.
//
// The whole's mesh is never cut at such an end. That could leave a sliver that can't be measured,
// or take a pole away from the end where its power law is found, and the whole would be lost for
// good. So the stretch has two estimates, and the better one counts:
// - The piece's curve gives one for no call. It's good beside a pole, or at an end that's far out.
// - A mesh of its own gives the other. It's good for a tiny area, or beside a flaw. Each value that
//   it finds is handed to the piece, which has to answer for it.

import ./caller { Calls }
import ./mesh { Mesh, Step, calls_per_step, idle_steps }
import ./poles
import ./record { Record }
import ./sampling
import ./span { End, Span }
import ./tally { Candidate, Sums }

// `index` is the piece's, in the whole's mesh.
pub type Edge {
  pub readonly index: Size,
  pub readonly stretch: Span,
  pub readonly own: Mesh,
  // Whether its own mesh has gone beyond its first measurement.
  has_refined: Bool = false,
  // The single odd points that its own mesh has dropped, and that the piece may still have.
  odd_points: List<F64> = [],
} where stretch.low < stretch.high

pub fn Edge.new(whole: Mesh, index: Size, stretch: Span) -> Edge {
  span = with_room(stretch, whole.cover.pieces[index].span)
  var own = Mesh.new(span, [], [])
  own.absorb(0, whole.records[index].evidence)
  own.assess_first()
  own.open_ledger()
  Edge { index, stretch, own }
}

// Returns whether it knows anything that a new edge wouldn't find in its piece's samples.
pub fn Edge.is_worth_keeping(self, whole: Mesh) -> Bool {
  @has_refined
    or (@own.waiting > 0
      and not sampling.is_sampled(@own.cover.range, whole.records[@index].evidence))
}

// Follows the stretch into the piece that it's in now, and takes in that piece's samples.
pub fn Edge.follow(edit self, whole: Mesh, index: Size) {
  if @own.cover.range != with_room(@stretch, whole.cover.pieces[index].span) {
    self = Edge.new(whole, index, @stretch)
    return
  }

  @index = index
  var found = whole.records[index].evidence.within(@own.cover.range)
  for x in @odd_points { found.forget(x) }
  for piece in 0..@own.records.size { @own.absorb(piece, found) }
}

// Returns the stretch, widened if need be to have two doubles inside, which it takes to show a
// slope.
fn with_room(stretch: Span, piece: Span) -> Span {
  var span = stretch
  for _ in 0..2 {
    if span.interior() is some((first, last)) and first < last { break }

    span = Span { low: span.low.nextafter(piece.low), high: span.high.nextafter(piece.high) }
  }

  span
}

// A step in the whole's mesh, or in that of the edge at some position among its part's edges.
pub type Move = in_whole(Step) | in_edge(Size, Step)

// What an edge's estimate rests on.
pub type Source =
  | curve
  | own_mesh
  // The stretch has a pole that neither mesh may have been able to measure, so its error is
  // infinite.
  | divergence

// An edge's estimate, and what would improve it.
pub data Reading { sums: Sums, source: Source, move: Move? }

// Which of its two estimates an edge can go by.
type Stage =
  // The piece has yet to be measured, or to have its power law checked. Its other doubts are never
  // looked into. They may be outside the part, and the edge's next values would only raise them
  // again.
  | awaits_piece
  | awaits_own_mesh
  // It's so close to a pole that its own mesh would mislead.
  | beside_pole
  // Its own values show that such a pole diverges, whatever the curve says.
  | diverges
  // Both estimates count, and these are its own mesh's sums.
  | has_both(Sums)

fn Edge.stage(self, known: Record, span: Span) -> Stage {
  if not known.is_measured() or known.found.doubt is some(:witness(_)) { return :awaits_piece }
  if @is_in_pole(known, span) { return :beside_pole }
  if @own.waiting == 0 { return :awaits_own_mesh }

  own = @own_sums()
  match if own.error().is_finite() { @cramped_power(known, span) } else { none } {
    some(power) if power < poles.divergent_found_power => :diverges
    some(power) if power < poles.mild_power => :beside_pole
    else => :has_both(own)
  }
}

// An area and its error, before it's known whether any step would improve them.
data Figure { source: Source, area: F64, error: F64 }

// `at` is the edge's position, by which a move names it.
pub fn Edge.reading(self, at: Size, whole: Mesh) -> Reading {
  claim if result.move is some(:in_whole(step)) { step.is_due(whole.records) }
  claim if result.move is some(:in_edge(named, step)) { named == at and step.is_due(@own.records) }

  (known, span) = (whole.records[@index], whole.cover.pieces[@index].span)
  area = known.curve(span).map(curve => curve.area_over(span, @stretch)) else 0.0
  by_curve = Figure { source: :curve, area, error: known.stretch_error() }
  match @stage(known, span) {
    :awaits_piece => @read(by_curve, Move.in_whole(whole.step_for(@index)))
    :awaits_own_mesh => {
      error = if @is_probed(known, span) { by_curve.error } else { F64.infinity() }
      move = if is_crowded(known, span) { @halving() } else { Move.in_edge(at, @own.step_for(0)) }
      @read(Figure { ..by_curve, error }, move)
    }
    :beside_pole => @read(by_curve, @narrowing(known, span))
    :diverges =>
      @read(Figure { source: :divergence, area, error: F64.infinity() }, @narrowing(known, span))
    :has_both(own) => @read_better(by_curve, own, at, known, span)
  }
}

fn Edge.read(self, figure: Figure, move: Move?) -> Reading {
  sums = Sums.of(@index, figure.area, figure.error, move is not none)
  Reading { sums, source: figure.source, move }
}

// Reads whichever of the two estimates is better.
fn Edge.read_better(
  self,
  by_curve: Figure,
  own: Sums,
  at: Size,
  known: Record,
  span: Span,
) -> Reading {
  // A curve whose error is more than its area doesn't overrule a divergence.
  is_curve_better = by_curve.error < own.error() and known.found.error <= known.found.area.abs()
  best = if is_curve_better {
    by_curve
  } else {
    Figure { source: :own_mesh, area: own.area, error: own.error() }
  }

  // If its own mesh can never do better than the curve, the piece gets a chance, since that mesh
  // may only have been where a formula overflows. But a flaw that it's pinned down isn't sought
  // again.
  if own.closed_error >= by_curve.error {
    narrowing = @narrowing(known, span)
    is_pinned = not by_curve.error.is_finite() and @own.records.size > 1
    if is_curve_better or (narrowing is not none and not is_pinned) {
      return @read(best, narrowing)
    }
  }

  worst = own.worst else return @read(best, none)
  step = @own.step_for(worst.index)
  is_halving = (step is :split(_) or is_curve_better)
    and has_paid(known, span, @stretch, known.evidence.samples.size + head_start)
  move = if is_halving { @halving() } else { Move.in_edge(at, step) }
  if is_curve_better { return @read(by_curve, move) }

  // Its own sums tell the open error from the closed, which one figure can't.
  sums = Sums { ..own, worst: Candidate { ..worst, index: @index } }
  Reading { sums, source: :own_mesh, move }
}

fn Edge.halving(self) -> Move { :in_whole(:split(@index)) }

// Returns the move that would improve the curve's estimate, if any would.
fn Edge.narrowing(self, known: Record, span: Span) -> Move? {
  if known.is_open(span) and known.can_narrow(span) { @halving() } else { none }
}

// A mesh's error allows for samples that are half a double out of place. One that was given room
// reaches up to two doubles beyond the stretch, which is four times as far.
const widened_error_factor = 4.0

// Returns its own mesh's sums for the stretch. A mesh that was given room has more area than that.
fn Edge.own_sums(self) -> Sums {
  span = @own.cover.range
  total = @own.ledger.within(span)
  if span == @stretch { return total }

  Sums {
    ..total,
    area: total.area * (@stretch.scale() / span.scale()),
    open_error: widened_error_factor * total.open_error,
    closed_error: widened_error_factor * total.closed_error,
  }
}

// Returns whether the stretch is so close to what may be a pole that its own samples would mislead.
fn Edge.is_in_pole(self, known: Record, span: Span) -> Bool {
  End.all.any(end => {
    reach = if end == :low {
      Span { ..span, high: @stretch.high }
    } else {
      Span { ..span, low: @stretch.low }
    }

    poles.is_cramped(reach) and known.may_have_pole(span, end)
  })
}

// Returns the power of any pole that the stretch has too little room to measure, inside it or at an
// end that the caller chose. Only its own values count, since a pole outside mustn't stop the part.
fn Edge.cramped_power(self, known: Record, span: Span) -> F64? {
  // With a little more room it can measure an exact power, but not one that a formula has rounded.
  is_cramped = poles.is_cramped(@stretch)
    or (@stretch.middle() is none and @own.records[0].found.finding != :settled)
  if not is_cramped or known.found.finding is :settled | :smooth { return none }

  inside = known.evidence.between(@stretch)
  if not inside.is_empty() and inside.all(sample => sample.value == 0.0) { return none }

  // With too few values to tell, the piece's word is taken for it.
  found = poles.find(@stretch, poles.telling(inside))
  has_pole = known.found.finding is :hidden_peak | :divergent
  if found.is_empty() and has_pole { return -1.0 }

  // Unless the piece has a pole, a fall from its border is only the way down to a zero.
  found.filter(pole => has_pole or span.surrounds(pole.origin)).map(pole => pole.power).min()
}

// Returns whether the piece has a sample just inside each end that the caller chose. A peak there
// is found, as it is at a corner, so the curve isn't believed until then.
fn Edge.is_probed(self, known: Record, span: Span) -> Bool {
  inside = known.evidence.within(@stretch).samples
  (first, last) = (inside.first() else return false, inside.last() else return false)
  (@stretch.low == span.low or first.x.is_near(@stretch.low, 1e-12 * first.x.abs()))
    and (@stretch.high == span.high or last.x.is_near(@stretch.high, 1e-12 * last.x.abs()))
}

// Splitting the piece serves later runs too, but it may take many halvings to get down to a
// stretch, and those calls go outside the part. So each has a price, in the piece's samples.
const halving_price = 2 * calls_per_step

// A stretch that needs splitting gets the first two halvings for nothing.
const head_start = 2 * halving_price

// Returns whether the piece can be narrowed, and `credit` pays for halving it down to a stretch.
fn has_paid(known: Record, span: Span, stretch: Span, credit: Int) -> Bool {
  halvings = -span.share(stretch).log2()
  F64(credit) >= F64(halving_price) * halvings and known.can_narrow(span)
}

// A piece with fewer samples than this is never split just to spread them.
const crowd = 1000

// Returns whether it's worth splitting the piece just to spread its samples. Each step of an edge
// goes through them all, so many parts in one piece would cost the square of their number.
fn is_crowded(known: Record, span: Span) -> Bool {
  samples = known.evidence.samples
  if samples.size < crowd { return false }

  quarter = samples.size / 4
  middle_half = Span { low: samples[quarter].x, high: samples[3 * quarter].x }
  has_paid(known, span, middle_half, samples.size - crowd)
}

// Takes a step in the edge's own mesh, and hands what it finds to the whole.
pub fn Edge.take_step(
  edit self,
  step: Step,
  edit whole: Mesh,
  edit calls: Calls,
  f: fn(F64) -> F64,
) {
  // This is what keeps it from the singular points, which its own mesh isn't told of.
  require @index < whole.cover.pieces.size
  require whole.cover.pieces[@index].span.low <= @own.cover.range.low
  require @own.cover.range.high <= whole.cover.pieces[@index].span.high

  claim identical(whole.singular, old whole.singular) and identical(whole.cover, old whole.cover)
  claim before caller.call(x, _) { (old whole).allows(x) }
  claim caller.call.calls.size <= (old @own).cost(step) and calls.follows(old calls)
  claim calls.count >= old calls.count
  claim if calls.count == old calls.count and step.is_due(old @own.records) {
    identical(whole, old whole) and idle_steps(@own.records) < idle_steps(old @own.records)
  }

  earlier = calls.count
  @own.take_step(step, edit calls, f)
  @note(step)
  if calls.count > earlier { @hand_over(step, edit whole) }
}

fn Edge.note(edit self, step: Step) {
  claim identical(self, Edge { ..old self, has_refined: @has_refined, odd_points: @odd_points })

  if step is not :measure(_) { @has_refined = true }
  if step is :look_into(piece, :suspect(sample))
      and @own.records[piece].evidence.value_at(sample.x) is none {
    @odd_points.push(sample.x)
  }
}

fn Edge.hand_over(self, step: Step, edit whole: Mesh) {
  claim identical(whole.singular, old whole.singular) and identical(whole.cover, old whole.cover)

  whole.absorb(@index, @own.records[step.index()].evidence)
  if step is :split(_) {
    whole.absorb(@index, @own.records[@own.records.size - 1].evidence)
  }
}
