// Keeps an answer that met a tolerance for the whole, so that it can be given again.
//
// Splitting a piece can raise its error for good, as where a formula is noise beside a pole. The
// splits aren't undone, since other requests build on them. A promise keeps each piece as it was
// before it first changed, and its answer holds until the newer pieces show that it was wrong.

import ./cover { Cover }
import ./fringe
import ./poles
import ./record { Record }
import ./rule
import ./span { Span }
import ./tally { Tally }
import ./tolerance { Tolerance }

// A piece as it was when a promise was made.
data Snapshot { span: Span, known: Record }

pub type Promise {
  pub readonly area: F64,
  pub readonly error: F64,
  // Those that it met, and that no later answer has. None is looser than another.
  tolerances: List<Tolerance> = [],
  // How many pieces there were, and which of those each later one came from.
  size: Size,
  origins: List<Size> = [],
  // The pieces that have changed since, as they were.
  earlier: Map<Size, Snapshot> = Map(),
  // What each of today's pieces says against it, but for those that are yet to be asked.
  objections: Tally = Tally.new(),
  unasked: Set<Size> = Set(),
}

// Adds the promise of an answer that has just met a tolerance. It takes over any other tolerances
// that it meets, so there's seldom more than one.
pub fn make(edit promises: List<Promise>, area: F64, error: F64, size: Size, met: Tolerance) {
  var latest = Promise { area, error, size }
  latest.answer_for(met)
  for edit promise in promises {
    for each in promise.tolerances {
      if each.accepts(area, error) { latest.answer_for(each) }
    }

    promise.tolerances.retain(each => not each.accepts(area, error))
  }

  promises.retain(promise => not promise.tolerances.is_empty())
  promises.push(latest)
}

fn Promise.answer_for(edit self, met: Tolerance) {
  if @tolerances.any(each => each.is_as_tight_as(met)) { return }

  @tolerances.retain(each => not met.is_as_tight_as(each))
  @tolerances.push(met)
}

// Has to be told of each piece that's about to change, or to be split.
pub fn Promise.note(edit self, index: Size, span: Span, known: Record, is_split: Bool) {
  origin = @origin(index)
  if not @earlier.has(origin) { @earlier.put(origin, Snapshot { span, known }) }

  @unasked.add(index)
  if is_split {
    @unasked.add(@size + @origins.size)
    @origins.push(origin)
  }
}

fn Promise.origin(self, index: Size) -> Size {
  if index < @size { index } else { @origins[index - @size] }
}

// Whether an earlier answer can be given again.
pub type Standing =
  // The promise at this position holds.
  | holds(Size)
  // It may hold, once the piece at the second has been improved.
  | waits(Size, Size)
  | none_holds

// The promise that it names meets the tolerance.
pub spec fn Standing.is_apt(self, promises: [Promise], tolerance: Tolerance) -> Bool {
  match self {
    :holds(at) | :waits(at, _) =>
      at < promises.size and tolerance.accepts(promises[at].area, promises[at].error)
    :none_holds => true
  }
}

// Finds whether an earlier answer that meets the tolerance still holds.
pub fn review(
  edit promises: List<Promise>,
  tolerance: Tolerance,
  cover: Cover,
  records: [Record],
) -> Standing {
  claim result.is_apt(promises, tolerance)

  for at in reverse 0..promises.size {
    edit promise = promises[at]
    if not tolerance.accepts(promise.area, promise.error) { continue }

    promise.ask(cover, records)
    total = promise.objections.total()
    if total.area.abs() + total.error() <= promise.error {
      promise.answer_for(tolerance)
      return :holds(at)
    }

    if total.area.abs() + total.closed_error <= promise.error and total.worst is some(worst) {
      return :waits(at, worst.index)
    }
  }

  :none_holds
}

fn Promise.ask(edit self, cover: Cover, records: [Record]) {
  for index in replace(edit @unasked, Set()) {
    earlier = @earlier.get(@origin(index)) else panic("a piece is kept before it changes")
    (span, known) = (cover.pieces[index].span, records[index])
    (shift, doubt) = earlier.objection(span, known)
    @objections.put(index, shift, doubt, doubt > 0.0 and known.is_open(span))
  }
}

// Returns how far a newer piece inside this one shows its curve's area to be off, and how much more
// that piece's values may yet show.
fn Snapshot.objection(self, span: Span, known: Record) -> (F64, F64) {
  curve = @known.curve(@span) else panic("an answer that met a tolerance has a finite error")
  found = known.found
  gap = found.area - curve.area_over(@span, span)
  shift = if gap.abs() > found.error { gap - found.error * gap.sign() } else { 0.0 }

  is_on_curve = curve.stakes(@span, fringe.counted_from_elsewhere(@span, known.evidence.samples))
    .all(stake => stake * @span.scale() * curve.unit <= @known.found.error)

  // A peak's slope is followed up however faint it is.
  if known.is_open(span) {
    return (shift, if is_on_curve and found.error.is_finite() { 0.0 } else { found.error })
  }

  // Noise can pass for a divergence beside a pole, but anywhere else that's news.
  is_new_pole = found.finding is :divergent | :hidden_peak and not curve.has_pole()
  if is_on_curve and not is_new_pole { return (shift, 0.0) }
  if found.error.is_finite() { return (shift, found.error / rule.safety_factor) }

  // A node may have hit a sound pole, or been near enough for it to seem steeper than it is.
  (shift, poles.area_around(span, known.evidence.samples) else F64.infinity())
}

// Returns the pieces that its answer was made from.
pub fn Promise.pieces(self, cover: Cover, records: [Record]) -> (Cover, List<Record>) {
  claim identical(result.0.range, cover.range)

  var pieces = List.filled_by(@size, index => @earlier.get(index)
    else Snapshot { span: cover.pieces[index].span, known: records[index] })
  pieces.sort_by(piece => piece.span.low)
  (Cover.new(cover.range, pieces.map(piece => piece.span.low)), pieces.map(piece => piece.known))
}
