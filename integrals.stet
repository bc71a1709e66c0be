// Finds the area under a function, to a tolerance and within a budget of calls.

pub module

import ./src/cover { Cover }
import ./src/evidence { Evidence }
import ./src/measure { Calls, Doubt, Seen }
import ./src/record { Record }
import ./src/running_sum { RunningSum }
import ./src/span { Span }
import ./src/tally { Sums, Tally }

// The most calls that one step takes. A run stops when its next step wouldn't fit in its budget.
export const calls_per_step = 2 * measure.calls_per_piece

// An answer is good enough if its estimated error is at most `absolute`, or at most `relative`
// times the size of its area.
pub data Tolerance { absolute: F64, relative: F64 }

pub type Outcome =
  // The estimated error meets the tolerance.
  | converged
  // The budget ran out before the estimated error met the tolerance. Refine again to go on.
  | out_of_calls
  // The estimated error doesn't meet the tolerance, and more calls wouldn't make it.
  | stuck
  // It would have converged, but the function has returned nothing but 0, so any peak was missed.
  // Name a point near the peak as a corner, or accept the 0.
  | only_zeros

pub data Answer {
  outcome: Outcome,
  area: F64,
  // An estimate of how far `area` is from the truth. It's infinite if any part of the range hasn't
  // been measured, or can't be.
  error: F64,
  // How often this run called the function.
  calls: Int,
}

pub type Problem =
  // An end of the range is NaN, or `low` is above `high`.
  | bad_range
  // A corner or a singular point is NaN.
  | bad_point
  // A tolerance is negative or NaN.
  | bad_tolerance
  // The budget is negative.
  | bad_budget

// An integral, and all that's been learned about it so far.
pub type Integral {
  cover: Cover,
  singular: List<F64>,
  // By the piece's index. The pieces beyond its end haven't been measured yet.
  records: List<Record> = [],
  tally: Tally = Tally.new(),
  seen: Seen = :nothing,
  // How the latest run ended.
  outcome: Outcome = :out_of_calls,
}
  // The function is only called strictly inside a piece, so this keeps it from singular points.
  claim every point in @singular { @cover.avoids(point) }
  claim @records.size <= @cover.pieces.size
  claim @records.size > 0 or @seen == :nothing

// Begins an integral from `low` to `high`, which may be infinite. `corners` are where the function
// bends or jumps, and `singular` are where it must never be called. They may be in any order, and
// those outside the range are ignored.
export fn Integral.new(low: F64, high: F64, corners: [F64], singular: [F64]) -> Integral
    fails Problem {
  claim succeeds
    == (low <= high and not corners.any(x => x.is_nan()) and not singular.any(x => x.is_nan()))
  claim if succeeds {
    identical(result.cover.range, Span { low, high })
      and identical(result.singular, singular)
      and result.seen == :nothing
  }

  if not low <= high { fail :bad_range }
  if corners.any(x => x.is_nan()) or singular.any(x => x.is_nan()) { fail :bad_point }

  named = (corners + singular + [low, high]).filter(x => low <= x <= high)
  hints = roomy_corners(corners + cuts_at_zero(named), singular + [low, high])
  Integral { cover: Cover.new(Span { low, high }, singular + hints), singular }
}

// A probe beside zero is too far out to show what happens at a point that's much closer than this.
const near_zero = 1e-12

// Returns zero, and the mirror image of the closest named point if that's near it. Whatever happens
// at that point may reach across zero.
fn cuts_at_zero(named: [F64]) -> List<F64> {
  near = named.filter(x => 0.0 < x.abs() < near_zero)
  if near.min_by(x => x.abs()) is some(closest) { [0.0, -closest] } else { [0.0] }
}

// Drops each corner that would leave a piece with no double inside, whose area couldn't be known.
// That's easily done, as by naming both 0.3 and 0.1 + 0.2.
fn roomy_corners(corners: [F64], fixed: [F64]) -> List<F64> {
  (all_cuts, fixed_cuts) = ((corners + fixed).sorted(), fixed.sorted())
  corners.filter(
    x => not has_sorted(all_cuts, x.nextafter(F64.infinity()))
      and not has_sorted(fixed_cuts, x.nextafter(-F64.infinity()))
  )
}

fn has_sorted(sorted: [F64], x: F64) -> Bool {
  sorted.get(sorted.partition_point(each => each < x)) == x
}

// Calls `f` up to `budget` more times, until the estimated error meets the tolerance. Call it
// again, with the same function, to go on from where it stopped.
export fn Integral.refine(edit self, tolerance: Tolerance, budget: Int, f: fn(F64) -> F64) -> Answer
    fails Problem {
  claim succeeds == (tolerance.absolute >= 0.0 and tolerance.relative >= 0.0 and budget >= 0)
  claim if fails { identical(self, old self) and measure.call never called }

  // **Later runs.** This is the only export that changes an integral, so in every run the range and
  // the singular points are the ones that it began with.
  claim identical(@singular, old @singular) and identical(@cover.range, old @cover.range)

  // **Singular points.**
  claim before measure.call(x, _) {
    old @cover.range.low < x < old @cover.range.high and not (old @singular).has(x)
  }

  // **Budget.**
  claim if succeeds {
    result.calls == measure.call.calls.size and result.calls <= budget
  }

  claim if succeeds and result.outcome == :out_of_calls { budget - result.calls < calls_per_step }

  // **Outcome.** Running out of calls is never reported as being stuck.
  claim if succeeds and result.outcome == :stuck { @next_step(tolerance) is none }
  claim if succeeds { @outcome == result.outcome }
  claim if succeeds and result.outcome is :stuck | :out_of_calls {
    (result.outcome == :stuck) == @is_beyond_help(tolerance)
  }

  claim if succeeds {
    (result.outcome is :converged | :only_zeros)
      == (result.area.is_finite()
        and result.error.is_finite()
        and (result.error <= tolerance.absolute
          or result.error <= tolerance.relative * result.area.abs()))
  }

  // **Seeing nothing.** The outcome tells zeros alone from an answer, over all of the runs.
  claim @seen.follows(old @seen)
  claim if succeeds and result.outcome is :converged | :only_zeros {
    (result.outcome == :only_zeros) == (@seen == :only_zeros)
  }

  // A first run never converges on zeros alone.
  claim if succeeds and result.outcome == :converged and old @records.size == 0 {
    result.calls == 0 or any measure.call(_, _) returned value { value != 0.0 }
  }

  if not (tolerance.absolute >= 0.0 and tolerance.relative >= 0.0) { fail :bad_tolerance }
  if budget < 0 { fail :bad_budget }

  var calls = Calls { seen: @seen }
  loop {
    // Every call is counted, and a step is only taken if all of its calls fit.
    invariant calls.count == measure.call.calls.size and calls.count <= budget
    invariant calls.seen == @seen and @seen.follows(old @seen)
    decreases (budget - calls.count, @cover.pieces.size - @records.size, idle_steps(@records))

    (area, error) = @estimate()
    if tolerance.accepts(area, error) {
      outcome: Outcome = if @seen == :only_zeros { :only_zeros } else { :converged }
      return @end_run(outcome, area, error, calls)
    }

    step = @next_step(tolerance) else return @end_run(:stuck, area, error, calls)
    if @cost(step) > budget - calls.count { return @end_run(:out_of_calls, area, error, calls) }

    @take_step(step, edit calls, f)
    @seen = calls.seen
  }
}

fn Integral.end_run(edit self, outcome: Outcome, area: F64, error: F64, calls: Calls) -> Answer {
  @outcome = outcome
  Answer { outcome, area, error, calls: calls.count }
}

// A limit on how many doubts can be looked into before the next call.
spec fn idle_steps(records: [Record]) -> Int {
  claim result >= 0

  records.sum(known => measure.idle_steps(known.found.doubt, known.evidence))
}

// Every piece is measured, and either none can be improved, or those that can't are most of the
// error and break the tolerance by themselves, even if the others add all of theirs to the area.
spec fn Integral.is_beyond_help(self, tolerance: Tolerance) -> Bool {
  total = @tally.total()
  grown_area = (total.area.abs() + total.open_error) * (1.0 + negligible_share)
  is_out_of_reach = if total.closed_error.is_finite() {
    total.open_error <= total.closed_error and not meets(tolerance, grown_area, total.closed_error)
  } else {
    meets(tolerance, total.area, total.open_error)
  }

  @records.size == @cover.pieces.size and (total.worst is none or is_out_of_reach)
}

spec fn meets(tolerance: Tolerance, area: F64, error: F64) -> Bool {
  area.is_finite()
    and error.is_finite()
    and (error <= tolerance.absolute or error <= tolerance.relative * area.abs())
}

// One piece, in the table of running totals.
pub data Row {
  low: F64,
  high: F64,
  area: F64,
  error: F64,
  // The area from the start of the range to this piece's `high`, and its error.
  running_area: F64,
  running_error: F64,
}

// Returns a row for each piece, from left to right. The last row's running totals are the answer's
// area and error, to within rounding.
export fn Integral.running_totals(self) -> List<Row> {
  claim terminates

  // **No gap and no overlap.**
  claim (result.size == 0) == (@cover.range.low == @cover.range.high)
  claim if result.size > 0 {
    result[0].low == @cover.range.low and result[result.size - 1].high == @cover.range.high
  }

  claim every row in result { row.low < row.high }
  claim every i in 1..result.size { result[i - 1].high == result[i].low }

  order = @cover.in_order()
  var rows = List<Row>(), area = RunningSum {}, running_error = 0.0
  for done, index in order {
    invariant rows.size == done
    invariant every i in 0..done {
      identical(Span { low: rows[i].low, high: rows[i].high }, @cover.pieces[order[i]].span)
    }

    span = @cover.pieces[index].span
    found = @records.get(index)?.found else measure.unknown(:not_measured)
    area.add(found.area)
    running_area = area.value()
    running_error = if running_area.is_finite() {
      running_error + found.error
    } else {
      F64.infinity()
    }

    rows.push(Row {
      low: span.low,
      high: span.high,
      area: found.area,
      error: found.error,
      running_area,
      running_error,
    })
  }

  rows
}

pub type Reason = record.Reason

// A stretch that resisted refinement, and the error that's left in it.
pub data Place { low: F64, high: F64, error: F64, reason: Reason }

// A piece whose error is less than this share of the pieces' areas, taken without their signs, has
// about as little as rounding allows.
const negligible_share = 100.0 * F64.epsilon()

// Returns the places that have resisted refinement so far, from left to right. Neighboring pieces
// that resist for the same reason are one place. There can be some even if the latest run
// converged, but then none is listed for rounding alone.
export fn Integral.resistant_places(self) -> List<Place> {
  claim terminates

  negligible = @records.sum(each => negligible_share * each.found.area.abs())

  var places = List<Place>()
  for index in @cover.in_order() {
    known = @records.get(index) else continue
    span = @cover.pieces[index].span
    reason = known.resistance(span, negligible) else continue
    if is_false_alarm(known, span, @outcome) { continue }

    if edit places.last() is some(last) and last.high == span.low and last.reason == reason {
      last.high = span.high
      last.error += known.found.error
    } else {
      places.push(Place { low: span.low, high: span.high, error: known.found.error, reason })
    }
  }

  places
}

// Returns whether a piece's error says nothing against the function, after a run that ended so.
fn is_false_alarm(known: Record, span: Span, outcome: Outcome) -> Bool {
  claim if not known.found.error.is_finite() { not result }
  claim if outcome == :converged and known.found.error.is_finite() {
    known.found.finding != :settled or result
  }

  if not known.found.error.is_finite() { return false }

  // Waves or noise may be why a run fell short, and a slow tail may have used up its budget.
  match outcome {
    :converged | :only_zeros =>
      known.has_only_rounding(span) or known.is_open_tail(span) or known.is_steep(span)
    :stuck => known.is_open_tail(span) or known.is_steep_side(span)
    :out_of_calls => known.is_steep_side(span)
  }
}

fn Tolerance.accepts(self, area: F64, error: F64) -> Bool {
  area.is_finite() and error.is_finite() and (error <= @absolute or error <= @relative * area.abs())
}

// Returns the area and its error.
fn Integral.estimate(self) -> (F64, F64) {
  total = @tally.total()
  is_known = @records.size == @cover.pieces.size and total.area.is_finite()
  (total.area, if is_known { total.open_error + total.closed_error } else { F64.infinity() })
}

type Step = measure_next | look_into(Size, Doubt) | split(Size)

fn Integral.cost(self, step: Step) -> Int {
  claim result <= calls_per_step

  match step {
    :measure_next =>
      measure.first_evidence_cost(@cover.pieces[@records.size].span) + measure.calls_per_piece
    :look_into(_, doubt) => doubt.cost()
    :split(_) => calls_per_step
  }
}

spec fn Step.is_due(self, records: [Record]) -> Bool {
  if self is :look_into(index, doubt) {
    index < records.size and identical(records[index].found.doubt, some(doubt))
  } else {
    true
  }
}

// Returns none if no step would help. The budget has no say in this, so an integral takes the same
// steps however they're shared among runs.
fn Integral.next_step(self, tolerance: Tolerance) -> Step? {
  claim if result is some(step) { step.is_due(@records) }

  if @records.size < @cover.pieces.size { return :measure_next }

  total = @tally.total()
  worst = try total.worst
  if is_hopeless(total, tolerance) { return none }
  if @records[worst.index].found.doubt is some(doubt) { return :look_into(worst.index, doubt) }

  :split(worst.index)
}

// Once the closed pieces alone break the tolerance, the open ones are still refined until they're
// the smaller part of the error. Beside an infinite error, they're refined to the tolerance.
fn is_hopeless(total: Sums, tolerance: Tolerance) -> Bool {
  if not total.closed_error.is_finite() { return tolerance.accepts(total.area, total.open_error) }

  // The open pieces, or the rounding of the sum, may yet add to the area, and a relative tolerance
  // would grow with it.
  largest_area = (total.area.abs() + total.open_error) * (1.0 + negligible_share)
  total.open_error <= total.closed_error and not tolerance.accepts(largest_area, total.closed_error)
}

fn Integral.take_step(edit self, step: Step, edit calls: Calls, f: fn(F64) -> F64) {
  claim identical(@singular, old @singular) and identical(@cover.range, old @cover.range)
  claim @seen == old @seen and @records.size > 0
  claim measure.call.calls.size <= (old self).cost(step) and calls.follows(old calls)
  claim before measure.call(x, _) {
    old @cover.range.low < x < old @cover.range.high and not (old @singular).has(x)
  }

  // A step makes a call, measures one more piece, or leaves less to look into.
  claim calls.count >= old calls.count
  claim if calls.count == old calls.count and step.is_due(old @records) {
    @cover.pieces.size == old @cover.pieces.size
      and @records.size >= old @records.size
      and (@records.size > old @records.size or idle_steps(@records) < idle_steps(old @records))
  }

  match step {
    :measure_next => {
      evidence = measure.first_evidence(@cover.pieces[@records.size].span, edit calls, f)
      @measure_piece(@records.size, 0, evidence, edit calls, f)
    }
    :look_into(index, doubt) => @look_into(index, doubt, edit calls, f)
    :split(index) => @split(index, edit calls, f)
  }
}

fn Integral.split(edit self, index: Size, edit calls: Calls, f: fn(F64) -> F64) {
  require index < @records.size == @cover.pieces.size

  claim calls.count > old calls.count

  // **No sample is dropped.** Each half has all of those that are inside it, unless it's closed.
  claim @inherits(index, old @records[index].evidence)
  claim @inherits(old @records.size, old @records[index].evidence)

  middle = @cover.pieces[index].span.middle() else panic("an open piece can be split")
  depth = @records[index].depth + 1
  evidence = replace(edit @records[index].evidence, Evidence.new())
  @cover.split(index, middle)
  @measure_piece(index, depth, evidence, edit calls, f)
  @measure_piece(@records.size, depth, evidence, edit calls, f)
}

spec fn Integral.inherits(self, index: Int, earlier: Evidence) -> Bool {
  @records.get(index) is some(known)
    and @cover.pieces.get(index) is some(piece)
    and (known.evidence.keeps(earlier, piece.span) or not known.is_open(piece.span))
}

// `earlier` is what's known already, such as the evidence of the piece that this one was split
// from.
fn Integral.measure_piece(
  edit self,
  index: Size,
  depth: Int,
  earlier: Evidence,
  edit calls: Calls,
  f: fn(F64) -> F64,
) {
  require index <= @records.size and index < @cover.pieces.size

  claim calls.count >= old calls.count
  claim @inherits(index, earlier)

  // Even a piece that's then closed is measured against all of its samples.
  claim before measure.measure(span, evidence, _, _) { evidence.keeps(earlier, span) }

  span = @cover.pieces[index].span
  var evidence = earlier.within(span)
  found = measure.measure(span, edit evidence, edit calls, f)
  latest = Record { found, depth, evidence }
  if index < @records.size { @records[index] = latest } else { @records.push(latest) }
  @post(index)
}

fn Integral.look_into(edit self, index: Size, doubt: Doubt, edit calls: Calls, f: fn(F64) -> F64) {
  require index < @records.size

  claim calls.count >= old calls.count
  claim if identical(old @records[index].found.doubt, some(doubt)) {
    calls.count > old calls.count or idle_steps(@records) < idle_steps(old @records)
  }

  edit known = @records[index]
  known.found =
    measure.look_into(@cover.pieces[index].span, doubt, edit known.evidence, edit calls, f)
  @post(index)
}

// Enters a piece's latest measurement in the tally. One that's closed has no more use for evidence.
fn Integral.post(edit self, index: Size) {
  require index < @records.size

  edit known = @records[index]
  is_open = known.is_open(@cover.pieces[index].span)
  if not is_open { known.evidence = Evidence.new() }
  @tally.put(index, known.found.area, known.found.error, is_open)
}
