// Finds the area under a function, to a tolerance and within a budget of calls.

pub module

import ./src/caller { Caller, Calls, Seen }
import ./src/cover { Cover }
import ./src/cuts
import ./src/evidence { Sample }
import ./src/mesh { Mesh, idle_steps }
import ./src/outcome
import ./src/places
import ./src/portion { Portion }
import ./src/quantile { Bracket, Weights }
import ./src/record { Record }
import ./src/span { Span }
import ./src/tolerance { negligible_share }
import ./src/totals { tiles }

// The most calls that one step takes. A run stops when its next step wouldn't fit in its budget.
export const calls_per_step = mesh.calls_per_step

pub type Tolerance = tolerance.Tolerance

pub type Outcome = outcome.Outcome

pub data Answer {
  outcome: Outcome,
  area: F64,
  // An estimate of how far `area` is from the truth. It's infinite if any part of the range hasn't
  // been measured, or can't be.
  error: F64,
  // How often this run called the function.
  calls: Int,
}

pub type Side = quantile.Side

pub data Quantile {
  outcome: Outcome,
  point: F64,
  // Bounds on the true point, which allow for the estimated errors whatever the outcome.
  low: F64,
  high: F64,
  // How often this run called the function.
  calls: Int,
}

pub data QuantileWithHeight {
  // Its `calls` include any for the height.
  quantile: Quantile,
  // The function's own value at the point. It's NaN unless the outcome is `converged` or `stuck`,
  // and also if the whole's error is infinite, or the point is singular or an end of the range.
  height: F64,
  // The height divided by the whole area, as that's estimated when the run ends.
  density: F64,
}

pub type Problem =
  // An end of the range is NaN, or a range's or a part's `low` is above its `high`.
  | bad_range
  // A corner, a singular point or an end of a part is NaN.
  | bad_point
  // A tolerance is negative or NaN.
  | bad_tolerance
  // The budget is negative.
  | bad_budget
  // A quantile's share isn't strictly between 0 and 1.
  | bad_share

// An integral, and all that's been learned about it so far.
pub type Integral {
  mesh: Mesh,
  // The latest run's part, if it was for one, and what's kept of earlier parts.
  portion: Portion = Portion.empty(),
  seen: Seen = :nothing,
  // Whether the function has returned a value below 0.
  has_negative: Bool = false,
  // How the latest run ended.
  outcome: Outcome = :out_of_calls,
  // The latest call for a height. No piece keeps it if it's on a border, or a single odd point.
  latest_height: Sample? = none,
  // The promise whose answer the latest run gave again, if it did.
  recalled: Size? = none,
}

// Begins an integral from `low` to `high`, which may be infinite. `corners` are where the function
// bends or jumps, and `singular` are where it must never be called. They may be in any order, and
// those outside the range are ignored.
export fn Integral.new(low: F64, high: F64, corners: [F64], singular: [F64]) -> Integral
    fails Problem {
  claim succeeds
    == (low <= high and not corners.any(x => x.is_nan()) and not singular.any(x => x.is_nan()))
  claim if succeeds {
    identical(result.mesh.cover.range, Span { low, high })
      and identical(result.mesh.singular, singular)
      and result.seen == :nothing
      and not result.has_negative
      and result.latest_height is none
  }

  if not low <= high { fail :bad_range }
  if corners.any(x => x.is_nan()) or singular.any(x => x.is_nan()) { fail :bad_point }

  range = Span { low, high }
  Integral { mesh: Mesh.new(range, singular, cuts.choose(range, corners, singular)) }
}

// Calls `f` up to `budget` more times, until the estimated error meets the tolerance. Call it
// again, with the same function, to go on from where it stopped. If later runs have raised the
// error, it gives an earlier answer that meets the tolerance, unless they've shown that to be
// wrong.
export fn Integral.refine(edit self, tolerance: Tolerance, budget: Int, f: fn(F64) -> F64) -> Answer
    fails Problem {
  claim succeeds == (tolerance.absolute >= 0.0 and tolerance.relative >= 0.0 and budget >= 0)
  claim if fails { identical(self, old self) and caller.call never called }

  // **Later runs.** Only the runs change an integral, and each claims this. So in every run the
  // range and the singular points are the ones that it began with.
  claim identical(@mesh.singular, old @mesh.singular)
    and identical(@mesh.cover.range, old @mesh.cover.range)
  claim identical(@latest_height, old @latest_height)

  // **Singular points.**
  claim before caller.call(x, _) {
    old @mesh.cover.range.low < x < old @mesh.cover.range.high and not (old @mesh.singular).has(x)
  }

  // **Budget.**
  claim if succeeds {
    result.calls == caller.call.calls.size and result.calls <= budget
  }

  claim if succeeds and result.outcome == :out_of_calls { budget - result.calls < calls_per_step }

  // **Outcome.** Running out of calls is never reported as being stuck.
  claim if succeeds and result.outcome == :stuck { @mesh.next_step(tolerance) is none }
  claim if succeeds { @outcome == result.outcome and result.outcome != :negative }
  claim if succeeds and result.outcome == :stuck { @is_beyond_help(tolerance) }

  // Only an earlier answer that may yet hold is worth more calls than that.
  claim if succeeds and result.outcome == :out_of_calls and @is_beyond_help(tolerance) {
    @mesh.promises.any(earlier => meets(tolerance, earlier.area, earlier.error))
  }

  claim if succeeds {
    (result.outcome is :converged | :only_zeros)
      == (result.area.is_finite()
        and result.error.is_finite()
        and (result.error <= tolerance.absolute
          or result.error <= tolerance.relative * result.area.abs()))
  }

  // **Seeing nothing.** The outcome tells zeros alone from an answer, over all of the runs.
  claim @remembers(old self)
  claim if succeeds and result.outcome is :converged | :only_zeros {
    (result.outcome == :only_zeros) == (@seen == :only_zeros)
  }

  var calls = @begin_run(tolerance, budget)
  @portion.set_aside(@mesh)
  loop {
    // Every call is counted, and a step is only taken if all of its calls fit.
    invariant calls.count == caller.call.calls.size and calls.count <= budget
    invariant calls.follows((old self).no_calls())
    invariant Caller.function.calls.size <= caller.call.calls.size  // For proved.stet.
    decreases (budget - calls.count, idle_steps(@mesh.records))

    (area, error) = @mesh.estimate()
    if tolerance.accepts(area, error) {
      @mesh.promise(tolerance)
      return @end_run(success(calls), area, error, calls)
    }

    step = match @mesh.review_promises(tolerance) {
      :holds(at) => return @recall(at, calls)
      :waits(_, index) => @mesh.step_for(index)
      :none_holds => @mesh.next_step(tolerance) else return @end_run(:stuck, area, error, calls)
    }

    if @mesh.cost(step) > budget - calls.count {
      return @end_run(:out_of_calls, area, error, calls)
    }

    @mesh.take_step(step, edit calls, f)
  }
}

fn Integral.begin_run(self, tolerance: Tolerance, budget: Int) -> Calls fails Problem {
  if not (tolerance.absolute >= 0.0 and tolerance.relative >= 0.0) { fail :bad_tolerance }
  if budget < 0 { fail :bad_budget }

  @no_calls()
}

fn Integral.no_calls(self) -> Calls { Calls { seen: @seen, has_negative: @has_negative } }

// It knows what this run's calls have returned, and what earlier ones had.
spec fn Integral.remembers(self, earlier: Integral) -> Bool {
  @seen.follows(earlier.seen)
    and @has_negative == (earlier.has_negative or caller.has_returned_negative())
}

// Returns the outcome of a run whose area meets its tolerance.
fn success(calls: Calls) -> Outcome {
  if calls.seen == :only_zeros { :only_zeros } else { :converged }
}

fn Integral.end_run(edit self, outcome: Outcome, area: F64, error: F64, calls: Calls) -> Answer {
  @remember(outcome, calls)
  Answer { outcome, area, error, calls: calls.count }
}

// Ends a run with an answer that an earlier one gave.
fn Integral.recall(edit self, at: Size, calls: Calls) -> Answer {
  answer = @end_run(success(calls), @mesh.promises[at].area, @mesh.promises[at].error, calls)
  @recalled = at
  answer
}

fn Integral.remember(edit self, outcome: Outcome, calls: Calls) {
  (@outcome, @seen, @has_negative) = (outcome, calls.seen, calls.has_negative)
  @recalled = none
}

// Every piece is measured, and either none can be improved, or those that can't are most of the
// error and break the tolerance by themselves, even if the others add all of theirs to the area.
spec fn Integral.is_beyond_help(self, tolerance: Tolerance) -> Bool {
  total = @mesh.tally.total()
  grown_area = (total.area.abs() + total.open_error) * (1.0 + negligible_share)
  is_out_of_reach = if total.closed_error.is_finite() {
    total.open_error <= total.closed_error and not meets(tolerance, grown_area, total.closed_error)
  } else {
    meets(tolerance, total.area, total.open_error)
  }

  @mesh.records.all(known => known.is_measured()) and (total.worst is none or is_out_of_reach)
}

spec fn meets(tolerance: Tolerance, area: F64, error: F64) -> Bool {
  area.is_finite()
    and error.is_finite()
    and (error <= tolerance.absolute or error <= tolerance.relative * area.abs())
}

// Finds the area from `low` to `high`, which may be infinite or outside the range. It calls `f` up
// to `budget` more times, until that area's own error meets the tolerance. Ask again to go on.
export fn Integral.part(
  edit self,
  low: F64,
  high: F64,
  tolerance: Tolerance,
  budget: Int,
  f: fn(F64) -> F64,
) -> Answer fails Problem {
  claim succeeds
    == (low <= high and tolerance.absolute >= 0.0 and tolerance.relative >= 0.0 and budget >= 0)
  claim if fails { identical(self, old self) and caller.call never called }
  claim identical(@mesh.singular, old @mesh.singular)
    and identical(@mesh.cover.range, old @mesh.cover.range)
  claim @remembers(old self)
  claim identical(@latest_height, old @latest_height)

  // **Singular points.**
  claim before caller.call(x, _) {
    old @mesh.cover.range.low < x < old @mesh.cover.range.high and not (old @mesh.singular).has(x)
  }

  // **Budget.**
  claim if succeeds {
    result.calls == caller.call.calls.size and result.calls <= budget
  }

  claim if succeeds and result.outcome == :out_of_calls { budget - result.calls < calls_per_step }

  // **Outcome.**
  claim if succeeds { @outcome == result.outcome }
  claim if succeeds { result.outcome != :negative }
  claim if succeeds {
    (result.outcome is :converged | :only_zeros) == meets(tolerance, result.area, result.error)
  }

  claim if succeeds and result.outcome is :converged | :only_zeros {
    (result.outcome == :only_zeros) == (@seen == :only_zeros)
  }

  if low.is_nan() or high.is_nan() { fail :bad_point }
  if low > high { fail :bad_range }
  var calls = @begin_run(tolerance, budget)

  @mesh.open_ledger()
  @portion.turn_to(Span { low, high }, @mesh)
  loop {
    invariant calls.count == caller.call.calls.size and calls.count <= budget
    invariant calls.follows((old self).no_calls())

    (total, next) = @portion.plan(@mesh, tolerance)
    (area, error) =
      (total.area, if total.area.is_finite() { total.error() } else { F64.infinity() })
    if tolerance.accepts(area, error) { return @end_run(success(calls), area, error, calls) }

    move = next else return @end_run(:stuck, area, error, calls)
    if @portion.cost(move, @mesh) > budget - calls.count {
      return @end_run(:out_of_calls, area, error, calls)
    }

    // So by the claim on `make_move`, each step makes a call or leaves fewer that can be taken
    // without one.
    prove @portion.is_due(move, @mesh)
    @portion.make_move(move, edit @mesh, edit calls, f)
  }
}

// Finds the point that has `share` of the whole area on one side of it. It calls `f` up to `budget`
// more times, until each bound is within the tolerance of the point. Ask again to go on.
export fn Integral.quantile(
  edit self,
  share: F64,
  side: Side,
  tolerance: Tolerance,
  budget: Int,
  f: fn(F64) -> F64,
) -> Quantile fails Problem {
  claim succeeds
    == (0.0 < share < 1.0
      and tolerance.absolute >= 0.0
      and tolerance.relative >= 0.0
      and budget >= 0)
  claim if fails { identical(self, old self) and caller.call never called }
  claim identical(@mesh.singular, old @mesh.singular)
    and identical(@mesh.cover.range, old @mesh.cover.range)
  claim @remembers(old self)
  claim identical(@latest_height, old @latest_height)

  // **Singular points.**
  claim before caller.call(x, _) {
    old @mesh.cover.range.low < x < old @mesh.cover.range.high and not (old @mesh.singular).has(x)
  }

  // **Budget.**
  claim if succeeds {
    result.calls == caller.call.calls.size and result.calls <= budget
  }

  claim if succeeds { result.calls >= 0 }  // A proof that a run ends doesn't count calls.
  claim if succeeds and result.outcome == :out_of_calls { budget - result.calls < calls_per_step }

  // **Outcome.**
  claim if succeeds { @outcome == result.outcome }
  claim if succeeds and result.outcome == :converged {
    meets(tolerance, result.point, result.point - result.low)
      and meets(tolerance, result.point, result.high - result.point)
  }

  claim if succeeds { (result.outcome == :negative) == @has_negative }
  claim if old @has_negative { caller.call never called }
  claim if succeeds and result.outcome is :converged | :only_zeros {
    (result.outcome == :only_zeros) == (@seen == :only_zeros) and @mesh.estimate().1.is_finite()
  }

  // **Bounds.**
  claim if succeeds {
    @mesh.cover.range.low <= result.low <= result.point <= result.high <= @mesh.cover.range.high
  }

  claim if succeeds
      and (result.outcome is :negative | :only_zeros or not @mesh.estimate().1.is_finite()) {
    result.low == @mesh.cover.range.low and result.high == @mesh.cover.range.high
  }

  if not 0.0 < share < 1.0 { fail :bad_share }
  var calls = @begin_run(tolerance, budget)

  weights = Weights.of(share, side)
  @portion.set_aside(@mesh)
  @mesh.open_ledger()
  loop {
    invariant calls.count == caller.call.calls.size and calls.count <= budget
    invariant calls.follows((old self).no_calls())
    invariant Caller.function.calls.size <= caller.call.calls.size  // For proved.stet.
    decreases (budget - calls.count, idle_steps(@mesh.records))

    (bracket, next) = quantile.plan(@mesh, weights, tolerance, calls)
    step = match next {
      :stop(outcome) => return @end_quantile(outcome, bracket, calls)
      :go_on(step) => step
    }

    if @mesh.cost(step) > budget - calls.count {
      return @end_quantile(:out_of_calls, bracket, calls)
    }

    @mesh.take_step(step, edit calls, f)
  }
}

fn Integral.end_quantile(edit self, outcome: Outcome, bracket: Bracket, calls: Calls) -> Quantile {
  @remember(outcome, calls)
  Quantile {
    outcome,
    point: bracket.point,
    low: bracket.low,
    high: bracket.high,
    calls: calls.count,
  }
}

// Finds a quantile as `quantile` does, and gives the function's value at its point. That ordinarily
// takes one more call, which has to fit in the budget. Ask again to go on.
export fn Integral.quantile_with_height(
  edit self,
  share: F64,
  side: Side,
  tolerance: Tolerance,
  budget: Int,
  f: fn(F64) -> F64,
) -> QuantileWithHeight fails Problem {
  claim succeeds
    == (0.0 < share < 1.0
      and tolerance.absolute >= 0.0
      and tolerance.relative >= 0.0
      and budget >= 0)
  claim if fails { identical(self, old self) and caller.call never called }
  claim identical(@mesh.singular, old @mesh.singular)
    and identical(@mesh.cover.range, old @mesh.cover.range)
  claim @remembers(old self)

  // **Singular points.**
  claim before caller.call(x, _) {
    old @mesh.cover.range.low < x < old @mesh.cover.range.high and not (old @mesh.singular).has(x)
  }

  // **Budget.**
  claim if succeeds {
    result.quantile.calls == caller.call.calls.size and result.quantile.calls <= budget
  }

  claim if succeeds and result.quantile.outcome == :out_of_calls {
    budget - result.quantile.calls < calls_per_step
  }

  // **Outcome and bounds,** as for the plain quantile.
  claim if succeeds {
    @outcome == result.quantile.outcome and @bears_out(result.quantile, tolerance)
  }

  claim if old @has_negative { caller.call never called }

  // **The height is the function's own value.** Only this run keeps one for later.
  claim @has_true_height(old self)
  claim if succeeds {
    if result.quantile.outcome is :converged | :stuck
        and @mesh.estimate().1.is_finite()
        and @mesh.allows(result.quantile.point) {
      identical(@latest_height, some(Sample { x: result.quantile.point, value: result.height }))
        and identical(result.density, result.height / @mesh.estimate().0)
    } else {
      result.height.is_nan() and result.density.is_nan()
    }
  }

  var spent = 0
  loop {
    invariant spent == caller.call.calls.size
    invariant 0 <= spent <= max(budget, 0)
    invariant spent > 0 or identical(self, old self)
    invariant spent == 0
      or (0.0 < share < 1.0
        and tolerance.absolute >= 0.0
        and tolerance.relative >= 0.0
        and not old @has_negative)
    invariant @remembers(old self)
    decreases max(budget - spent, 0)

    latest = @quantile(share, side, tolerance, budget - spent, f)
    spent += latest.calls
    found = Quantile { ..latest, calls: spent }
    if not @has_height(found) { return without_height(found) }

    // The bits tell 0 from -0, as a function may.
    if @latest_height is some(known) and known.x.bits() == found.point.bits() {
      density = known.value / @mesh.estimate().0
      return QuantileWithHeight { quantile: found, height: known.value, density }
    }

    if spent >= budget {
      @outcome = :out_of_calls
      return without_height(Quantile { ..found, outcome: :out_of_calls })
    }

    // The value may show that the quantile is wrong, so that's asked for again. It seldom does, and
    // then the same point is found with no call.
    @take_height(found.point, f)
    spent += 1
  }
}

// The quantile's outcome and bounds are what they should be, given what the integral knows.
spec fn Integral.bears_out(self, found: Quantile, tolerance: Tolerance) -> Bool {
  (range, has_whole) = (@mesh.cover.range, @mesh.estimate().1.is_finite())
  range.low <= found.low <= found.point <= found.high <= range.high
    and (found.outcome == :negative) == @has_negative
    and (if found.outcome == :converged {
      meets(tolerance, found.point, found.point - found.low)
        and meets(tolerance, found.point, found.high - found.point)
    })
    and (if found.outcome is :converged | :only_zeros {
      (found.outcome == :only_zeros) == (@seen == :only_zeros) and has_whole
    })
    and (if found.outcome is :negative | :only_zeros or not has_whole {
      found.low == range.low and found.high == range.high
    })
}

// The height that it keeps is the one that it had, or one that a call has since returned there.
spec fn Integral.has_true_height(self, earlier: Integral) -> Bool {
  identical(@latest_height, earlier.latest_height)
    or any caller.call(x, _) returned value { identical(@latest_height, some(Sample { x, value })) }
}

fn Integral.has_height(self, found: Quantile) -> Bool {
  found.outcome is :converged | :stuck
    and @mesh.estimate().1.is_finite()
    and @mesh.cover.range.surrounds(found.point)
    and not @mesh.singular.has(found.point)
}

fn without_height(found: Quantile) -> QuantileWithHeight {
  QuantileWithHeight { quantile: found, height: F64.nan(), density: F64.nan() }
}

fn Integral.take_height(edit self, x: F64, f: fn(F64) -> F64) {
  claim identical(@mesh.singular, old @mesh.singular) and identical(@mesh.cover, old @mesh.cover)
  claim before caller.call(at, _) { identical(at, x) }
  claim caller.call.calls.size == 1 and @remembers(old self)
  claim any caller.call(at, _) returned value {
    identical(@latest_height, some(Sample { x: at, value }))
  }

  var calls = @no_calls()
  sample = calls.sample(x, f)
  @remember(@outcome, calls)
  @mesh.answer_for(sample)
  @latest_height = sample
}

pub type Row = totals.Row

// Returns a row for each piece, from left to right. The last row's running totals are the answer's
// area and error, to within rounding.
export fn Integral.running_totals(self) -> List<Row> {
  claim terminates
  claim tiles(result, @mesh.cover.range)

  @report((cover, records) => totals.rows_of(cover, records))
}

pub type Reason = places.Reason
pub type Place = places.Place

// Returns the places that have resisted refinement so far, from left to right. Neighboring pieces
// that resist for the same reason are one place. There can be some even if the latest run
// converged, but then none is listed for rounding alone.
export fn Integral.resistant_places(self) -> List<Place> {
  claim terminates

  @report((cover, records) => places.list(cover, records, @outcome, @portion, @mesh))
}

// Builds a report from the pieces that the latest run's answer was made from.
fn Integral.report<T: Owned>(self, build: fn(Cover, [Record]) -> List<T>) -> List<T> {
  at = @recalled else return build(@mesh.cover, @mesh.records)
  (cover, records) = @mesh.promises[at].pieces(@mesh.cover, @mesh.records)
  build(cover, records)
}
