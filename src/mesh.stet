// The pieces of a range and what's known of each, and the steps that refine them.

import ./caller { Calls }
import ./cover { Cover }
import ./doubts
import ./evidence { Evidence, Sample, has_one_at }
import ./ledger { Ledger }
import ./measure
import ./measurement { Doubt, Measurement }
import ./promise { Promise, Standing }
import ./record { Record }
import ./sampling
import ./span { Span }
import ./tally { Sums, Tally }
import ./tolerance { Tolerance, is_hopeless }

// A split measures two pieces.
pub const calls_per_step = 2 * measure.calls_per_piece

pub type Mesh {
  pub readonly cover: Cover,
  pub readonly singular: List<F64>,
  // By the piece's index.
  pub readonly records: List<Record>,
  // The first piece that hasn't been measured, or the number of pieces. Later ones may have been.
  pub readonly waiting: Size = 0,
  // The pieces that have been measured.
  pub readonly tally: Tally = Tally.new(),
  // All of the pieces, by position. It's empty until it's needed, which the whole's runs never do.
  pub readonly ledger: Ledger = Ledger.new(),
  // The earlier answers for the whole that may have to be given again.
  pub readonly promises: List<Promise> = [],
}
  // The function is only called strictly inside a piece, so this keeps it from singular points.
  claim every point in @singular { @cover.avoids(point) }
  claim @waiting <= @records.size == @cover.pieces.size
  claim every index in 0..@waiting { @records[index].is_measured() }
  claim @waiting == @records.size or not @records[@waiting].is_measured()

pub fn Mesh.new(range: Span, singular: [F64], corners: [F64]) -> Mesh {
  require range.low <= range.high

  claim identical(result.cover.range, range) and identical(result.singular, singular)

  cover = Cover.new(range, singular + corners)
  Mesh {
    records: List.filled(cover.pieces.size, Record.unmeasured(Evidence.new())),
    cover,
    singular,
  }
}

// The function may be called at x.
pub spec fn Mesh.allows(self, x: F64) -> Bool {
  @cover.range.low < x < @cover.range.high and not @singular.has(x)
}

// A limit on how many steps can be taken before the next call.
pub spec fn idle_steps(records: [Record]) -> Int {
  claim result >= 0

  records.sum(known => known.idle_steps())
}

// Returns the area and its error.
pub fn Mesh.estimate(self) -> (F64, F64) {
  total = @tally.total()
  is_known = @waiting == @records.size and total.area.is_finite()
  (total.area, if is_known { total.error() } else { F64.infinity() })
}

// Keeps the estimate, which meets this tolerance, so that later steps can't take it away.
pub fn Mesh.promise(edit self, met: Tolerance) {
  claim identical(self, Mesh { ..old self, promises: @promises })

  (area, error) = @estimate()
  promise.make(edit @promises, area, error, @records.size, met)
}

pub fn Mesh.review_promises(edit self, tolerance: Tolerance) -> Standing {
  claim identical(self, Mesh { ..old self, promises: @promises })
  claim result.is_apt(@promises, tolerance)

  promise.review(edit @promises, tolerance, @cover, @records)
}

fn Mesh.warn_promises(edit self, index: Size, is_split: Bool) {
  claim identical(self, Mesh { ..old self, promises: @promises })

  for edit each in @promises {
    each.note(index, @cover.pieces[index].span, @records[index], is_split)
  }
}

pub type Step = measure(Size) | look_into(Size, Doubt) | split(Size)

pub fn Step.index(self) -> Size {
  match self {
    :measure(index) | :look_into(index, _) | :split(index) => index
  }
}

pub fn Mesh.cost(self, step: Step) -> Int {
  claim result <= calls_per_step

  match step {
    :measure(index) =>
      measure.first_evidence_cost(@cover.pieces[index].span) + measure.calls_per_piece
    :look_into(_, doubt) => doubt.cost()
    :split(_) => calls_per_step
  }
}

pub spec fn Step.is_due(self, records: [Record]) -> Bool {
  match self {
    :measure(index) => index < records.size and not records[index].is_measured()
    :look_into(index, doubt) =>
      index < records.size and identical(records[index].found.doubt, some(doubt))
    :split(_) => true
  }
}

// Returns none if no step would help. The budget has no say in this, so an integral takes the same
// steps however they're shared among runs.
pub fn Mesh.next_step(self, tolerance: Tolerance) -> Step? {
  claim if result is some(step) { step.is_due(@records) }

  if @waiting < @records.size { return :measure(@waiting) }

  total = @tally.total()
  worst = try total.worst
  if is_hopeless(total, tolerance) { return none }

  @step_for(worst.index)
}

// Returns the step that would improve a piece, given that one would.
pub fn Mesh.step_for(self, index: Size) -> Step {
  claim result.is_due(@records)

  if not @records[index].is_measured() { return :measure(index) }
  if @records[index].found.doubt is some(doubt) { :look_into(index, doubt) } else { :split(index) }
}

pub fn Mesh.take_step(edit self, step: Step, edit calls: Calls, f: fn(F64) -> F64) {
  claim identical(@singular, old @singular) and identical(@cover.range, old @cover.range)
  claim caller.call.calls.size <= (old self).cost(step) and calls.follows(old calls)
  claim before caller.call(x, _) { (old self).allows(x) }

  // A step makes a call, measures one more piece, or leaves less to look into.
  claim calls.count >= old calls.count
  claim if calls.count == old calls.count and step.is_due(old @records) {
    idle_steps(@records) < idle_steps(old @records)
  }

  @warn_promises(step.index(), step is :split(_))
  match step {
    :measure(index) => @measure_first(index, edit calls, f)
    :look_into(index, doubt) => @look_into(index, doubt, edit calls, f)
    :split(index) => @split(index, edit calls, f)
  }
}

fn Mesh.measure_first(edit self, index: Size, edit calls: Calls, f: fn(F64) -> F64) {
  require index < @records.size

  claim identical(@singular, old @singular) and identical(@cover, old @cover)
  claim caller.call.calls.size <= (old self).cost(:measure(index)) and calls.follows(old calls)
  claim before caller.call(x, _) { old @cover.pieces[index].span.surrounds(x) }
  claim calls.count >= old calls.count
  claim if calls.count == old calls.count and not old @records[index].is_measured() {
    idle_steps(@records) < idle_steps(old @records)
  }

  var evidence = @take_evidence(index)
  measure.first_evidence(@cover.pieces[index].span, edit evidence, edit calls, f)
  @put_evidence(index, evidence)
  @measure_piece(index, edit calls, f)
}

// Measures the first piece with no call, if it's been handed all of the values that that takes.
pub fn Mesh.assess_first(edit self) {
  require @records.size > 0

  span = @cover.pieces[0].span
  if not sampling.is_sampled(span, @records[0].evidence) { return }

  evidence = @take_evidence(0)
  @settle(0, measure.assess(span, evidence), evidence)
}

fn Mesh.split(edit self, index: Size, edit calls: Calls, f: fn(F64) -> F64) {
  require index < @records.size

  claim identical(@singular, old @singular) and identical(@cover.range, old @cover.range)
  claim caller.call.calls.size <= calls_per_step and calls.follows(old calls)
  claim before caller.call(x, _) { old @cover.pieces[index].span.surrounds(x) }
  claim calls.count > old calls.count

  // **No sample is dropped.** Each half is measured against all of those inside it, and keeps them.
  claim before measure.measure(span, evidence, _, _) {
    evidence.keeps(old @records[index].evidence, span)
  }

  claim @inherits(index, old @records[index].evidence)
  claim @inherits(old @records.size, old @records[index].evidence)

  @halve(index)
  @measure_piece(index, edit calls, f)
  @measure_piece(@records.size - 1, edit calls, f)
}

// Cuts a piece in two, and shares out its samples. The halves have yet to be measured.
fn Mesh.halve(edit self, index: Size) {
  require index < @records.size

  spec whole = old @cover.pieces[index].span

  claim identical(@singular, old @singular) and identical(@cover.range, old @cover.range)
  claim @records.size == old @records.size + 1
  claim @cover.pieces[index].span.interior() is not none
  claim whole.low == @cover.pieces[index].span.low and @cover.pieces[index].span.high < whole.high
  claim whole.low < @cover.pieces[old @records.size].span.low
    and @cover.pieces[old @records.size].span.high == whole.high
  claim @inherits(index, old @records[index].evidence)
  claim @inherits(old @records.size, old @records[index].evidence)

  span = @cover.pieces[index].span
  middle = span.middle() else panic("an open piece can be split")
  @cover.split(index, middle)

  edit known = @records[index]
  evidence = replace(edit known.evidence, Evidence.new())
  known.evidence = evidence.within(Span { ..span, high: middle })
  known.depth += 1

  right = Record.unmeasured(evidence.within(Span { ..span, low: middle }))
  @records.push(Record { ..right, depth: known.depth })
}

spec fn Mesh.inherits(self, index: Int, earlier: Evidence) -> Bool {
  @records.get(index) is some(known)
    and @cover.pieces.get(index) is some(piece)
    and known.evidence.keeps(earlier, piece.span)
}

fn Mesh.measure_piece(edit self, index: Size, edit calls: Calls, f: fn(F64) -> F64) {
  require index < @records.size

  claim identical(@singular, old @singular) and identical(@cover, old @cover)
  claim caller.call.calls.size <= measure.calls_per_piece and calls.follows(old calls)
  claim before caller.call(x, _) { old @cover.pieces[index].span.surrounds(x) }
  claim calls.count >= old calls.count
  claim @cover.pieces[index].span.interior() is none or calls.count > old calls.count
  claim if calls.count == old calls.count and not old @records[index].is_measured() {
    idle_steps(@records) < idle_steps(old @records)
  }

  claim every other in 0..@records.size {
    other == index or identical(@records[other], old @records[other])
  }

  claim every sample in old @records[index].evidence.samples {
    has_one_at(@records[index].evidence.samples, sample.x)
  }

  var evidence = @take_evidence(index)
  found = measure.measure(@cover.pieces[index].span, edit evidence, edit calls, f)
  @settle(index, found, evidence)
}

// A piece's evidence is taken out while the function is called, so the mesh's claims are never in
// doubt there. That keeps the proofs in proved.stet, which follow every call, within reach.
fn Mesh.take_evidence(edit self, index: Size) -> Evidence {
  require index < @records.size

  claim identical(result, old @records[index].evidence)
  claim @only_changes(index, old self)
    and identical(@records[index].found, old @records[index].found)

  replace(edit @records[index].evidence, Evidence.new())
}

fn Mesh.put_evidence(edit self, index: Size, take evidence: Evidence) {
  require index < @records.size

  claim identical(@records[index].evidence, evidence)
  claim @only_changes(index, old self)
    and identical(@records[index].found, old @records[index].found)

  @records[index].evidence = evidence
}

fn Mesh.settle(edit self, index: Size, found: Measurement, take evidence: Evidence) {
  require index < @records.size and found.finding != :not_measured

  claim identical(@records[index].evidence, evidence) and identical(@records[index].found, found)
  claim @only_changes(index, old self)

  @records[index] = Record { found, depth: @records[index].depth, evidence }
  @waiting = first_unmeasured(@records, @waiting)
  @post(index)
}

spec fn Mesh.only_changes(self, index: Int, earlier: Mesh) -> Bool {
  identical(@singular, earlier.singular)
    and identical(@cover, earlier.cover)
    and @records.size == earlier.records.size
    and every other in 0..@records.size {
      other == index or identical(@records[other], earlier.records[other])
    }
}

// Returns the first piece from `start` on that hasn't been measured, or the number of pieces.
fn first_unmeasured(records: [Record], start: Size) -> Size {
  require start <= records.size

  claim start <= result <= records.size
  claim every index in start..result { records[index].is_measured() }
  claim result == records.size or not records[result].is_measured()

  var index = start
  while index < records.size and records[index].is_measured() { index += 1 }

  index
}

fn Mesh.look_into(edit self, index: Size, doubt: Doubt, edit calls: Calls, f: fn(F64) -> F64) {
  require index < @records.size

  claim identical(@singular, old @singular) and identical(@cover, old @cover)
  claim caller.call.calls.size <= doubt.cost() and calls.follows(old calls)
  claim before caller.call(x, _) { old @cover.pieces[index].span.surrounds(x) }
  claim calls.count >= old calls.count
  claim if identical(old @records[index].found.doubt, some(doubt)) {
    calls.count > old calls.count or idle_steps(@records) < idle_steps(old @records)
  }

  var evidence = @take_evidence(index)
  found = doubts.look_into(@cover.pieces[index].span, doubt, edit evidence, edit calls, f)
  @settle(index, found, evidence)
}

// Has a piece answer for those of another mesh's samples that are inside it.
pub fn Mesh.absorb(edit self, index: Size, found: Evidence) {
  require index < @records.size

  claim identical(@singular, old @singular) and identical(@cover, old @cover)

  @warn_promises(index, false)
  edit known = @records[index]
  (span, earlier) = (@cover.pieces[index].span, known.evidence.samples.size)
  measure.absorb(span, found.within(span), edit known.evidence)
  if not known.is_measured() or known.evidence.samples.size == earlier { return }

  known.found = measure.assess(span, known.evidence)
  @post(index)
}

// Has the piece that a sample is inside answer for it, unless it has one there already. A sample on
// a border is inside none. The ledger has to be open.
pub fn Mesh.answer_for(edit self, sample: Sample) {
  claim identical(@singular, old @singular) and identical(@cover, old @cover)

  index = @ledger.find((_, border, _) => border < sample.x).index
  span = @cover.pieces[index].span
  @warn_promises(index, false)
  edit evidence = @records[index].evidence
  if not span.surrounds(sample.x) or evidence.value_at(sample.x) is not none { return }

  // Assessing a piece goes through all of its samples, so many heights would cost their square.
  if measure.is_expected(span, sample, evidence) {
    evidence.insert(sample)
    return
  }

  var found = Evidence.new()
  found.insert(sample)
  @absorb(index, found)
}

// Enters a piece's latest measurement in the tally, and in the ledger if that's in use.
fn Mesh.post(edit self, index: Size) {
  require index < @records.size

  claim identical(self, Mesh { ..old self, tally: @tally, ledger: @ledger })

  known = @records[index]
  is_open = known.is_open(@cover.pieces[index].span)
  @tally.put(index, known.found.area, known.found.error, is_open)
  if not @ledger.is_empty() { @enter(index) }
}

// Fills the ledger, which is kept up from then on.
pub fn Mesh.open_ledger(edit self) {
  claim identical(@singular, old @singular) and identical(@cover, old @cover)

  if not @ledger.is_empty() { return }

  for index in 0..@records.size { @enter(index) }
}

fn Mesh.enter(edit self, index: Size) {
  (known, span) = (@records[index], @cover.pieces[index].span)

  // A part or a quantile may ask far more of a piece than the whole does, and mustn't spoil it.
  is_open = known.is_open(span) and not known.may_overflow(span)
  @ledger.put(index, span, Sums.of(index, known.found.area, known.found.error, is_open))
}
