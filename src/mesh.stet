// The pieces of a range and what's known of each, and the steps that refine them.

import ./cover { Cover }
import ./evidence { Evidence }
import ./ledger { Ledger }
import ./measure { Calls, Doubt }
import ./record { Record }
import ./span { Span }
import ./tally { Sums, Tally }
import ./tolerance { Tolerance, is_hopeless }

// A split measures two pieces.
pub const calls_per_step = 2 * measure.calls_per_piece

pub type Mesh {
  pub readonly cover: Cover,
  pub readonly singular: List<F64>,
  // By the piece's index.
  pub readonly records: List<Record>,
  // The first piece that hasn't been measured, or the number of pieces. Later ones may have been.
  pub readonly waiting: Size = 0,
  // The pieces that have been measured.
  pub readonly tally: Tally = Tally.new(),
  // All of the pieces, by position. It's empty until it's needed, which the whole's runs never do.
  pub readonly ledger: Ledger = Ledger.new(),
}
  // The function is only called strictly inside a piece, so this keeps it from singular points.
  claim every point in @singular { @cover.avoids(point) }
  claim @waiting <= @records.size == @cover.pieces.size
  claim every index in 0..@waiting { @records[index].is_measured() }
  claim @waiting == @records.size or not @records[@waiting].is_measured()

pub fn Mesh.new(range: Span, singular: [F64], corners: [F64]) -> Mesh {
  require range.low <= range.high

  claim identical(result.cover.range, range) and identical(result.singular, singular)

  cover = Cover.new(range, singular + corners)
  Mesh {
    records: List.filled(cover.pieces.size, Record.unmeasured(Evidence.new())),
    cover,
    singular,
  }
}

// Begins a mesh of one piece, with the samples that are known to be inside it.
pub fn Mesh.inside(range: Span, known: Evidence) -> Mesh {
  require range.low < range.high

  Mesh {
    cover: Cover.new(range, []),
    singular: [],
    records: [Record.unmeasured(known.within(range))],
  }
}

// A limit on how many steps can be taken before the next call.
pub spec fn idle_steps(records: [Record]) -> Int {
  claim result >= 0

  records.sum(
    known => measure.idle_steps(known.found.doubt, known.evidence)
      + if known.is_measured() { 0 } else { 1 }
  )
}

// Returns the area and its error.
pub fn Mesh.estimate(self) -> (F64, F64) {
  total = @tally.total()
  is_known = @waiting == @records.size and total.area.is_finite()
  (total.area, if is_known { total.error() } else { F64.infinity() })
}

pub type Step = measure(Size) | look_into(Size, Doubt) | split(Size)

pub fn Step.index(self) -> Size {
  match self {
    :measure(index) | :look_into(index, _) | :split(index) => index
  }
}

pub fn Mesh.cost(self, step: Step) -> Int {
  claim result <= calls_per_step

  match step {
    :measure(index) =>
      measure.first_evidence_cost(@cover.pieces[index].span) + measure.calls_per_piece
    :look_into(_, doubt) => doubt.cost()
    :split(_) => calls_per_step
  }
}

pub spec fn Step.is_due(self, records: [Record]) -> Bool {
  match self {
    :measure(index) => index < records.size and not records[index].is_measured()
    :look_into(index, doubt) =>
      index < records.size and identical(records[index].found.doubt, some(doubt))
    :split(_) => true
  }
}

// Returns none if no step would help. The budget has no say in this, so an integral takes the same
// steps however they're shared among runs.
pub fn Mesh.next_step(self, tolerance: Tolerance) -> Step? {
  claim if result is some(step) { step.is_due(@records) }

  if @waiting < @records.size { return :measure(@waiting) }

  total = @tally.total()
  worst = try total.worst
  if is_hopeless(total, tolerance) { return none }

  @step_for(worst.index)
}

// Returns the step that would improve a piece, given that one would.
pub fn Mesh.step_for(self, index: Size) -> Step {
  claim result.is_due(@records)

  if not @records[index].is_measured() { return :measure(index) }
  if @records[index].found.doubt is some(doubt) { :look_into(index, doubt) } else { :split(index) }
}

pub fn Mesh.take_step(edit self, step: Step, edit calls: Calls, f: fn(F64) -> F64) {
  claim identical(@singular, old @singular) and identical(@cover.range, old @cover.range)
  claim measure.call.calls.size <= (old self).cost(step) and calls.follows(old calls)
  claim before measure.call(x, _) {
    old @cover.range.low < x < old @cover.range.high and not (old @singular).has(x)
  }

  // A step makes a call, measures one more piece, or leaves less to look into.
  claim calls.count >= old calls.count
  claim if calls.count == old calls.count and step.is_due(old @records) {
    idle_steps(@records) < idle_steps(old @records)
  }

  match step {
    :measure(index) => {
      var evidence = copy @records[index].evidence
      measure.first_evidence(@cover.pieces[index].span, edit evidence, edit calls, f)
      @measure_piece(index, 0, evidence, edit calls, f)
    }
    :look_into(index, doubt) => @look_into(index, doubt, edit calls, f)
    :split(index) => @split(index, edit calls, f)
  }
}

fn Mesh.split(edit self, index: Size, edit calls: Calls, f: fn(F64) -> F64) {
  require index < @records.size

  claim calls.count > old calls.count

  // **No sample is dropped.** Each half has all of those that are inside it.
  claim @inherits(index, old @records[index].evidence)
  claim @inherits(old @records.size, old @records[index].evidence)

  middle = @cover.pieces[index].span.middle() else panic("an open piece can be split")
  depth = @records[index].depth + 1
  evidence = replace(edit @records[index].evidence, Evidence.new())
  @cover.split(index, middle)
  @records.push(Record.unmeasured(Evidence.new()))
  @measure_piece(index, depth, evidence, edit calls, f)
  @measure_piece(@records.size - 1, depth, evidence, edit calls, f)
}

spec fn Mesh.inherits(self, index: Int, earlier: Evidence) -> Bool {
  @records.get(index) is some(known)
    and @cover.pieces.get(index) is some(piece)
    and known.evidence.keeps(earlier, piece.span)
}

// `earlier` is what's known already, such as the evidence of the piece that this one was split
// from.
fn Mesh.measure_piece(
  edit self,
  index: Size,
  depth: Int,
  earlier: Evidence,
  edit calls: Calls,
  f: fn(F64) -> F64,
) {
  require index < @records.size

  claim calls.count >= old calls.count
  claim @inherits(index, earlier)

  // It's measured against all of its samples.
  claim before measure.measure(span, evidence, _, _) { evidence.keeps(earlier, span) }

  span = @cover.pieces[index].span
  var evidence = earlier.within(span)
  found = measure.measure(span, edit evidence, edit calls, f)
  @records[index] = Record { found, depth, evidence }
  while @records.get(@waiting) is some(next) and next.is_measured() { @waiting += 1 }
  @post(index)
}

fn Mesh.look_into(edit self, index: Size, doubt: Doubt, edit calls: Calls, f: fn(F64) -> F64) {
  require index < @records.size

  claim calls.count >= old calls.count
  claim if identical(old @records[index].found.doubt, some(doubt)) {
    calls.count > old calls.count or idle_steps(@records) < idle_steps(old @records)
  }

  edit known = @records[index]
  known.found =
    measure.look_into(@cover.pieces[index].span, doubt, edit known.evidence, edit calls, f)
  @post(index)
}

// Has a piece answer for values that another mesh found inside it.
pub fn Mesh.absorb(edit self, index: Size, found: Evidence) {
  require index < @records.size

  edit known = @records[index]
  (span, earlier) = (@cover.pieces[index].span, known.evidence.samples.size)
  measure.absorb(span, found, edit known.evidence)
  if not known.is_measured() or known.evidence.samples.size == earlier { return }

  known.found = measure.reassess(span, known.evidence)
  @post(index)
}

// Enters a piece's latest measurement in the tally, and in the ledger if that's in use.
fn Mesh.post(edit self, index: Size) {
  require index < @records.size

  known = @records[index]
  is_open = known.is_open(@cover.pieces[index].span)
  @tally.put(index, known.found.area, known.found.error, is_open)
  if not @ledger.is_empty() { @enter(index) }
}

// Fills the ledger, which is kept up from then on.
pub fn Mesh.open_ledger(edit self) {
  if not @ledger.is_empty() { return }

  for index in 0..@records.size { @enter(index) }
}

fn Mesh.enter(edit self, index: Size) {
  (known, span) = (@records[index], @cover.pieces[index].span)

  // A part or a quantile may ask far more of a piece than the whole does, and mustn't spoil it.
  is_open = known.is_open(span) and not known.may_overflow(span)
  @ledger.put(index, span, Sums.of(index, known.found.area, known.found.error, is_open))
}
