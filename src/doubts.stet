// Looks into a piece's doubts, a call or two at a time, and assesses the piece again.
//
// The functions that are handed `f` do little but call it, and leave the rest to others. The proofs
// in proved.stet go through each of them again, and are only found if they're short.

import ./caller { Calls }
import ./evidence { Evidence, Sample, has_one_at }
import ./fitting
import ./fringe
import ./measure { assess }
import ./measurement { Doubt, Measurement, climbing }
import ./peak { Climb }
import ./span { Span }

// Takes one step toward settling a doubt, and returns the piece's measurement after it.
pub fn look_into(
  span: Span,
  doubt: Doubt,
  edit evidence: Evidence,
  edit calls: Calls,
  f: fn(F64) -> F64,
) -> Measurement {
  claim before caller.call(x, _) { span.surrounds(x) }
  claim caller.call.calls.size <= doubt.cost() and calls.follows(old calls)
  claim calls.count >= old calls.count
  claim calls.count > old calls.count
    or idle_steps(result.doubt, evidence) < idle_steps(doubt, old evidence)

  claim result.finding != :not_measured

  // Only a suspect is ever dropped.
  claim every sample in old evidence.samples {
    has_one_at(evidence.samples, sample.x) or (doubt is :suspect(odd) and odd.x == sample.x)
  }

  match doubt {
    :suspect(sample) => check_suspect(span, sample, edit evidence, edit calls, f)
    :slope(climb) => ascend(span, climb, edit evidence, edit calls, f)
    :witness(x) => call_witness(span, x, edit evidence, edit calls, f)
  }
}

fn call_witness(
  span: Span,
  x: F64,
  edit evidence: Evidence,
  edit calls: Calls,
  f: fn(F64) -> F64,
) -> Measurement {
  require span.surrounds(x)

  evidence.add([calls.sample(x, f)])
  assess(span, evidence)
}

fn ascend(
  span: Span,
  climb: Climb,
  edit evidence: Evidence,
  edit calls: Calls,
  f: fn(F64) -> F64,
) -> Measurement {
  claim calls.count > old calls.count
    or idle_steps(result.doubt, evidence) < idle_steps(Doubt.slope(climb), old evidence)
  claim result.finding != :not_measured

  if climb.next_point() is some(x) and span.surrounds(x) {
    advance(span, climb, calls.sample(x, f), edit evidence)
  } else {
    end_climb(span, climb, edit evidence)
  }
}

fn advance(span: Span, so_far: Climb, latest: Sample, edit evidence: Evidence) -> Measurement {
  proved require not latest.x.is_nan()

  claim result.finding != :not_measured
  claim every sample in old evidence.samples { has_one_at(evidence.samples, sample.x) }

  var climb = so_far
  climb.advance(latest)
  if fringe.counts_in_climb(span, latest) { evidence.add([latest]) }
  if climb.next_point() is none { end_climb(span, climb, edit evidence) } else { climbing(climb) }
}

fn end_climb(span: Span, climb: Climb, edit evidence: Evidence) -> Measurement {
  claim idle_steps(result.doubt, evidence) < idle_steps(Doubt.slope(climb), old evidence)
  claim result.finding != :not_measured
  claim identical(evidence.samples, old evidence.samples)

  evidence.summits.push(climb.summit())
  assess(span, evidence)
}

// Calls the function at the doubles on either side of a suspect, and judges it by them.
fn check_suspect(
  span: Span,
  suspect: Sample,
  edit evidence: Evidence,
  edit calls: Calls,
  f: fn(F64) -> F64,
) -> Measurement {
  claim calls.count > old calls.count
    or idle_steps(result.doubt, evidence) < idle_steps(Doubt.suspect(suspect), old evidence)
  claim result.finding != :not_measured

  var neighbors = List<Sample>()
  for toward in [span.low, span.high] {
    x = suspect.x.nextafter(toward)
    if span.surrounds(x) { neighbors.push(calls.sample(x, f)) }
  }

  prove neighbors.size == calls.count - old calls.count
  judge_suspect(span, suspect, neighbors, edit evidence)
}

// Forgets the suspect if neither neighbor bears it out. A single point has no area, and no amount
// of splitting would show that.
fn judge_suspect(
  span: Span,
  suspect: Sample,
  neighbors: [Sample],
  edit evidence: Evidence,
) -> Measurement {
  proved require every neighbor in neighbors { not neighbor.x.is_nan() }

  claim neighbors.size > 0
    or idle_steps(result.doubt, evidence) < idle_steps(Doubt.suspect(suspect), old evidence)
  claim result.finding != :not_measured
  claim every sample in old evidence.samples {
    has_one_at(evidence.samples, sample.x) or sample.x == suspect.x
  }

  is_odd = stands_alone(span, suspect, neighbors, evidence)
  for done, neighbor in neighbors {
    invariant done > 0 or identical(evidence, old evidence)

    evidence.add([neighbor])
  }

  // With no neighbor to call, it's dropping the suspect that leaves less to look into.
  proof dropping_helps(evidence.samples, evidence.summits, suspect.x)
  if is_odd { evidence.forget(suspect.x) }

  found = assess(span, evidence)
  if not is_odd and found.doubt is some(:suspect(_)) {
    Measurement { ..found, doubt: none }
  } else {
    found
  }
}

// Returns whether the neighbors are at least 100 times as close to the curve as the suspect.
fn stands_alone(span: Span, suspect: Sample, neighbors: [Sample], evidence: Evidence) -> Bool {
  curve = fitting.refit(span, evidence) else return false
  stake = curve.stakes(span, [suspect])[0]
  curve.stakes(span, neighbors).all(each => each < stake / 100.0)
}

// A limit on how often a piece's doubts can be looked into without a call.
pub spec fn idle_steps(doubt: Doubt?, evidence: Evidence) -> Int {
  claim result >= 0

  rank = match doubt {
    none => 0
    some(open) if not open.is_new(evidence) => 3
    some(:suspect(_)) => 2
    some(:slope(_) | :witness(_)) => 1
  }

  4 * loose_ends(evidence.samples, evidence.summits) + rank
}

// Each sample can be climbed once, and dropped once.
spec fn loose_ends(samples: [Sample], summits: [F64]) -> Int {
  samples.sum(sample => if peak.is_climbed(sample, summits) { 1 } else { 2 })
}

proof fn dropping_helps(samples: [Sample], summits: [F64], x: F64) {
  spec left = loose_ends(samples.filter(each => each.x != x), summits)

  claim left <= loose_ends(samples, summits)
  claim if has_one_at(samples, x) { left < loose_ends(samples, summits) }
}
