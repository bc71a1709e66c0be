// Stopping and continuing costs nothing, whichever paths a function takes.

import random
import /integrals { Answer, Integral, Tolerance }
import ./subjects { Flaw, Kind, Subject, magnitude }

test "runs that share a budget make the calls of one run, and end as it does" (
  kind: Kind,
  flaw: Flaw,
  seed: u64,
) {
  expect_whole_continues(kind, flaw, seed)
}

test "so do those of every kind of function, with every flaw" {
  expect_whole_continues(each(Kind.all), each(Flaw.all), 1)
}

fn expect_whole_continues(kind: Kind, flaw: Flaw, seed: u64) {
  var rng = random.new(seed)
  subject = Subject.draw(kind, flaw, edit rng)
  absolute = if rng.chance(0.5) { 0.0 } else { magnitude(-14.0, -4.0, edit rng) }
  tolerance = Tolerance { absolute, relative: magnitude(-16.0, -4.0, edit rng) }
  budget = rng.between(100, 4000)

  var whole = Integral.new(subject.low, subject.high, [rng.float()], subject.singular())
  var parts = copy whole, points = List<F64>()
  expected = whole.refine(tolerance, budget, x => {
    points.push(x)
    subject.at(x)
  })

  // A budget of 1 or 2 stops a run in the middle of a climb, or before a suspect is checked.
  var calls = 0
  for left in reverse 0..150 {
    var share = budget - calls, aim = copy tolerance
    if left > 0 {
      share = min(share, rng.below(if rng.chance(0.5) { 3 } else { 100 }))

      // A looser tolerance may be worth calls that one which is out of reach isn't.
      if expected.outcome != :stuck and rng.chance(0.3) {
        aim.relative *= magnitude(0.0, 8.0, edit rng)
      }
    }

    answer = parts.refine(aim, share, x => {
      expect points.get(calls) == x
      calls += 1
      subject.at(x)
    })

    if left == 0 { expect Answer { ..answer, calls } == expected }
  }

  expect parts.running_totals() == whole.running_totals()
  expect parts.resistant_places() == whole.resistant_places()
}
