// Stopping and continuing costs nothing, whichever paths a function takes and whatever runs come
// between.

import math { pi }
import random
import /integrals { Answer, Integral, Quantile, Tolerance, calls_per_step }
import ./functions { bell, normal, posterior, unscaled_chi_squared }
import ./helpers {
  finds, finds_rounded, holds, infinity, integrate, integrate_to, is_about, plenty, tight, usual,
  whole_line, with_absolute,
}
import ./requests { Reply, Request, ask, draw_history, draw_request }
import ./subjects { Flaw, Kind, Subject, magnitude }

test "stopping and continuing gives the same answer for the same calls" (budgets: List<u8>) {
  var integral = Integral.new(0.0, 1.0, [], []), calls = 0
  for budget in budgets {
    loose = Tolerance { absolute: 0.9.powi(budget) / 10.0 + 1e-9, relative: 0.0 }
    calls += integral.refine(loose, budget, x => (x - 0.1).abs().sqrt()).calls
  }

  last = integral.refine(tight, plenty, x => (x - 0.1).abs().sqrt())
  expect Answer { ..last, calls: calls + last.calls }
    == integrate(0.0, 1.0, x => (x - 0.1).abs().sqrt())
}

test "stopping and continuing gives the same answer while a peak is followed" {
  (mean, tolerance) = each((37.0, with_absolute), (75.4, usual))
  budget = each(calls_per_step, 47, 100)
  var integral = Integral.new(-infinity, infinity, [], []), calls = 0
  loop {
    answer = integral.refine(tolerance, budget, x => bell(mean, 0.4, x))
    calls += answer.calls
    if answer.outcome == :out_of_calls { continue }

    expect Answer { ..answer, calls }
      == integrate_to(tolerance, -infinity, infinity, x => bell(mean, 0.4, x))
    expect is_about(answer, 1.0)
    break
  }
}

test "so it does while a pole's power law is checked, a call at a time" {
  var once = Integral.new(0.0, 1.0, [], [0.0]), often = copy once, points = List<F64>()
  expected = once.refine(usual, plenty, x => {
    points.push(x)
    (-x).exp() / x.sqrt()
  })

  var calls = 0
  for run, budget in [23, 1, 1, plenty] {
    answer = often.refine(usual, budget, x => {
      expect points.get(calls) == x
      calls += 1
      (-x).exp() / x.sqrt()
    })

    expect answer.error.is_finite() == (run >= 2)
    if budget == plenty {
      expect Answer { ..answer, calls } == expected and finds(answer, pi.sqrt() * (1.0).erf())
    } else {
      expect answer.outcome == :out_of_calls and answer.calls == budget
    }
  }
}

test "runs that share a budget make the calls of one run, and end as it does" (
  kind: Kind,
  flaw: Flaw,
  seed: u64,
) {
  expect_whole_continues(kind, flaw, seed)
}

test "so do those of every kind of function, with every flaw" {
  expect_whole_continues(each(Kind.all), each(Flaw.all), 1)
}

fn expect_whole_continues(kind: Kind, flaw: Flaw, seed: u64) {
  var rng = random.new(seed)
  subject = Subject.draw(kind, flaw, edit rng)
  absolute = if rng.chance(0.5) { 0.0 } else { magnitude(-14.0, -4.0, edit rng) }
  tolerance = Tolerance { absolute, relative: magnitude(-16.0, -4.0, edit rng) }
  budget = rng.between(100, 4000)

  var whole = Integral.new(subject.low, subject.high, [rng.float()], subject.singular())
  var parts = copy whole, points = List<F64>()
  expected = whole.refine(tolerance, budget, x => {
    points.push(x)
    subject.at(x)
  })

  // A budget of 1 or 2 stops a run in the middle of a climb, or before a suspect is checked.
  var calls = 0
  for left in reverse 0..150 {
    var share = budget - calls, aim = copy tolerance
    if left > 0 {
      share = min(share, rng.below(if rng.chance(0.5) { 3 } else { 100 }))

      // A looser tolerance may be worth calls that one which is out of reach isn't.
      if expected.outcome != :stuck and rng.chance(0.3) {
        aim.relative *= magnitude(0.0, 8.0, edit rng)
      }
    }

    answer = parts.refine(aim, share, x => {
      expect points.get(calls) == x
      calls += 1
      subject.at(x)
    })

    if left == 0 { expect Answer { ..answer, calls } == expected }
  }

  expect parts.running_totals() == whole.running_totals()
  expect parts.resistant_places() == whole.resistant_places()
}

test "in runs of 50 calls, a quantile's bounds always hold the point, and it ends as one run does" {
  var once = Integral.new(0.0, 1.0, [], []), often = copy once, calls = 0
  expected = once.quantile(0.025, :below, usual, plenty, posterior)
  loop {
    found = often.quantile(0.025, :below, usual, 50, posterior)
    calls += found.calls
    expect holds(found, 0.21897872630403) and 0 < found.calls <= 50
    if found.outcome == :out_of_calls { continue }

    expect Quantile { ..found, calls } == expected
      and often.running_totals() == once.running_totals()
    break
  }
}

test "two tails that are asked for by turns both converge" {
  var integral = whole_line(), calls = 0
  loop {
    upper = integral.part(10.0, infinity, usual, 100, normal)
    lower = integral.part(-infinity, -10.0, usual, 100, normal)
    calls += upper.calls + lower.calls
    expect calls <= 2000
    if upper.outcome == :out_of_calls or lower.outcome == :out_of_calls { continue }

    expect finds_rounded(upper, 7.6198530241605e-24) and finds_rounded(lower, 7.6198530241605e-24)
    break
  }
}

test "reading the whole's error between a part's runs changes nothing" {
  var once = Integral.new(0.0, infinity, [], [0.0]), often = copy once, points = List<F64>()
  expected = once.part(0.0, 0.001, tight, plenty, x => {
    points.push(x)
    unscaled_chi_squared(x)
  })

  var calls = 0
  loop {
    answer = often.part(0.0, 0.001, tight, 500, x => {
      expect points.get(calls) == x
      calls += 1
      unscaled_chi_squared(x)
    })

    _ = often.refine(tight, 0, unscaled_chi_squared)
    if answer.outcome == :out_of_calls { continue }

    expect Answer { ..answer, calls } == expected and finds_rounded(answer, 0.063235013858784)
    break
  }
}

test "among other requests, runs that share a budget make the calls of one run, and end as it does" (
  kind: Kind,
  flaw: Flaw,
  seed: u64,
) {
  expect_request_continues(kind, flaw, seed)
}

test "so they do for every kind of function, with every flaw" {
  expect_request_continues(each(Kind.all), each(Flaw.all), each(1, 2))
}

fn expect_request_continues(kind: Kind, flaw: Flaw, seed: u64) {
  var rng = random.new(seed)
  (subject, earlier) = draw_history(kind, flaw, edit rng)
  (request, budget) = (draw_request(subject, edit rng), rng.between(100, 3000))
  tolerance = Tolerance { absolute: 0.0, relative: magnitude(-16.0, -4.0, edit rng) }

  var once = copy earlier, often = copy earlier, points = List<F64>()
  expected = ask(edit once, request, tolerance, budget, x => {
    expect subject.low < x < subject.high and not subject.singular().has(x)
    points.push(x)
    subject.at(x)
  })

  expect expected.calls == points.size <= budget

  var calls = 0
  for left in reverse 0..100 {
    most = if left == 0 {
      budget
    } else {
      rng.below(if rng.chance(0.5) { 3 } else { 100 })
    }

    reply = ask(edit often, request, tolerance, min(most, budget - calls), x => {
      expect points.get(calls) == x
      calls += 1
      subject.at(x)
    })

    if left == 0 { expect Reply { ..reply, calls } == expected }

    // A run that makes no call may come between, whatever it's for.
    if left > 0 and rng.chance(0.3) {
      _ = ask(edit often, draw_request(subject, edit rng), usual, 0, _ => panic("called"))
    }
  }

  expect often.running_totals() == once.running_totals()
  expect often.resistant_places() == once.resistant_places()
  if expected.outcome != :out_of_calls {
    expect ask(edit once, request, tolerance, plenty, _ => panic("called"))
      == Reply { ..expected, calls: 0 }
  }
}

test "any number of requests by turns all end, for about the calls that they take one by one" (
  kind: Kind,
  seed: u64,
) {
  var rng = random.new(seed)
  (subject, earlier) = draw_history(kind, :flawless, edit rng)
  requests = List.filled_by(rng.between(2, 8), _ => {
    // A narrow part around the function's feature takes many steps of its own.
    (below, above) = (magnitude(-7.0, -2.0, edit rng), magnitude(-7.0, -2.0, edit rng))
    narrow = Request.between(subject.center - below, subject.center + above)
    if rng.chance(0.7) { narrow } else { draw_request(subject, edit rng) }
  })

  tolerance = Tolerance { absolute: 0.0, relative: magnitude(-8.0, -3.0, edit rng) }

  var one_by_one = copy earlier, by_turns = copy earlier, enough = 1000, calls = 0
  for request in requests {
    enough += 2 * ask(edit one_by_one, request, tolerance, plenty, x => subject.at(x)).calls
  }

  // Those that have ended are asked for again too, until all of them end in one round.
  var is_done = false
  while not is_done {
    is_done = true
    for request in requests {
      reply = ask(edit by_turns, request, tolerance, rng.between(46, 150), x => subject.at(x))
      calls += reply.calls
      if reply.outcome == :out_of_calls { is_done = false }
    }

    expect calls <= enough
  }
}

test "each run builds on the ones before it" {
  var integral = Integral.new(0.0, 1.0, [], []), untouched = copy integral
  alone = untouched.refine(usual, plenty, x => 2.0 + (1000.0 * x).cos()).calls
  requests = [
    Request.between(0.01, 0.4),
    :between(0.4, 0.99),
    :whole,
    :between(0.01, 0.4),
    :share(0.3, :below),
  ]
  for index, request in requests {
    reply = ask(edit integral, request, usual, plenty, x => 2.0 + (1000.0 * x).cos())
    expect reply.outcome == :converged and reply.calls < if index < 2 { alone } else { alone / 10 }
  }
}
