// A part's area, error and outcome, and what it leaves for later runs.

import random
import /integrals { Answer, Integral, Tolerance }
import ./functions { normal }
import ./helpers { finds_rounded, infinity, plenty, usual, whole_line }
import ./requests { Request, ask }
import ./subjects { magnitude }

const normal_parts: [(F64, F64, F64); 4] = [
  (-infinity, 1.96, 0.97500210485178),
  (-1.0, 1.0, 0.68268949213709),
  (10.0, infinity, 7.6198530241605e-24),
  (30.0, infinity, 4.9067139271482e-198),
]

test "a normal density's parts take fewer than 1,500 calls after the whole, and none to repeat" {
  var integral = whole_line()
  _ = integral.refine(usual, plenty, normal)
  is_in_turn = each(true, false)
  for (low, high, truth) in normal_parts {
    var asked = copy integral
    answer = asked.part(low, high, usual, plenty, normal)
    expect finds_rounded(answer, truth) and answer.calls < 1500
    expect asked.part(low, high, usual, plenty, normal) == Answer { ..answer, calls: 0 }
    if is_in_turn { integral = asked }
  }
}

test "each of them converges as the first run" {
  (low, high, truth) = each(normal_parts)
  expect finds_rounded(whole_line().part(low, high, usual, plenty, normal), truth)
}

const nothing = Answer { outcome: :converged, area: 0.0, error: 0.0, calls: 0 }

test "whatever is outside the range counts as 0, and an empty part takes no call" {
  var integral = Integral.new(0.0, infinity, [], [0.0])
  for _ in 0..2 {
    for (low, high) in [(-5.0, -1.0), (-5.0, 0.0), (0.3, 0.3), (infinity, infinity)] {
      expect integral.part(low, high, usual, plenty, _ => panic("called")) == nothing
    }

    expect finds_rounded(
      integral.part(-5.0, 1.0, usual, plenty, x => (-x / 2.0).exp() / x.sqrt()),
      1.7112487837843,
    )
  }
}

test "a divergence only stops a part that has it" {
  var integral = Integral.new(0.0, 1.0, [], [0.0])
  if each(false, true) {
    expect integral.refine(usual, plenty, x => 1.0 / x).outcome == :stuck
  }

  sound = integral.part(0.5, 1.0, usual, plenty, x => 1.0 / x)
  expect finds_rounded(sound, 0.69314718055995) and sound.calls < 500

  divergent = integral.part(0.0, 0.5, usual, plenty, x => 1.0 / x)
  expect divergent.outcome == :stuck and divergent.error == infinity
  expect integral.resistant_places().any(place => place.low == 0.0 and place.error == infinity)
}

test "a part accepts negative values, which a quantile remembers" {
  var integral = Integral.new(0.0, 5.0, [], [])
  if each(true, false) {
    expect integral.quantile(0.5, :below, usual, plenty, x => x.sin()).outcome == :negative
  }

  expect finds_rounded(integral.part(4.0, 5.0, usual, plenty, x => x.sin()), -0.93730580632684)

  again = integral.quantile(0.5, :below, usual, plenty, x => x.sin())
  expect again.outcome == :negative and again.low == 0.0 and again.high == 5.0 and again.calls == 0
}

test "points that are neighboring doubles don't spoil the whole" {
  var integral = whole_line()
  next = 0.3.nextafter(1.0)
  expect finds_rounded(integral.part(-infinity, 0.3, usual, plenty, normal), 0.61791142218895)
  expect finds_rounded(integral.part(-infinity, next, usual, plenty, normal), 0.61791142218895)
  expect finds_rounded(integral.part(-infinity, 5e-324, usual, plenty, normal), 0.5)
  expect finds_rounded(integral.part(0.3, next, usual, plenty, normal), normal(0.3) * (next - 0.3))
  expect finds_rounded(integral.refine(Tolerance { ..usual, relative: 1e-12 }, plenty, normal), 1.0)
}

test "a part where a sound formula overflows doesn't go round in circles, or spoil the whole" {
  var integral = Integral.new(0.0, infinity, [], [0.0])
  _ = integral.refine(Tolerance { ..usual, relative: 1e-3 }, plenty, weibull)
  for low in [1e200, 4e263, 1e300] {
    answer = integral.part(low, infinity, usual, plenty, weibull)
    expect finds_rounded(answer, 0.0) and answer.calls < 1500
  }

  expect finds_rounded(integral.refine(usual, plenty, weibull), 1.0)
}

fn weibull(x: F64) -> F64 { 2.375 * x.pow(1.375) * (-x.pow(2.375)).exp() }

test "a value that's far beyond a tail's probe only counts for as much area as it could mean" {
  far = each(1e100, 1e160, 1e200, 1e215, 1e300)
  var integral = Integral.new(2.0, infinity, [], []), untouched = copy integral
  _ = integral.part(far, infinity, usual, plenty, x => x.pow(-1.5) / x.ln().powi(2))

  expected = untouched.refine(usual, plenty, x => x.pow(-1.5) / x.ln().powi(2))
  whole = integral.refine(usual, plenty, x => x.pow(-1.5) / x.ln().powi(2))
  expect whole.outcome == :converged
    and whole.area.is_near(expected.area, whole.error + expected.error)
}

test "samples that crowd beside zero don't cost a later part a thousand halvings" {
  var integral = Integral.new(0.0, 1.0, [], [])
  for times in 1..100 {
    _ = integral.part(0.0, F64(times) * 1e-200, usual, plenty, x => 1.0 + x)
  }

  answer = integral.part(1e-250, 0.2, usual, plenty, x => 1.0 + x)
  expect finds_rounded(answer, 0.22) and answer.calls < 100
}

test "a pole in a narrow part takes few more calls than it does on its own" {
  at = each(3.1e-100, 3.1e-7, 0.31)
  (low, high) = (at * 0.99999, at * 1.00002)
  var integral = Integral.new(0.0, 1.0, [], []), alone = Integral.new(low, high, [], [])
  expected = alone.refine(usual, plenty, x => 1.0 + at / (x - at).abs())
  answer = integral.part(low, high, usual, plenty, x => 1.0 + at / (x - at).abs())
  expect answer.outcome == :stuck and answer.error == infinity and answer.calls < 4 * expected.calls
}

test "a flaw doesn't stop a part that only has a few doubles of the piece that it's in" {
  start = 0.5 - F64(each(2..12)) * F64.epsilon() / 4.0
  var integral = Integral.new(0.0, 1.0, [], [])
  _ = integral.refine(usual, plenty, x => (x - start).sqrt())
  expect finds_rounded(
    integral.part(start, 1.0, usual, plenty, x => (x - start).sqrt()),
    0.5.pow(1.5) / 1.5,
  )
}

test "a part that begins at a pole which wasn't named has an infinite error" {
  var integral = Integral.new(0.0, 20.0, [], [])
  if each(false, true) {
    _ = integral.refine(usual, plenty, x => 1.0 / (x - 4.61).abs())
  }

  (high, relative) = (each(5.61, 20.0), each(0.1, 0.02, 1e-8))
  answer =
    integral.part(4.61, high, Tolerance { ..usual, relative }, plenty, x => 1.0 / (x - 4.61).abs())
  expect answer.outcome == :stuck and answer.error == infinity
  expect finds_rounded(
    integral.part(4.62, 5.61, usual, plenty, x => 1.0 / (x - 4.61).abs()),
    4.6051701859881,
  )
}

test "a mild pole there still has its area" {
  var integral = Integral.new(0.0, 20.0, [], [])
  if each(false, true) {
    _ = integral.refine(usual, plenty, x => 1.0 / (x - 4.61).abs().sqrt())
  }

  expect finds_rounded(
    integral.part(
      4.61,
      5.61,
      Tolerance { ..usual, relative: 1e-6 },
      plenty,
      x => 1.0 / (x - 4.61).abs().sqrt(),
    ),
    2.0,
  )
}

test "a part's error covers a pole at its end or just inside, however near a border that is" {
  (power, side) = (each(-2.0, -1.0, -0.97, -0.9, -0.5), each(1.0, -1.0))
  var rng = random.new(1)
  for _ in 0..30 {
    (pole, step) = (side * (4.0 + 3.0 * rng.float()), side * 4.0 * F64.epsilon())
    border = pole + step * magnitude(0.0, 3.5, edit rng).round()
    start = if rng.chance(0.6) { pole } else { pole - step * magnitude(0.0, 2.5, edit rng).round() }
    at_pole = if rng.chance(0.5) { infinity } else { 0.0 }

    var integral = Integral.new(-20.0, 20.0, [border], [])
    for (from, to) in [(-20.0, 20.0), (start, pole + side)][rng.below(2)..] {
      tolerance = Tolerance { ..usual, relative: 0.02 }
      answer = integral.part(min(from, to), max(from, to), tolerance, plenty, x => {
        if x == pole { at_pole } else { (x - pole).abs().pow(power) }
      })

      rise = 1.0 + power
      truth = ((from - pole).abs().pow(rise) + (to - pole).abs().pow(rise)) / rise
      expect answer.error == infinity or (rise > 0.0 and answer.area.is_near(truth, answer.error))
    }
  }
}

test "a pole with only one side stops a part that begins at it, and is listed" {
  var rng = random.new(2)
  for _ in 0..150 {
    pole = 0.5 + 9.5 * rng.float()
    var integral = Integral.new(0.0, 20.0, [], [])
    _ = integral.refine(usual, plenty, x => if x > pole { 1.0 / (x - pole) } else { 1.0 })
    answer =
      integral.part(pole, 20.0, usual, plenty, x => if x > pole { 1.0 / (x - pole) } else { 1.0 })
    expect answer.outcome == :stuck and answer.error == infinity
    expect integral.resistant_places()
      .any(place => place.low <= pole < place.high and place.error == infinity)
  }
}

test "so does one that its formula rounds, once the whole has found it" {
  pole = F64(each(0..30)) * 0.33 + 0.11
  var integral = Integral.new(0.0, 20.0, [], [])
  whole = integral.refine(usual, plenty, x => 1.0 / (x * x - pole * pole).abs())
  answer = integral.part(pole, pole + 1.0, usual, plenty, x => 1.0 / (x * x - pole * pole).abs())
  expect whole.error == infinity and answer.outcome == :stuck and answer.error == infinity
}

test "a pole just outside a part doesn't stop it where the function is 0" {
  (pole, level) = (F64(each(0..30)) * 0.33 + 0.11, each(0.0, 1.0))
  var integral = Integral.new(0.0, 20.0, [], [])
  _ = integral.refine(usual, plenty, x => if x < pole { 1.0 / (pole - x) } else { level })
  expect finds_rounded(
    integral.part(pole, 20.0, usual, plenty, x => if x < pole { 1.0 / (pole - x) } else { level }),
    level * (20.0 - pole),
  )
}

// What's wrong with the function up to the very end of a part, on its outside.
type Trouble = not_a_number | vast | pole | noise | fast_wave | narrow_peaks

fn Trouble.at(self, x: F64, distance: F64) -> F64 {
  match self {
    :not_a_number => F64.nan()
    :vast => 1e200
    :pole => 1.0 / distance
    :noise => (1e17 * x).sin()
    :fast_wave => (1e6 * x).sin()
    :narrow_peaks => (1e4 * x).sin().powi(200)
  }
}

test "a flaw that's just outside a part neither stops it nor uses up its budget" (
  trouble: Trouble,
  seed: u64,
) {
  var rng = random.new(seed)
  (end, speed) = (0.05 + 0.9 * rng.float(), magnitude(0.0, 2.0, edit rng))
  (low, high) = if rng.chance(0.5) { (0.0, end) } else { (end, 1.0) }
  truth = 2.0 * (high - low) + ((speed * high).sin() - (speed * low).sin()) / speed

  var integral = Integral.new(0.0, 1.0, [], [])
  for request in [Request.whole, :between(low, high)] {
    budget = if request != :whole { plenty } else if rng.chance(0.5) { 0 } else { rng.below(5000) }
    reply = ask(edit integral, request, usual, budget, x => {
      if low <= x <= high { 2.0 + (speed * x).cos() } else { trouble.at(x, (x - end).abs()) }
    })

    if request == :whole { continue }

    expect reply.outcome == :converged and reply.calls < 1000
    expect reply.numbers[0].is_near(truth, reply.numbers[1] + 1e-15)
  }
}

// It's 1, but for a box that the whole's first calls miss.
fn missed_box(height: F64, x: F64) -> F64 {
  if 0.31 < x < 0.3101 { height } else { 1.0 }
}

test "what a part finds, the whole, a wider part and a quantile all have to answer for" {
  height = each(10_001.0, 1.5, F64.nan(), infinity)
  var integral = Integral.new(0.0, 1.0, [], [])
  if each(true, false) {
    expect integral.refine(usual, plenty, x => missed_box(height, x)).calls == 23
  }

  _ = integral.part(0.3099, 0.3102, usual, each(46, plenty), x => missed_box(height, x))

  extra = (height - 1.0) * (0.3101 - 0.31)
  last = integral.running_totals().last() else panic("there's a row")
  expect last.running_error == infinity
    or last.running_area.is_near(1.0 + extra, last.running_error)

  (request, truth) = each(
    (Request.whole, 1.0 + extra),
    (Request.between(0.1, 0.6), 0.5 + extra),
    (Request.share(0.1, :above), 1.0 - 0.1 * (1.0 + extra)),
  )
  reply = ask(
    edit integral,
    request,
    Tolerance { ..usual, relative: 1e-6 },
    plenty,
    x => missed_box(height, x),
  )
  expect reply.outcome == if height.is_finite() { :converged } else { :stuck }
  if height.is_finite() { expect reply.numbers[0].is_near(truth, 2e-6 * truth) }
}

test "a part has to answer for what the whole found, though its own calls miss it" {
  // The whole's middle node is at 0.5, and a piece that's settled had this bump in its rounding.
  height = each(1e-30, 1.0)
  var integral = Integral.new(0.0, 1.0, [0.9], [])
  for request in [Request.whole, :between(0.1, 0.85)] {
    reply = ask(edit integral, request, Tolerance { ..usual, relative: 1e-4 }, plenty, x => {
      if x > 0.9 { 1.0 } else if x.is_near(0.45, 1e-5) { 2.0 * height } else { height }
    })

    if request != :whole {
      expect reply.numbers[0].is_near(0.75002 * height, reply.numbers[1])
    }
  }
}

test "a part only measures the pieces that it touches" {
  var integral = Integral.new(0.0, 10_000.0, List.filled_by(10_000, index => F64(index)), [])
  answer = integral.part(5000.5, 5003.0, usual, plenty, x => x.floor())
  expect answer.outcome == :converged and answer.calls == 4 * 23
  expect answer.area.is_near(2500.0 + 5001.0 + 5002.0, answer.error)
}
