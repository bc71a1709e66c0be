// Parts and quantiles of drawn functions, among other runs on the same integral.

import random { Rng }
import /integrals { Answer, Integral, Outcome, QuantileWithHeight, Side, Tolerance }
import ./helpers { infinity, plenty, usual }
import ./subjects { Flaw, Kind, Subject, magnitude }

pub type Request = whole | between(F64, F64) | share(F64, Side) | height(F64, Side)

// A part's area and error, or a quantile's point and bounds, and any height and density.
pub data Reply { outcome: Outcome, numbers: List<F64>, calls: Int }

pub fn ask(
  edit integral: Integral,
  request: Request,
  tolerance: Tolerance,
  budget: Int,
  f: fn(F64) -> F64,
) -> Reply {
  answer = match request {
    :whole => integral.refine(tolerance, budget, f)
    :between(low, high) => integral.part(low, high, tolerance, budget, f)
    :share(share, side) => {
      found = integral.quantile(share, side, tolerance, budget, f)
      numbers: List<F64> = [found.low, found.point, found.high]
      return Reply { outcome: found.outcome, numbers, calls: found.calls }
    }
    :height(share, side) => {
      QuantileWithHeight { quantile, height, density } =
        integral.quantile_with_height(share, side, tolerance, budget, f)
      numbers = [quantile.low, quantile.point, quantile.high]
        + [height, density].filter(each => not each.is_nan())
      return Reply { outcome: quantile.outcome, numbers, calls: quantile.calls }
    }
  }

  Reply { outcome: answer.outcome, numbers: [answer.area, answer.error], calls: answer.calls }
}

// Returns a point that may be very near to an end or a feature.
fn draw_point(subject: Subject, edit rng: Rng) -> F64 {
  mark = [subject.low, subject.high, subject.center, subject.flaw_at, rng.float()][rng.below(5)]
  offset = magnitude(if rng.chance(0.5) { -2.0 } else { -17.0 }, 0.0, edit rng)
  if not mark.is_finite() { return mark.sign() / offset }

  if rng.chance(0.5) { mark + offset } else { mark - offset }
}

pub fn draw_request(subject: Subject, edit rng: Rng) -> Request {
  (a, b) = (draw_point(subject, edit rng), draw_point(subject, edit rng))
  match rng.below(7) {
    0 => :whole
    1 => :share(0.999 * magnitude(-12.0, 0.0, edit rng), Side.all[rng.below(2)])
    2 => :share(0.001 + 0.998 * rng.float(), Side.all[rng.below(2)])
    3 => :height(0.999 * magnitude(-12.0, 0.0, edit rng), Side.all[rng.below(2)])
    4 => :height(0.001 + 0.998 * rng.float(), Side.all[rng.below(2)])
    else => :between(min(a, b), max(a, b))
  }
}

// Returns a function whose height is positive, and an integral of it that's had a few runs.
pub fn draw_history(kind: Kind, flaw: Flaw, edit rng: Rng) -> (Subject, Integral) {
  drawn = Subject.draw(kind, flaw, edit rng)
  subject = Subject { ..drawn, height: drawn.height.abs() }
  var integral = Integral.new(subject.low, subject.high, [], subject.singular())
  for _ in 0..rng.below(4) {
    request = draw_request(subject, edit rng)
    _ = ask(edit integral, request, usual, rng.below(1000), x => subject.at(x))
  }

  (subject, integral)
}

// Returns an integral with a drawn corner, and its answer at a drawn tolerance.
pub fn draw_run(subject: Subject, budget: Int, edit rng: Rng) -> (Integral, Answer) {
  var integral = Integral.new(subject.low, subject.high, [rng.float()], subject.singular())
  tolerance = Tolerance { absolute: 0.0, relative: magnitude(-13.0, -7.0, edit rng) }
  answer = integral.refine(tolerance, budget, x => subject.at(x))
  (integral, answer)
}

test "a whole that met a tolerance meets it again, whatever is asked in between" (
  kind: Kind,
  is_noisy: Bool,
  seed: u64,
) {
  var rng = random.new(seed)
  drawn = Subject.draw(kind, if is_noisy { :noise } else { :flawless }, edit rng)
  subject = Subject { ..drawn, height: drawn.height.abs() }
  var integral = Integral.new(subject.low, subject.high, [], subject.singular())

  // Each is the tightest tolerance that its answer met.
  var met = List<Tolerance>()
  for _ in 0..3 {
    reached =
      integral.refine(Tolerance { ..usual, relative: 0.0 }, rng.below(2500), x => subject.at(x))
    if reached.error < infinity {
      tolerance = Tolerance { absolute: reached.error, relative: 0.0 }
      expect integral.refine(tolerance, 0, _ => panic("called")).outcome is :converged | :only_zeros
      met.push(tolerance)
    }

    exact = Tolerance { ..usual, relative: 1e-16 }
    _ = ask(
      edit integral,
      draw_request(subject, edit rng),
      exact,
      rng.below(2000),
      x => subject.at(x),
    )
  }

  for tolerance in met {
    answer = integral.refine(tolerance, 10_000, x => subject.at(x))
    expect answer.outcome == :converged

    last = integral.running_totals().last() else panic("there's a row")
    expect last.running_area.is_near(
      answer.area,
      1e-13 * subject.height + 1e-13 * answer.area.abs(),
    )
    expect last.running_error.is_near(answer.error, 1e-13 * answer.error)
  }
}

test "a height is the function's own value, after the calls of a plain quantile" (
  kind: Kind,
  flaw: Flaw,
  seed: u64,
) {
  var rng = random.new(seed)
  (subject, earlier) = draw_history(kind, flaw, edit rng)
  (share, side) = (0.999 * magnitude(-4.0, 0.0, edit rng), Side.all[rng.below(2)])
  tolerance = Tolerance { absolute: 0.0, relative: magnitude(-16.0, -2.0, edit rng) }

  var plain = copy earlier, integral = copy earlier, points = List<F64>(), calls = 0
  expected = plain.quantile(share, side, tolerance, 3000, x => {
    points.push(x)
    subject.at(x)
  })

  points.push(expected.point)
  found = integral.quantile_with_height(share, side, tolerance, 3000, x => {
    expect calls >= points.size or points[calls] == x
    calls += 1
    subject.at(x)
  })

  point = found.quantile.point
  whole = integral.refine(Tolerance { absolute: 0.0, relative: 0.0 }, 0, _ => panic("called"))
  has_height = found.quantile.outcome is :converged | :stuck
    and whole.error < infinity
    and subject.low < point < subject.high
    and not subject.singular().has(point)
  height = if has_height { subject.at(point) } else { F64.nan() }
  expect is_same(found.height, height) and is_same(found.density, height / whole.area)
  expect found.quantile.calls == calls
}

fn is_same(a: F64, b: F64) -> Bool { a == b or (a.is_nan() and b.is_nan()) }

// What's wrong with the function up to the very end of a part, on its outside.
type Trouble = not_a_number | vast | pole | noise | fast_wave | narrow_peaks

fn Trouble.at(self, x: F64, distance: F64) -> F64 {
  match self {
    :not_a_number => F64.nan()
    :vast => 1e200
    :pole => 1.0 / distance
    :noise => (1e17 * x).sin()
    :fast_wave => (1e6 * x).sin()
    :narrow_peaks => (1e4 * x).sin().powi(200)
  }
}

test "a flaw that's just outside a part neither stops it nor uses up its budget" (
  trouble: Trouble,
  seed: u64,
) {
  var rng = random.new(seed)
  (end, speed) = (0.05 + 0.9 * rng.float(), magnitude(0.0, 2.0, edit rng))
  (low, high) = if rng.chance(0.5) { (0.0, end) } else { (end, 1.0) }
  truth = 2.0 * (high - low) + ((speed * high).sin() - (speed * low).sin()) / speed

  var integral = Integral.new(0.0, 1.0, [], [])
  for request in [Request.whole, :between(low, high)] {
    budget = if request != :whole { plenty } else if rng.chance(0.5) { 0 } else { rng.below(5000) }
    reply = ask(edit integral, request, usual, budget, x => {
      if low <= x <= high { 2.0 + (speed * x).cos() } else { trouble.at(x, (x - end).abs()) }
    })

    if request == :whole { continue }

    expect reply.outcome == :converged and reply.calls < 1000
    expect reply.numbers[0].is_near(truth, reply.numbers[1] + 1e-15)
  }
}

// It's 1, but for a box that the whole's first calls miss.
fn missed_box(height: F64, x: F64) -> F64 {
  if 0.31 < x < 0.3101 { height } else { 1.0 }
}

test "what a part finds, the whole, a wider part and a quantile all have to answer for" {
  height = each(10_001.0, 1.5, F64.nan(), infinity)
  var integral = Integral.new(0.0, 1.0, [], [])
  if each(true, false) {
    expect integral.refine(usual, plenty, x => missed_box(height, x)).calls == 23
  }

  _ = integral.part(0.3099, 0.3102, usual, each(46, plenty), x => missed_box(height, x))

  extra = (height - 1.0) * (0.3101 - 0.31)
  last = integral.running_totals().last() else panic("there's a row")
  expect last.running_error == infinity
    or last.running_area.is_near(1.0 + extra, last.running_error)

  (request, truth) = each(
    (Request.whole, 1.0 + extra),
    (Request.between(0.1, 0.6), 0.5 + extra),
    (Request.share(0.1, :above), 1.0 - 0.1 * (1.0 + extra)),
  )
  reply = ask(
    edit integral,
    request,
    Tolerance { ..usual, relative: 1e-6 },
    plenty,
    x => missed_box(height, x),
  )
  expect reply.outcome == if height.is_finite() { :converged } else { :stuck }
  if height.is_finite() { expect reply.numbers[0].is_near(truth, 2e-6 * truth) }
}

test "a part has to answer for what the whole found, though its own calls miss it" {
  // The whole's middle node is at 0.5, and a piece that's settled had this bump in its rounding.
  height = each(1e-30, 1.0)
  var integral = Integral.new(0.0, 1.0, [0.9], [])
  for request in [Request.whole, :between(0.1, 0.85)] {
    reply = ask(edit integral, request, Tolerance { ..usual, relative: 1e-4 }, plenty, x => {
      if x > 0.9 { 1.0 } else if x.is_near(0.45, 1e-5) { 2.0 * height } else { height }
    })

    if request != :whole {
      expect reply.numbers[0].is_near(0.75002 * height, reply.numbers[1])
    }
  }
}

test "a part only measures the pieces that it touches" {
  var integral = Integral.new(0.0, 10_000.0, List.filled_by(10_000, index => F64(index)), [])
  answer = integral.part(5000.5, 5003.0, usual, plenty, x => x.floor())
  expect answer.outcome == :converged and answer.calls == 4 * 23
  expect answer.area.is_near(2500.0 + 5001.0 + 5002.0, answer.error)
}

test "a quantile isn't stuck at a tolerance that it goes on to meet" (kind: Kind, seed: u64) {
  var rng = random.new(seed)
  (subject, earlier) = draw_history(kind, :flawless, edit rng)
  (share, side) = (0.999 * magnitude(-8.0, 0.0, edit rng), Side.all[rng.below(2)])
  var integral = earlier, exact = copy integral
  best =
    exact.quantile(share, side, Tolerance { ..usual, relative: 0.0 }, 20_000, x => subject.at(x))
  if best.outcome != :stuck or best.high - best.low == subject.high - subject.low { return }

  // As its bounds were about as close as the errors allow, a tenth of that is out of reach.
  reach = max(best.point - best.low, best.high - best.point)
  for (absolute, outcome) in [(reach, Outcome.converged), (reach / 10.0, Outcome.stuck)] {
    // Splitting around a cusp can raise its error tenfold, so an earlier stage may have done
    // better.
    if outcome == :stuck and kind == :unnamed_cusp { continue }

    tolerance = Tolerance { absolute, relative: 0.0 }
    expect integral.quantile(share, side, tolerance, plenty, x => subject.at(x)).outcome == outcome
  }
}
