// The places that resisted refinement are where the flaws are, and nowhere else.

import random
import /integrals { Answer, Integral, Outcome, Place, Tolerance }
import ./functions { Density, bell, chi_squared, lomax, normal, trig_noise }
import ./helpers {
  finds, finds_rounded, infinity, is_about, plenty, six_digits, tight, two_places, usual,
}
import ./requests { ask, draw_history, draw_request, draw_run }
import ./subjects { Flaw, Kind, Subject, magnitude }

fn places_of(low: F64, high: F64, f: fn(F64) -> F64) -> List<Place> {
  var integral = Integral.new(low, high, [], [])
  _ = integral.refine(tight, plenty, f)
  integral.resistant_places()
}

// Returns the answer and the places after one run.
fn report(low: F64, high: F64, corners: [F64], f: fn(F64) -> F64) -> (Answer, List<Place>) {
  var integral = Integral.new(low, high, corners, [])
  answer = integral.refine(usual, plenty, f)
  (answer, integral.resistant_places())
}

test "nothing resists in a smooth function" {
  expect places_of(-infinity, infinity, normal).is_empty()
  expect places_of(0.0, 1.0, x => (200.0 * x).cos()).is_empty()
}

test "jumps that weren't named are found" {
  [first, second] =
    places_of(0.0, 1.0, x => if 0.3 < x < 0.7 { 1.0 } else { 0.0 }) else panic("two")
  expect first.reason == :rough and 0.3 - 1e-9 < first.low < 0.3 < first.high < 0.3 + 1e-9
  expect second.reason == :rough and 0.7 - 1e-9 < second.low < 0.7 < second.high < 0.7 + 1e-9
}

test "a singular point that wasn't named is pinned down as far as doubles allow" {
  places = places_of(0.0, 1.0, x => 1.0 / (x * x - 0.5).abs().sqrt())
  worst = places.max_by(place => place.error) else panic("there's a place")
  expect worst.reason == :resolution and worst.low < 0.5.sqrt() < worst.high
  expect places.all(place => place.low > 0.7 and place.high < 0.71)
}

test "a divergence is reported at its end" {
  [pole] = places_of(0.0, 1.0, x => 1.0 / (1.0 - x)).filter(place => place.error == infinity)
    else panic("one")
  expect pole.reason == :divergent and pole.low > 1.0 - 1e-11 and pole.high == 1.0

  [tail] = places_of(1.0, infinity, x => 1.0 / x) else panic("one")
  expect tail.reason == :divergent and tail.high == infinity
}

test "a stretch of NaNs is one place" {
  [place] = places_of(0.0, 2.0, x => (x - 0.7).sqrt()).filter(each => each.error == infinity)
    else panic("one")
  expect place.reason == :not_finite and place.low == 0.0 and place.high.is_near(0.7, 1e-11)
}

test "the gap between two singular points that are neighboring doubles is reported" {
  var integral = Integral.new(0.0, 1.0, [], [0.3, 0.1 + 0.2])
  expect integral.refine(tight, plenty, x => x).outcome == :stuck
  expect integral.resistant_places()
    == [Place { low: 0.3, high: 0.1 + 0.2, error: infinity, reason: :resolution }]
}

test "rounding is only listed as a place while the latest run hasn't converged" {
  var integral = Integral.new(0.0, 1.0, [], [])
  answer = integral.refine(usual, plenty, x => x.pow(-0.9))
  expect finds(answer, 10.0) and answer.calls == 23 and integral.resistant_places().is_empty()

  stuck = integral.refine(Tolerance { ..tight, relative: 1e-16 }, plenty, x => x.pow(-0.9))
  expect stuck.outcome == :stuck
  expect integral.resistant_places()
    == [Place { low: 0.0, high: 1.0, error: stuck.error, reason: :resolution }]

  expect finds(integral.refine(usual, plenty, x => x.pow(-0.9)), 10.0)
  expect integral.resistant_places().is_empty()
}

test "a heavy tail that converges isn't listed for its rounding" {
  (answer, places) = report(1.0, infinity, [], x => 0.1 * x.pow(-1.1))
  expect is_about(answer, 1.0) and places.is_empty()
}

test "rounding of any kind is listed after a run that falls short, and only then" (seed: u64) {
  var rng = random.new(seed)
  (rise, far) = (magnitude(-4.0, -1.5, edit rng), magnitude(4.0, 6.0, edit rng))
  expect_only_rounding(0.0, 1.0, x => x.pow(rise - 1.0))
  expect_only_rounding(-1.0, 0.0, x => (1.0 + x).pow(rise - 1.0))
  expect_only_rounding(1.0, infinity, x => x.pow(-1.0 - rise))
  expect_only_rounding(far, far + 1.0, x => x - far)
  expect_only_rounding(0.0, 1.0, x => 1e-311 * (rise + x))
}

fn expect_only_rounding(low: F64, high: F64, f: fn(F64) -> F64) {
  exact = Tolerance { absolute: 0.0, relative: 0.0 }
  var integral = Integral.new(low, high, [], [])
  for _ in 0..2 {
    expect integral.refine(six_digits, plenty, f).outcome == :converged
    expect integral.resistant_places().is_empty()

    expect integral.refine(exact, plenty, f).outcome == :stuck
    expect integral.resistant_places().any(place => place.reason == :resolution)
  }
}

test "rounding is listed when the calls run out, and a refused run leaves the places alone" {
  var integral = Integral.new(0.0, 2.0, [1.0], [])
  _ = integral.refine(usual, 23, x => x.pow(-0.9))
  [place] = integral.resistant_places() else panic("one")
  expect place.reason == :resolution and place.low == 0.0 and place.high == 1.0

  expect integral.refine(usual, plenty, x => x.pow(-0.9)).outcome == :converged
  expect integral.refine(usual, -1, x => x.pow(-0.9)) fails :bad_budget
  expect integral.resistant_places().is_empty()
}

test "a formula's own rounding lists no place near the top of a density that converged" {
  for freedom in 100..=1000 by 5 {
    mean = F64(freedom)
    (answer, places) = report(0.0, infinity, [], x => chi_squared(mean, x))
    expect is_about(answer, 1.0) and not places.any(place => place.low <= mean <= place.high)
  }
}

test "a flaw that's pinned down as far as doubles allow is listed, though the run converged" {
  var integral = Integral.new(1e4, 1e4 + 1.0, [], [])
  _ = integral.refine(tight, plenty, x => if x < 1e4 + 0.3 { 1.0 } else { 0.0 })
  expect integral.refine(two_places, 0, _ => 0.0).outcome == :converged

  [place] = integral.resistant_places() else panic("one")
  expect place.reason == :resolution and place.low < 1e4 + 0.3 < place.high
}

test "a density's steep side isn't listed as a place" {
  (mean, deviation, corners) =
    each((170.0, 7.0, []), (37.0, 0.4, []), (500.0, 10.0, []), (1000.0, 1.0, [1000.0]))
  (answer, places) = report(-infinity, infinity, corners, x => bell(mean, deviation, x))
  expect is_about(answer, 1.0) and places.is_empty()
}

test "nor are the sides of a chi-squared density" {
  (answer, places) = report(0.0, infinity, [], x => chi_squared(1000.0, x))
  expect is_about(answer, 1.0) and places.is_empty()
}

test "a density that's cut off lists the cut, and not its other side" {
  (answer, places) =
    report(-infinity, infinity, [], x => if x < 180.3 { bell(170.0, 7.0, x) } else { 0.0 })
  expect answer.outcome == :converged and answer.area.is_near(0.92941237, 2e-8)

  [cut] = places else panic("one")
  expect cut.reason == :rough and cut.low < 180.3 < cut.high and cut.high - cut.low < 0.01
}

// Returns a mean from 10 to 1,000, and a deviation from 0.5% to 10% of it.
fn draw_bell(edit rng: random.Rng) -> (F64, F64) {
  mean = magnitude(1.0, 3.0, edit rng)
  (mean, mean * magnitude((0.005).log10(), -1.0, edit rng))
}

test "fewer than 1 in 20 drawn densities that converge list a place, named or not" {
  (shape, is_named) = (each(Density.normal, Density.gumbel, Density.student), each(false, true))
  var rng = random.new(4), converged = 0, listed = 0
  for _ in 0..1000 {
    (mean, deviation) = draw_bell(edit rng)
    corners: List<F64> = if is_named { [mean] } else { [] }
    (answer, places) = report(-infinity, infinity, corners, x => shape.at((x - mean) / deviation))
    if answer.outcome != :converged { continue }

    converged += 1
    if not places.is_empty() { listed += 1 }
  }

  expect converged > 800 and 20 * listed < converged
}

test "nor do as many heavy tails or fading waves" {
  is_wave = each(false, true)
  var rng = random.new(5), listed = 0
  for _ in 0..200 {
    (scale, shape) = (magnitude(0.0, 2.0, edit rng), magnitude(-1.0, 0.7, edit rng))
    (answer, places) = report(0.0, infinity, [], x => {
      if is_wave { (-x / scale).exp() * x.sin() } else { lomax(shape, x / scale) }
    })

    expect answer.outcome == :converged
    if not places.is_empty() { listed += 1 }
  }

  expect listed < 10
}

test "a steep side isn't listed when a flaw elsewhere stops the run" {
  outcome = each(Outcome.stuck, Outcome.out_of_calls)
  (answer, places) = report(-1.0, infinity, [], x => {
    if x > 0.0 { return bell(170.0, 7.0, x) }
    if outcome == :stuck { F64.nan() } else { 1e-3 * (1e12 * x).sin() }
  })

  expect answer.outcome == outcome and not places.is_empty()
  expect places.all(place => place.high <= 0.0)
}

test "a jump, a corner or a pole on a density's side is listed, and nothing far from it" {
  flaw = each(0..5)
  var rng = random.new(6)
  for _ in 0..100 {
    (mean, deviation) = draw_bell(edit rng)
    at = mean + deviation * (6.0 * rng.float() - 3.0)
    (_, places) = report(-infinity, infinity, [mean], x => {
      offset = (x - at) / deviation
      factor = match flaw {
        0 => if offset < 0.0 { 1.0 } else { 0.0 }
        1 => if offset < 0.0 { 1.0 } else { 1.1 }
        2 => max(offset, 0.0)
        3 => 1.0 / offset.abs().sqrt()
        else => 1.0 / offset.abs()
      }

      factor * bell(mean, deviation, x)
    })

    expect places.any(place => place.low <= at <= place.high)
    expect places.all(place => at - deviation < place.low and place.high < at + deviation)
  }
}

test "a corner, a divergence and a wave that uses up the budget are listed" {
  (laplace, corners) = report(-infinity, infinity, [], x => Density.laplace.at(x - 0.3))
  [corner] = corners else panic("one")
  expect is_about(laplace, 1.0) and corner.reason == :rough and corner.low < 0.3 < corner.high

  (harmonic, tails) = report(1.0, infinity, [], x => 1.0 / x)
  expect harmonic.outcome == :stuck
  expect tails.any(place => place.reason == :divergent and place.high == infinity)

  (sinc, waves) = report(0.0, infinity, [], x => x.sin() / x)
  expect sinc.outcome == :out_of_calls and waves.any(place => place.reason == :rough)
}

test "noise or fast waves that use up the budget hold most of the error in their places" {
  (level, speed) = (each(0.0, 1.0, 1000.0), each(1e6, 1e9, 1e17))
  (answer, places) = report(0.0, 1.0, [], x => level + (speed * x).sin())
  expect answer.outcome == :out_of_calls and places.sum(place => place.error) >= answer.error / 2.0
}

test "rounding noise is still listed when a run is stuck" {
  var integral = Integral.new(0.0, 2.0, [1.0], [])
  noise_only = Tolerance { absolute: 1e-12, relative: 0.0 }
  _ = integral.refine(tight, 30_000, x => if x < 1.0 { trig_noise(x * 1e3) } else { F64.nan() })
  answer = integral.refine(noise_only, 0, _ => 0.0)
  places = integral.resistant_places().filter(place => place.high <= 1.0)
  rows = integral.running_totals().filter(row => row.high <= 1.0)
  expect answer.outcome == :stuck
  expect places.sum(place => place.error) > 0.9 * rows.sum(row => row.error)
}

test "places are whole rows, in order, with those rows' error" (kind: Kind, flaw: Flaw, seed: u64) {
  var rng = random.new(seed)
  subject = Subject.draw(kind, flaw, edit rng)
  (integral, answer) = draw_run(subject, rng.below(10_000), edit rng)
  (rows, places) = (integral.running_totals(), integral.resistant_places())

  for index, place in places {
    inside = rows.filter(row => place.low <= row.low and row.high <= place.high)
    expect inside.first()?.low == place.low and inside.last()?.high == place.high
    expect place.error == inside.sum(row => row.error) and place.error > 0.0
    if places.get(index + 1) is some(next) {
      expect place.high < next.low or (place.high == next.low and place.reason != next.reason)
    }
  }

  // Whatever leaves the area unknown for good is named.
  for row in rows {
    if answer.outcome == :stuck and row.error == infinity {
      expect places.any(place => place.low <= row.low and row.high <= place.high)
    }
  }
}

test "nothing but rounding resists in a drawn function that's smooth" (seed: u64) {
  var rng = random.new(seed)
  for kind in [Kind.wave, :bell, :cauchy] {
    subject = Subject.draw(kind, :flawless, edit rng)
    (integral, answer) = draw_run(subject, 100_000, edit rng)
    places = integral.resistant_places()
    expect answer.outcome != :converged or places.is_empty()
    expect places.all(
      place => place.reason == :resolution
        and place.error < 100.0 * F64.epsilon() * subject.height.abs()
    )
  }
}

test "a jump or a pole that wasn't named is in a place, and no place is far from it" (seed: u64) {
  var rng = random.new(seed)
  for (kind, flaw) in [(Kind.jump, Flaw.flawless), (:wave, :pole), (:bell, :pole)] {
    subject = Subject.draw(kind, flaw, edit rng)
    at = if flaw == :pole { subject.flaw_at } else { subject.center }
    (integral, answer) = draw_run(subject, 100_000, edit rng)
    places = integral.resistant_places()

    // Now and then a jump is pinned down until its error is negligible.
    row = integral.running_totals().first_where(each => at <= each.high) else panic("it's in range")
    is_negligible = row.error <= 100.0 * F64.epsilon() * answer.area.abs()
    expect places.any(place => place.low <= at <= place.high) == not is_negligible
    expect places.all(place => at - 1e-2 < place.low and place.high < at + 1e-2)
    expect (answer.error == infinity) == (flaw == :pole)
  }
}

test "a stretch that isn't finite is one place, with the stretch's own ends" (
  is_nan: Bool,
  seed: u64,
) {
  expect_stretch_is_one_place(is_nan, seed)
}

test "so it is when a fast wave's noise uses up the budget" {
  expect_stretch_is_one_place(false, 13822153582992365537)
}

fn expect_stretch_is_one_place(is_nan: Bool, seed: u64) {
  var rng = random.new(seed)
  for kind in [Kind.wave, :kink, :logarithm] {
    flaw: Flaw = if is_nan { :nan_stretch } else { :infinite_stretch }

    // It's wider than the gap between any two nodes.
    subject = Subject { ..Subject.draw(kind, flaw, edit rng), flaw_size: 0.04 }
    (integral, answer) = draw_run(subject, 100_000, edit rng)
    [place] = integral.resistant_places().filter(each => each.error == infinity) else panic("one")

    expect place.reason == :not_finite

    // A fast wave's rounded phase is noise, which the finest tolerances spend any budget on.
    if kind == :wave and answer.outcome == :out_of_calls {
      var relaxed = copy integral
      loosest = Tolerance { absolute: 0.0, relative: 1e-7 }
      expect relaxed.refine(loosest, 0, x => subject.at(x)).outcome == :stuck
    } else {
      expect answer.outcome == :stuck
    }

    // The outer 0.22% of the piece on either side is only probed, and ignores such values.
    rows = integral.running_totals()
    (low, high) = (subject.flaw_at - subject.flaw_size, subject.flaw_at + subject.flaw_size)
    left = rows.first_where(row => row.high == place.low) else panic("a row is on its left")
    right = rows.first_where(row => row.low == place.high) else panic("a row is on its right")
    expect low - 1e-11 <= place.low <= low + 0.0022 * (left.high - left.low)
    expect high - 0.0022 * (right.high - right.low) <= place.high <= high + 1e-11
  }
}

test "a pole in a narrow part is listed, though its piece of the whole was never split" {
  at = 3.1e-100
  var integral = Integral.new(0.0, 1.0, [], [])
  answer = integral.part(1e-100, 5e-100, usual, plenty, x => 1.0 + 1e-100 / (x - at).abs())
  expect answer.outcome == :stuck
    and answer.error == infinity
    and integral.running_totals().size == 1
  expect integral.resistant_places()
    .any(place => place.low < at < place.high and place.error == infinity)
}

test "a jump is pinned down in the places after a part" {
  var integral = Integral.new(0.0, 1.0, [], [])
  answer = integral.part(
    0.299999,
    0.300002,
    Tolerance { ..usual, relative: 1e-6 },
    plenty,
    x => if x < 0.3 { 1.0 } else { 1.1 },
  )
  expect finds_rounded(answer, (0.3 - 0.299999) + 1.1 * (0.300002 - 0.3))

  [jump] = integral.resistant_places() else panic("one")
  expect 0.3 - 1e-10 < jump.low < 0.3 < jump.high < 0.3 + 1e-10
}

test "a part and a quantile each count as the latest run for the places" {
  var integral = Integral.new(0.0, 1.0, [], [])
  exact = Tolerance { absolute: 0.0, relative: 0.0 }
  is_part = each(true, false)
  for (tolerance, budget) in [(usual, plenty), (exact, 0), (usual, 0)] {
    if is_part {
      _ = integral.part(0.0, 0.7, tolerance, budget, x => x.pow(-0.9))
    } else {
      _ = integral.quantile(0.5, :below, tolerance, budget, x => x.pow(-0.9))
    }

    expect integral.resistant_places().is_empty() == (tolerance == usual)
  }
}

test "a negative quantile lists rounding, as a run that's out of calls does" {
  var integral = Integral.new(0.0, 2.0, [1.0], [])
  first =
    integral.quantile(0.5, :below, usual, plenty, x => if x < 1.0 { x.pow(-0.9) } else { -1.0 })
  [place] = integral.resistant_places() else panic("one")
  expect first.outcome == :negative and first.calls == 46
  expect place.low == 0.0 and place.high == 1.0 and place.reason == :resolution

  expect finds(integral.refine(usual, plenty, _ => panic("called")), 9.0)
  expect integral.resistant_places().is_empty()

  expect integral.quantile(0.5, :below, usual, plenty, _ => panic("called")).outcome == :negative
  expect integral.resistant_places() == [place]
}

test "after stuck, the infinite errors that a run was about are listed" (
  kind: Kind,
  flaw: Flaw,
  seed: u64,
) {
  var rng = random.new(seed)
  (subject, earlier) = draw_history(kind, flaw, edit rng)
  request = draw_request(subject, edit rng)
  var integral = earlier
  reply = ask(edit integral, request, usual, 10_000, x => subject.at(x))
  if reply.outcome != :stuck { return }

  places = integral.resistant_places()
  for index in 1..places.size { expect places[index - 1].high <= places[index].low }

  (low, high) = if request is :between(from, to) { (from, to) } else { (-infinity, infinity) }
  for row in integral.running_totals() {
    if row.error == infinity and low <= row.low and row.high <= high {
      expect places.any(place => place.low <= row.low and row.high <= place.high)
    }
  }

  if request is :between(_, _) and reply.numbers[1] == infinity {
    expect places.any(place => place.low < high and low < place.high and place.error == infinity)
  }
}
