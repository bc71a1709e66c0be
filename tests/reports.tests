// Checks the running totals and the places that resisted against what's known of drawn functions.

import random
import /integrals { Tolerance }
import ./helpers { infinity }
import ./requests { draw_run }
import ./subjects { Flaw, Kind, Subject }

test "places are whole rows, in order, with those rows' error" (kind: Kind, flaw: Flaw, seed: u64) {
  var rng = random.new(seed)
  subject = Subject.draw(kind, flaw, edit rng)
  (integral, answer) = draw_run(subject, rng.below(10_000), edit rng)
  (rows, places) = (integral.running_totals(), integral.resistant_places())

  for index, place in places {
    inside = rows.filter(row => place.low <= row.low and row.high <= place.high)
    expect inside.first()?.low == place.low and inside.last()?.high == place.high
    expect place.error == inside.sum(row => row.error) and place.error > 0.0
    if places.get(index + 1) is some(next) {
      expect place.high < next.low or (place.high == next.low and place.reason != next.reason)
    }
  }

  // Whatever leaves the area unknown for good is named.
  for row in rows {
    if answer.outcome == :stuck and row.error == infinity {
      expect places.any(place => place.low <= row.low and row.high <= place.high)
    }
  }
}

test "nothing but rounding resists in a drawn function that's smooth" (seed: u64) {
  var rng = random.new(seed)
  for kind in [Kind.wave, :bell, :cauchy] {
    subject = Subject.draw(kind, :flawless, edit rng)
    (integral, answer) = draw_run(subject, 100_000, edit rng)
    places = integral.resistant_places()
    expect answer.outcome != :converged or places.is_empty()
    expect places.all(
      place => place.reason == :resolution
        and place.error < 100.0 * F64.epsilon() * subject.height.abs()
    )
  }
}

test "a jump or a pole that wasn't named is in a place, and no place is far from it" (seed: u64) {
  var rng = random.new(seed)
  for (kind, flaw) in [(Kind.jump, Flaw.flawless), (:wave, :pole), (:bell, :pole)] {
    subject = Subject.draw(kind, flaw, edit rng)
    at = if flaw == :pole { subject.flaw_at } else { subject.center }
    (integral, answer) = draw_run(subject, 100_000, edit rng)
    places = integral.resistant_places()

    // Now and then a jump is pinned down until its error is negligible.
    row = integral.running_totals().first_where(each => at <= each.high) else panic("it's in range")
    is_negligible = row.error <= 100.0 * F64.epsilon() * answer.area.abs()
    expect places.any(place => place.low <= at <= place.high) == not is_negligible
    expect places.all(place => at - 1e-2 < place.low and place.high < at + 1e-2)
    expect (answer.error == infinity) == (flaw == :pole)
  }
}

test "a stretch that isn't finite is one place, with the stretch's own ends" (
  is_nan: Bool,
  seed: u64,
) {
  expect_stretch_is_one_place(is_nan, seed)
}

test "so it is when a fast wave's noise uses up the budget" {
  expect_stretch_is_one_place(false, 13822153582992365537)
}

fn expect_stretch_is_one_place(is_nan: Bool, seed: u64) {
  var rng = random.new(seed)
  for kind in [Kind.wave, :kink, :logarithm] {
    flaw: Flaw = if is_nan { :nan_stretch } else { :infinite_stretch }

    // It's wider than the gap between any two nodes.
    subject = Subject { ..Subject.draw(kind, flaw, edit rng), flaw_size: 0.04 }
    (integral, answer) = draw_run(subject, 100_000, edit rng)
    [place] = integral.resistant_places().filter(each => each.error == infinity) else panic("one")

    expect place.reason == :not_finite

    // A fast wave's rounded phase is noise, which the finest tolerances spend any budget on.
    if kind == :wave and answer.outcome == :out_of_calls {
      var relaxed = copy integral
      loosest = Tolerance { absolute: 0.0, relative: 1e-7 }
      expect relaxed.refine(loosest, 0, x => subject.at(x)).outcome == :stuck
    } else {
      expect answer.outcome == :stuck
    }

    // The outer 0.22% of the piece on either side is only probed, and ignores such values.
    rows = integral.running_totals()
    (low, high) = (subject.flaw_at - subject.flaw_size, subject.flaw_at + subject.flaw_size)
    left = rows.first_where(row => row.high == place.low) else panic("a row is on its left")
    right = rows.first_where(row => row.low == place.high) else panic("a row is on its right")
    expect low - 1e-11 <= place.low <= low + 0.0022 * (left.high - left.low)
    expect high - 0.0022 * (right.high - right.low) <= place.high <= high + 1e-11
  }
}
