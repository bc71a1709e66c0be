// Bad arguments are refused, with no call and no change.

import /integrals { Integral, Problem, Tolerance }
import ./functions { normal }
import ./helpers { plenty, tight, usual, whole_line }

test "bad arguments are refused" {
  nan = F64.nan()
  expect Integral.new(1.0, 0.0, [], []) fails :bad_range
  expect Integral.new(nan, 0.0, [], []) fails :bad_range
  expect Integral.new(0.0, 1.0, [nan], []) fails :bad_point
  expect Integral.new(0.0, 1.0, [], [nan]) fails :bad_point

  var integral = Integral.new(0.0, 1.0, [], [])
  expect integral.refine(Tolerance { ..tight, absolute: -1.0 }, 9, normal) fails :bad_tolerance
  expect integral.refine(Tolerance { ..tight, relative: nan }, 9, normal) fails :bad_tolerance
  expect integral.refine(tight, -1, normal) fails :bad_budget
}

test "a refused part makes no call, and changes nothing" {
  var integral = whole_line()
  _ = integral.part(0.3, 4.0, usual, 100, normal)
  (rows, places) = (integral.running_totals(), integral.resistant_places())

  expect integral.part(2.0, 1.0, usual, plenty, _ => panic("called")) fails :bad_range
  expect integral.part(F64.nan(), 1.0, usual, plenty, _ => panic("called")) fails :bad_point
  expect integral.part(1.0, F64.nan(), usual, plenty, _ => panic("called")) fails :bad_point
  expect integral.part(0.0, 1.0, usual, -1, _ => panic("called")) fails :bad_budget
  expect integral.part(
    0.0,
    1.0,
    Tolerance { ..usual, absolute: -1.0 },
    99,
    _ => panic("called"),
  ) fails :bad_tolerance
  expect integral.running_totals() == rows and integral.resistant_places() == places
}

test "a refused quantile makes no call, and changes nothing" {
  var integral = whole_line()
  _ = integral.refine(usual, 100, normal)
  (rows, places) = (integral.running_totals(), integral.resistant_places())

  for share in [0.0, 1.0, F64.nan(), -0.5, 2.0] {
    expect integral.quantile(share, :below, usual, plenty, _ => panic("called")) fails :bad_share
  }

  expect integral.quantile(0.5, :below, usual, -1, _ => panic("called")) fails :bad_budget
  expect integral.quantile(
    0.5,
    :above,
    Tolerance { ..usual, relative: -1.0 },
    99,
    _ => panic("called"),
  ) fails :bad_tolerance
  expect integral.running_totals() == rows and integral.resistant_places() == places
}

test "a quantile with its height is refused as a plain one is, with no call" {
  (share, relative, budget, problem) = each(
    (0.0, 1e-8, plenty, Problem.bad_share),
    (1.0, 1e-8, plenty, Problem.bad_share),
    (F64.nan(), -1.0, -1, Problem.bad_share),
    (0.5, -1.0, plenty, Problem.bad_tolerance),
    (0.5, 1e-8, -1, Problem.bad_budget),
  )
  tolerance = Tolerance { ..usual, relative }
  _ = whole_line()
      .quantile_with_height(share, :below, tolerance, budget, _ => panic("called")) catch refusal {
    expect refusal == problem
    return
  }

  panic("it wasn't refused")
}

test "of several bad arguments, a part's ends are refused first, and the budget last" {
  var integral = Integral.new(0.0, 1.0, [], [])
  bad = Tolerance { absolute: -1.0, relative: -1.0 }
  expect integral.part(F64.nan(), 1.0, bad, -1, _ => panic("called")) fails :bad_point
  expect integral.part(1.0, 0.0, bad, -1, _ => panic("called")) fails :bad_range
  expect integral.part(0.0, 1.0, bad, -1, _ => panic("called")) fails :bad_tolerance
  expect integral.refine(bad, -1, _ => panic("called")) fails :bad_tolerance
}
