// The tolerances, integrals and checks that tests on several subjects share.

import /integrals { Answer, Integral, Quantile, Tolerance }

pub const infinity = F64.infinity()

// A budget that few runs use up.
pub const plenty = 100_000

pub const two_places = Tolerance { absolute: 1e-2, relative: 0.0 }
pub const six_digits = Tolerance { absolute: 0.0, relative: 1e-6 }
pub const usual = Tolerance { absolute: 0.0, relative: 1e-8 }
pub const with_absolute = Tolerance { absolute: 1e-8, relative: 1e-8 }
pub const tight = Tolerance { absolute: 0.0, relative: 1e-10 }

pub fn within(relative: F64) -> Tolerance { Tolerance { absolute: 0.0, relative } }

pub fn whole_line() -> Integral { Integral.new(-infinity, infinity, [], []) }

pub fn integrate(low: F64, high: F64, f: fn(F64) -> F64) -> Answer {
  integrate_to(tight, low, high, f)
}

pub fn integrate_to(tolerance: Tolerance, low: F64, high: F64, f: fn(F64) -> F64) -> Answer {
  var integral = Integral.new(low, high, [], [])
  integral.refine(tolerance, plenty, f)
}

// It converged, and the truth is within the error that it gave.
pub fn finds(answer: Answer, truth: F64) -> Bool {
  answer.outcome == :converged and answer.area.is_near(truth, answer.error)
}

// The same, for a truth that may be rounded in its 14th digit. Use `finds` wherever it passes.
pub fn finds_rounded(answer: Answer, truth: F64) -> Bool {
  answer.outcome == :converged and answer.area.is_near(truth, answer.error + 1e-13 * truth.abs())
}

// It converged, to seven digits of the truth.
pub fn is_about(answer: Answer, truth: F64) -> Bool {
  answer.outcome == :converged and answer.area.is_near(truth, 1e-7 * truth.abs())
}

// Its bounds hold the truth, which may be off by a share of itself, usually in its 14th digit.
pub fn holds(found: Quantile, truth: F64, share: F64 = 1e-13) -> Bool {
  rounding = share * truth.abs()
  found.low <= found.point <= found.high and found.low - rounding <= truth <= found.high + rounding
}
