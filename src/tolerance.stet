// Says when an estimate is good enough, and when it never will be.

import ./tally { Sums }

// An answer is good enough if its estimated error is at most `absolute`, or at most `relative`
// times the size of its area.
pub data Tolerance { absolute: F64, relative: F64 }

pub fn Tolerance.accepts(self, area: F64, error: F64) -> Bool {
  area.is_finite() and error.is_finite() and (error <= @absolute or error <= @relative * area.abs())
}

pub fn Tolerance.is_as_tight_as(self, other: Tolerance) -> Bool {
  @absolute <= other.absolute and @relative <= other.relative
}

// A piece whose error is less than this share of the pieces' areas, taken without their signs, has
// about as little as rounding allows.
pub const negligible_share = 100.0 * F64.epsilon()

// Once the closed pieces alone break the tolerance, the open ones are still refined until they're
// the smaller part of the error. Beside an infinite error, they're refined to the tolerance.
pub fn is_hopeless(total: Sums, tolerance: Tolerance) -> Bool {
  if not total.closed_error.is_finite() { return tolerance.accepts(total.area, total.open_error) }

  // The open pieces, or the rounding of the sum, may yet add to the area, and a relative tolerance
  // would grow with it.
  largest_area = (total.area.abs() + total.open_error) * (1.0 + negligible_share)
  total.open_error <= total.closed_error and not tolerance.accepts(largest_area, total.closed_error)
}
