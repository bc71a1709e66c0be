// Chooses where a range is first cut.

import ./span { Span }

// Returns the points to cut at, besides the singular ones. Some may be outside the range, or
// repeat.
pub fn choose(range: Span, corners: [F64], singular: [F64]) -> List<F64> {
  fixed = singular + [range.low, range.high]
  named = (corners + fixed).filter(x => range.low <= x <= range.high)
  roomy_corners(corners + cuts_at_zero(named), fixed)
}

// A probe beside zero is too far out to show what happens at a point that's much closer than this.
const near_zero = 1e-12

// Returns zero, and the mirror image of the closest named point if that's near it. Whatever happens
// at that point may reach across zero.
fn cuts_at_zero(named: [F64]) -> List<F64> {
  near = named.filter(x => 0.0 < x.abs() < near_zero)
  if near.min_by(x => x.abs()) is some(closest) { [0.0, -closest] } else { [0.0] }
}

// Drops each corner that would leave a piece with no double inside, whose area couldn't be known.
// That's easily done, as by naming both 0.3 and 0.1 + 0.2.
fn roomy_corners(corners: [F64], fixed: [F64]) -> List<F64> {
  (all_cuts, fixed_cuts) = ((corners + fixed).sorted(), fixed.sorted())
  corners.filter(
    x => not has_sorted(all_cuts, x.nextafter(F64.infinity()))
      and not has_sorted(fixed_cuts, x.nextafter(-F64.infinity()))
  )
}

fn has_sorted(sorted: [F64], x: F64) -> Bool {
  sorted.get(sorted.partition_point(each => each < x)) == x
}
