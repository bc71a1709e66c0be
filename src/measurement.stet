// What's known of a piece's area, and what's still in doubt.

import ./evidence { Evidence, Sample, has_one_at }
import ./peak { Climb }

// What was learned about a piece, besides its area and error.
pub type Finding =
  // Only rounding is left in its error.
  | settled
  | smooth
  // The nodes don't resolve the function.
  | rough
  // There may be a peak or a pole between two samples.
  | hidden_peak
  // It grows like 1 / x, or faster, toward one end.
  | divergent
  // Some values weren't finite, or their sum wasn't.
  | partly_undefined
  // No value was finite.
  | undefined
  | not_measured
  // There's no double inside it.
  | no_room

pub data Measurement { area: F64, error: F64, finding: Finding, doubt: Doubt? = none }

// A piece that couldn't be measured adds nothing to the area, and makes the error infinite.
pub fn unknown(finding: Finding) -> Measurement {
  Measurement { area: 0.0, error: F64.infinity(), finding }
}

// Until the top of a peak is found, nothing bounds the piece's area.
pub fn climbing(climb: Climb) -> Measurement {
  Measurement { ..unknown(:hidden_peak), doubt: :slope(climb) }
}

// What has to be found out about a piece before it's split.
pub type Doubt =
  // Most of the error is due to this sample, which may only be a single odd point.
  | suspect(Sample)
  // A value stands out, and the top of its peak is being sought.
  | slope(Climb)
  // A pole's power law has yet to be checked at this point.
  | witness(F64)

// Returns the most calls that looking into it takes at a time.
pub fn Doubt.cost(self) -> Int {
  match self {
    :suspect(_) => 2
    :slope(_) | :witness(_) => 1
  }
}

// Looking into it makes a call, drops a sample, or settles one for good.
pub spec fn Doubt.is_new(self, evidence: Evidence) -> Bool {
  match self {
    :suspect(sample) => has_one_at(evidence.samples, sample.x)
    :slope(climb) => climb.is_new(evidence)
    :witness(_) => true
  }
}
