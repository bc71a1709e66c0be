// How a run ends.

pub type Outcome =
  // The estimated error meets the tolerance.
  | converged
  // The budget ran out before the estimated error met the tolerance. Refine again to go on.
  | out_of_calls
  // The estimated error doesn't meet the tolerance, and more calls wouldn't make it.
  | stuck
  // It would have converged, but the function has returned nothing but 0, so any peak was missed.
  // Name a point near the peak as a corner, or accept the 0.
  | only_zeros
  // The function has returned a value below 0, so it has no quantiles. Only a quantile ends so.
  | negative
