# Notes

## Open questions about the spec
- **Is the call budget for one run or for the integral's whole life?** It's taken to be for one
  run, so that "continuing later" is a matter of granting more calls.
- **What does a range with `low > high` mean?** It's refused, and not read as a negative area,
  since in a statistics program it's nearly always a slip.
- **Should a probe's NaN or infinity count as a value that shows the answer wrong?** It's ignored,
  since sound formulas give those very close to an end. So a short stretch of them that lies across a
  split, or at an end, goes unreported.

## Rules that must always hold
1. The pieces cover my range, with no gap and no overlap.
2. My function is never called at a point that I declared singular, or outside my range.
3. My function is never called more often than my budget allows.
4. I'm told "converged" only if the estimated error meets my tolerance. If the budget ran out
   first, I'm told that.
5. The estimated error doesn't flatter the answer, and an integral that diverges isn't passed off
   as a number, as far as sampling can tell.
6. Stopping and continuing later costs me nothing: I get the same answer for the same calls.
7. I'm never told "converged" with an area and error that a value my function returned shows to be
   wrong.
8. Where the calls show the slope of a peak, it's followed up, however small the values are. A
   single odd point still converges, and so does rounding noise under an absolute tolerance.
9. I'm told `only_zeros` exactly when the run would have converged, my function has been called, and
   it has returned nothing but 0 in the integral's life.
10. I'm not told "stuck" when more steps would have met my tolerance.
11. A run ends, if each call of my function does.

## Other rules
- A range that has zero inside it is always cut there, as if zero were a corner.
- A corner that's the very next double to another named point or to an end is dropped. Two
  singular points or ends that close leave a piece that can't be sampled, so the error is infinite.
- Besides its nodes, each piece is probed just inside each end, which can be the very next double
  to a named point, or about 1e16 times as far out as a tail's start. A probe that gives NaN or
  infinity is ignored.
- A value that's off a piece's curve counts as if the function were that far off from one node to
  the next. If that's more than the piece's error, the error becomes 100 times that. A node's NaN or
  infinity makes it infinite, even once the piece has been split.
- Where one value is behind most of a piece's error, the doubles on either side of it are called. If
  both are 100 times as close to the curve, it's a single odd point, and is ignored.
- The calls show a slope where the function's size falls to under a tenth of some value on both
  sides of it, with at most two of the piece's own samples before it does. A piece's end counts as a
  fall, unless a power law fits there. The top is then sought a call at a time, which may go closer
  to an end than a probe does, and the error is infinite meanwhile.
- A slope isn't followed up if it's within a factor of ten of a top that was already found in that
  piece, or in one that it was split from. That's what lets noise converge.
- For `only_zeros`, -0 is 0. NaN isn't, and nor is a value that was ignored as a single odd point.
- An infinite tail is split at most 200 times, which takes it about 1e60 times as far out as its
  last named point (or as 1). Further out, ordinary formulas overflow to 0 and would hide a
  divergence. Naming a corner further out moves this horizon.
- A place has resisted if it diverges, isn't finite or has no double inside, or if its error is more
  than 100 roundings of the whole area and it either can't be improved, or is still rough or may hide
  a peak after 8 splits. So rounding alone can make a fast wave or a narrow peak resist.
- The tolerance is out of reach when the pieces that can't be improved break it, even if the area
  grew by all of the others' error and by 100 roundings. Those others are still refined until they're
  the smaller part of the error, and only then is the answer "stuck".
- The value at the very point of a split is in neither half. Their probes stand in for it.
