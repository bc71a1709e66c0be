# Notes

## Open questions about the spec
1. Should a part or a quantile that converged be sure to converge again? Only the whole is, by rule 21. So beside a
   noisy pole, a tighter run can leave a part or a quantile `stuck` at a tolerance that it had met.
2. Does a stretch of infinity just beside an end show that the whole's answer was wrong? `x / (exp(x / 5) - 1)` has
   one, which the probe ignores. If a later run's nodes reach it, rule 7 comes first, and the error is infinite for good.

## Rules that must always hold
A run is for the whole, a part or a quantile. What's said of a quantile holds for one with its height.

1. The pieces cover my range, with no gap and no overlap.
2. My function is never called at a point that I declared singular, or outside my range.
3. A run never calls my function more often than its budget allows. The budget is for that one run.
4. I'm told "converged" only if the estimated error meets my tolerance. If the budget ran out
   first, I'm told that.
5. The estimated error doesn't flatter the answer, and an integral that diverges isn't passed off
   as a number, as far as sampling can tell.
6. Stopping and continuing later costs me nothing: I get the same answer, table and places for the
   same calls. An unfinished request goes on from where it stopped, whatever runs came between and
   however many others are unfinished. One that made no call changes nothing for it.
7. I'm never told "converged" with an area, an error or bounds that a value my function returned shows
   to be wrong. The exception is a probe's NaN, or its infinity at a finite end or beside a split, which is
   ignored even if a node at the split gave the same.
8. Where the calls show the slope of a peak, it's followed up, however small the values are. A
   single odd point still converges, and so does rounding noise under an absolute tolerance.
9. I'm told `only_zeros` exactly when the run would have converged, my function has been called, and
   it has returned nothing but 0 in the integral's life.
10. I'm not told "stuck" when more steps would have met my tolerance.
11. A run ends, if each call of my function does.
12. After a run that converged, no place is listed for rounding alone.
13. If a run is "stuck" and some piece's error is infinite, that piece is in a listed place. After a
    part, that's only so of the infinite errors inside it.
14. A quantile's bounds hold the true point, whatever the outcome, as far as sampling can tell.
    Always, low ≤ point ≤ high, all within my range or at its ends.
15. A flaw outside a part doesn't stop it from converging, or use up its budget.
16. Asking for a part or a quantile doesn't spoil an integral, however close a point is to an earlier
    one, a named one or an end. But rule 7 comes first: see what a part finds, below.
17. Repeating a request straight after it converged makes no call and gives the same answer.
18. Once my function has returned a value below 0, a quantile is `negative` and takes no further step.
19. A height that isn't NaN is exactly what my function returns at the point given.
20. A program that never asks for a height makes no call for one, and its answers owe nothing to one.
21. A whole that met a tolerance meets it again, whatever runs came between, unless a later value shows
    that its answer was wrong.
22. Nothing that my function returns, and no order of requests, aborts my program.

## Other rules
- A range with `low > high` is refused, and not read as a negative area.
- A range that has zero inside it is always cut there, as if zero were a corner. If any other
  named point or end is within 1e-12 of zero, the range is also cut at minus the closest one.
- A corner that's the very next double to another named point or to an end is dropped. Two
  singular points or ends that close leave a piece that can't be sampled, so the error is infinite.
- Besides its nodes, each piece is probed just inside each end, which can be the very next double
  to a named point, or about 1e16 times as far out as a tail's start. A probe that gives NaN is
  ignored, and so is one that gives infinity, unless it's far out in a tail. So a function that's 1
  from 0 to 1, but NaN or infinite from 0.499 to 0.501, converges to 1.
- A power law is trusted beyond its probe, so `pow(x + 1e-40, -0.9)` from 0 to 1 converges to 10, and
  not 9.999, unless 1e-40 is named.
- Before its probe, a pole's power law is checked by up to two more calls, unless the nodes follow it to
  within rounding. The error is infinite meanwhile, and their NaN or infinity counts as a node's does. The law
  is dropped if two values there are ten times off it, or ten times as near to the probe's value as to it.
- An end or a named point that isn't zero, but is within a thousandth of it (or of its piece's width,
  if that's less than 1), is probed once more, at the very next double.
- If my function gives two values at one point, a piece may keep either.
- A value that's off a piece's curve counts as if the function were that far off from one node to
  the next, or over 1,000 factors of e if a part found it far beyond a tail's probe.
  If that's more than the piece's error, the error becomes 100 times that. A node's NaN or
  infinity makes it infinite, even once the piece has been split, unless it's at the split itself.
- Where one value is behind most of a piece's error, the doubles on either side of it are called. If
  both are 100 times as close to the curve, it's a single odd point, and is ignored.
- The calls show a slope where the function's size falls to under a tenth of some value on both
  sides of it, with at most two of the piece's own samples before it does. A piece's end counts as a
  fall, unless a power law holds there. The top is then sought a call at a time, which may go closer
  to an end than a probe does, and the error is infinite meanwhile.
- A slope isn't followed up if it's within a factor of ten of a top that was already found in that
  piece, or in one that it was split from. That's what lets noise converge.
- For `only_zeros`, -0 is 0. NaN isn't, and nor is a value that was ignored as a single odd point.
- An infinite tail is split at most 200 times, which takes it about 1e60 times as far out as its
  last named point (or as 1). Further out, ordinary formulas overflow to 0 and would hide a
  divergence. Naming a corner further out moves this horizon, and so does a part's end, for that part.
- A place has resisted if it diverges, isn't finite or has no double inside, or if its error is more
  than 100 roundings of the whole area and it either can't be improved, or is still rough or may hide
  a peak after 8 splits. But a piece with a finite error is left out if it's:
  - only rounding, when the latest run converged. That includes an error of at most a millionth of the
    function's spread over a piece that can still be split, which a formula's own rounding can cause.
  - a smooth stretch that was left coarse, by the rule in README.md. Waves and noise are only left out
    when the latest run converged, and a tail that isn't steep only when it didn't run out of calls.
- For the places, `only_zeros` counts as converged and `negative` as out of calls, and a refused run
  doesn't count as a run.
- A divergence at zero is followed until the function overflows, which takes 47,000 calls for 1 / x.
  Its place is `divergent` until then, and `not_finite` afterward.
- The tolerance is out of reach when the pieces that can't be improved break it, even if the area
  grew by all of the others' error and by 100 roundings. Those others are still refined until they're
  the smaller part of the error, and only then is the answer "stuck".
- If later splits have left the whole's error above a tolerance that an earlier `converged` answer meets,
  `refine` gives that answer again, with its table and places. The next run goes on from the newer pieces.
  Parts, quantiles and densities only go by the newer ones.
- That answer is shown wrong if the newer pieces' areas differ from its curves, beyond their own errors, by more than
  its error. A newer piece with a value that's off the old curve is refined first. If it can't be, a hundredth of
  its error counts too. If that's infinite, the area around a single pole of -0.9 or milder counts instead.
  So a stretch of NaN or a steeper new pole does it, unless it's beyond an old probe.
- The value at the very point of a split is in neither half. Their probes stand in for it.
- A part's ends and a quantile's point don't become borders in the table. It only gains rows by halving,
  and only loses them when an earlier answer is given again.
- A NaN or an infinity that a part finds counts against the whole, unless it's beyond a probe. There it's
  treated as the probe's would be, so only an infinity far out in a tail counts. A value above 1e300 is
  ignored there too, at a finite end. So the part from 0 to 1e-320, where a sound formula overflows, does
  no harm.
- A quantile doesn't follow a tail past its horizon. So the upper share 1e-100 of a Cauchy density is
  `stuck`, with an infinite high bound, unless a corner is named out there.
- If another run splits the piece that holds a part's end, at a point inside the part, the part goes on from
  the halves. They have all of its values, but it may take some calls to measure what's left at that end.
- A part may call my function outside the part, in a piece that holds one of its ends.
- Where a part has under 1,000 doubles of a piece, or under 4,000 that follow no exact power, its own values there
  tell whether it has a pole. If they fall like a power below -0.99, its error is infinite, and the piece is in a place.
  From there to -0.75 it has the piece's error. A pole that's some dozens of doubles outside can count so too.
- A part or a quantile doesn't split toward a pole once the function is about to overflow there. Nor does
  it narrow the piece that holds its point, once doubles are too coarse for that to help. It's `stuck`.
- Rule 9 holds for a part too. So one where my function is 0, or an empty one, is `only_zeros` if no
  call in the integral's life has returned anything else, and otherwise `converged`.
- A quantile never converges while the whole's error is infinite, however loose its tolerance.
- When a quantile's bounds are my range's ends for want of a whole, its point is the one nearest 0.
- A quantile with its height gives the height and the density after `converged` and `stuck`. Both are NaN
  after any other outcome, while the whole's error is infinite, and if the point is singular or an end of
  my range (rule 2). The density is the height over the whole's area when the run ends.
- A height takes one call, unless the point is the one where the latest height was taken. If only that call
  doesn't fit in the budget, the run is `out_of_calls`, with its point and bounds.
- A density has no tolerance of its own.
- A height counts like a value that a part found. If it's below 0 the run is `negative`. If it's off the
  curve the run goes on, and may end at another point or with another outcome than the plain quantile.
  A single odd point is still given as the height, and one at a corner or a split is in neither piece.
- A `stuck` quantile's point may be beyond a tail's horizon, and its height is taken there.
- If several arguments are wrong, a part's points or a quantile's share are refused first.
