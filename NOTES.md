# Notes

## Rules that must always hold
A run is for the whole, a part or a quantile. What's said of a quantile holds for one with its height.

1. The pieces cover my range, with no gap and no overlap.
2. My function is never called at a point that I declared singular, or outside my range.
3. A run never calls my function more often than its budget allows. The budget is for that one run.
4. A run ends, if each call of my function does. Nothing that my function returns, and no order of
   requests, aborts my program.
5. I'm told `converged` only if the estimated error meets my tolerance. If the budget ran out first,
   I'm told that. I'm not told `stuck` when more steps would have met my tolerance.
6. I'm told `only_zeros` exactly when the run would have converged, my function has been called, and
   it has returned nothing but 0 in the integral's life.
7. As far as sampling can tell, the estimated error doesn't flatter the answer, a quantile's bounds hold
   the true point whatever the outcome, and an integral that diverges isn't passed off as a number. I'm never
   told `converged` with an area, an error or bounds that a value my function returned shows to be wrong.
   The exception is a probe's NaN, or its infinity at a finite end or beside a split, which is ignored even
   if a node at the split gave the same.
8. Where the calls show the slope of a peak, it's followed up, however small the values are. A
   single odd point still converges, and so does rounding noise under an absolute tolerance.
9. Stopping and continuing later costs me nothing: I get the same answer, table and places for the
   same calls. An unfinished request goes on from where it stopped, whatever runs came between and
   however many others are unfinished. One that made no call changes nothing for it. Repeating a request
   straight after it converged makes no call and gives the same answer.
10. No run spoils an integral, however close its point is to an earlier one, a named one or an end. A whole that
    met a tolerance meets it again, whatever runs came between. Only the whole is sure to: beside a noisy
    pole, a tighter run can leave a part or a quantile `stuck` at a tolerance that it had met. And rule 7 comes
    first, so a later value can show that the whole's answer was wrong. A stretch of infinity that a later run's
    nodes reach does that, even just beside an end, and rounding noise can, rarely, seem to.
11. A flaw outside a part doesn't stop it from converging, or use up its budget.
12. A quantile always has low ≤ point ≤ high, all within my range or at its ends. Once my function has
    returned a value below 0, it's `negative` and takes no further step.
13. A height that isn't NaN is exactly what my function returns at the point given.
14. After a run that converged, no place is listed for rounding alone. After one that's `stuck`, each piece
    with an infinite error is in a listed place. After a part, that's only so of the infinite errors inside it.

## Other rules
These are the ones that neither SPEC.md nor README.md gives.

### Arguments and the first pieces
- If several arguments are wrong, a part's NaN end is refused first, then its order or a quantile's share,
  then the tolerance, and then the budget.
- A range that has zero inside it is always cut there, as if zero were a corner. If any other
  named point or end is within 1e-12 of zero, the range is also cut at minus the closest one.
- A corner that's the very next double to another named point or to an end is dropped. Two
  singular points or ends that close leave a piece that can't be sampled, so the error is infinite.
- An end or a named point that isn't zero, but is within a thousandth of it (or of its piece's width,
  if that's less than 1), is probed once more, at the very next double.

### Which values count
- A value that's off a piece's curve counts as if the function were that far off from one node to
  the next, or over 1,000 factors of e if a part found it far beyond a tail's probe.
  If that's more than the piece's error, the error becomes 100 times that. A node's NaN or
  infinity makes it infinite, even once the piece has been split, unless it's at the split itself.
- Where one value is behind most of a piece's error, the doubles on either side of it are called. If
  both are 100 times as close to the curve, it's a single odd point, and is ignored. It's still given as a height.
- The value at the very point of a split or a corner is in neither piece, even if it's a height. Their probes
  stand in for it.
- If my function gives two values at one point, a piece may keep either.
- A value that a part finds beyond a probe is treated as the probe's would be, so of those that aren't finite
  only an infinity far out in a tail counts. One above 1e300 is ignored there too, at a finite end. So the
  part from 0 to 1e-320, where a sound formula overflows, does no harm.
- For `only_zeros`, -0 is 0. NaN isn't, and nor is a value that was ignored as a single odd point. A part where
  my function is 0, or an empty one, goes by rule 6 like any other run.

### Peaks, poles and tails
- When a slope is sought, a piece's end counts as a fall, unless a power law holds there. The top is then
  sought a call at a time, which may go closer to an end than a probe does, and the error is infinite meanwhile.
  A top that was found answers for the values like it in that piece, and in those that are split from it.
- The two calls that check a pole's power law aren't made if the nodes follow it to within rounding. The error is
  infinite until they are, and their NaN or infinity counts as a node's does. The law is dropped if two
  values before the probe are ten times off it, or ten times as near to the probe's value as to it.
- A divergence at zero is followed until the function overflows, which takes 47,000 calls for 1 / x.
  Its place is `divergent` until then, and `not_finite` afterward.
- An infinite tail is split at most 200 times, which takes it about 1e60 times as far out as its
  last named point (or as 1). Further out, ordinary formulas overflow to 0 and would hide a
  divergence. Naming a corner further out moves this horizon, and so does a part's end, for that part.
  A quantile that's beyond it is `stuck`, with an infinite bound, and its point and height may be beyond it too.

### An earlier answer for the whole
- After `refine` has given an earlier answer again, the next run goes on from the newer pieces. Parts,
  quantiles and densities only go by the newer ones.
- That answer is shown wrong if the newer pieces' areas differ from its curves, beyond their own errors, by more than
  its error. A newer piece with a value that's off the old curve is refined first. If it can't be, a hundredth of
  its error counts too. If that's infinite, the area around a single pole of -0.9 or milder counts instead.
  So a stretch of NaN or a steeper new pole does it, unless it's beyond an old probe.

### Parts and quantiles
- A part's tolerance is out of reach by the test that README.md gives for `refine`, on the part's own totals.
- If another run splits the piece that holds a part's end, at a point inside the part, the part goes on from
  the halves. They have all of its values, but it may take some calls to measure what's left at that end.
- Where a part has under 1,000 doubles of a piece, or under 4,000 that follow no exact power, its own values there
  tell whether it has a pole. If that makes its error infinite, the piece is in a place. A pole that's some dozens
  of doubles outside can count so too.
- A part or a quantile doesn't split toward a pole once the function is about to overflow there. Nor does
  it narrow the piece that holds its point, once doubles are too coarse for that to help. It's `stuck`.
- When a quantile's bounds are my range's ends for want of a whole, its point is the one nearest 0.
- A height takes no call if its point is the one where the latest height was taken. If only the height's call
  doesn't fit in the budget, the run still gives its point and bounds.

### The table and the places
- The table only gains rows by halving, so a quantile's point doesn't become a border. It only loses them when
  an earlier answer is given again.
- A place has resisted if it diverges, isn't finite or has no double inside, or if its error is more
  than 100 roundings of the whole area and it either can't be improved, or is still rough or may hide
  a peak after 8 splits. But a piece with a finite error is left out if it's:
  - only rounding, when the latest run converged. That includes an error of at most a millionth of the
    function's spread over a piece that can still be split, which a formula's own rounding can cause.
  - a smooth stretch that was left coarse, by the rule in README.md.
- For the places, `only_zeros` counts as converged and `negative` as out of calls, and a refused run
  doesn't count as a run.
