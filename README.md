# Integrals with an error budget

This is a library for C programs. It finds the area under a function that you can only evaluate point
by point, such as a density or a likelihood, and tells you how far off that area may be. You give it a
tolerance and a budget of calls, and if the budget runs out you can go on later. The range may be
infinite, and the function may be infinite at an end or at a point that you name. The same integral also
gives the area of any part of its range, and its quantiles, with the height and the density there.

It divides the range into pieces, and compares a coarse and a fine estimate (Gauss 10, Kronrod 21) on each.
It keeps splitting the least certain piece until the estimated error meets your tolerance. The rules about
calls, budgets and outcomes are [proved](#whats-proved). The areas and their errors are
[only tested](#whats-only-tested), and sampling has its [limits](#limits).

## Finding an area
Save this as example.c, in the folder that has integrals.stet. It finds the area under e^-x / sqrt(x) from 0
to infinity, to ten digits and with at most 10,000 calls.

```c
#include <math.h>
#include <stdio.h>
#include "integrals.h"

static double f(void *context, double x) { return exp(-x) / sqrt(x); }

int main(void) {
  double zero = 0;
  integrals_F64Slice corners = {NULL, 0}, singular = {&zero, 1};
  integrals_IntegralOrProblem made = integrals_Integral_new(0, INFINITY, corners, singular);
  if (made.kind != integrals_IntegralOrProblem_ok) return 1;

  integrals_Tolerance tolerance = {.absolute = 0, .relative = 1e-10};
  integrals_AnswerOrProblem run = integrals_Integral_refine(&made.ok, &tolerance, 10000, f, NULL);
  integrals_drop_Integral(&made.ok);
  if (run.kind != integrals_AnswerOrProblem_ok) return 1;
  if (run.ok.outcome != integrals_Outcome_converged) return 2;

  printf("%.9f\n", run.ok.area);  // 1.772453851
}
```

Then build the library, which takes some seconds, and compile and run the example. It prints 1.772453851.

```sh
stet build --lib c integrals.stet -o out
cc -O2 -iquote out example.c out/integrals_rt.c out/libintegrals.a -pthread -lm -o out/example
out/example
```

For a library that you'll ship, use `stet release` in place of `stet build`. That also checks the proofs and
runs the tests, so it takes many minutes.

The `corners` are points where your function bends or jumps, or has a narrow peak. The `singular` points are
those where it must never be called. Both may be in any order, and those outside the range are ignored.

hosts/c/demo.c also continues a run, and prints running totals and the places that resisted. The
generated out/integrals.h describes every field.

| `integrals_Integral_…` | What it does | Free it with |
|-|-|-|
| `new(low, high, corners, singular)` | It begins an integral. It doesn't keep your arrays or your function. | `integrals_drop_Integral` |
| `refine(&integral, &tolerance, budget, f, context)` | It makes up to `budget` more calls, and returns the area, its estimated error, the calls made and the outcome. | |
| `part(&integral, low, high, &tolerance, budget, f, context)` | It does the same for the area between two points. | |
| `quantile(&integral, share, side, &tolerance, budget, f, context)` | It returns the point that has that share of the area `below` or `above` it, two bounds on it, the calls made and the outcome. | |
| `quantile_with_height(&integral, share, side, &tolerance, budget, f, context)` | It returns that `quantile`, and the `height` and the `density` at its point. | |
| `running_totals(&integral)` | It returns each piece's area and error, and the totals up to it. Name a point as a corner to get a total there. | `integrals_drop_RowList` |
| `resistant_places(&integral)` | It returns the stretches that resisted refinement, and why. | `integrals_drop_PlaceList` |

A *run* is one call of `refine`, `part`, `quantile` or `quantile_with_height`, and *the whole* is the area over
all of the range, which `refine` finds. **Always look at a run's outcome.**
- `converged` means that the estimated error is at most `absolute`, or at most `relative` times the area's size.
- `out_of_calls` means that it isn't yet. Call `refine` again with the same function. A step takes up to 46
  calls, so a smaller budget may do nothing.
- `stuck` means that more calls won't help. If no place resisted, the tolerance is finer than rounding allows,
  or the pieces' areas add up to more than a double holds. An area that may be zero needs an `absolute`
  tolerance. Values below 1e-308 have lost digits, so scale a likelihood before you integrate it.
- `only_zeros` means that it would have converged, but every call in the integral's life returned exactly 0, so
  the area is 0 and any peak was missed. Begin a new integral with a point near the peak named as a
  corner, or accept the 0 if the function really is 0 there.
- `negative` is only for quantiles, which are described below.

If the error is infinite, the area leaves out the stretches that couldn't be measured.

**A whole that met a tolerance meets it again,** unless a later value shows that its answer was wrong. Asking for
more can raise the error, as where a formula is noise beside a pole. `refine` then gives the earlier answer again, and
the table and the places are that answer's until the next run. A part or a quantile has no such promise.

**The places depend on how the latest run ended.** Divergences, stretches that aren't finite, and
unnamed jumps, corners and poles that took 8 splits or more are listed after any outcome. Rounding, noise
and fast waves are listed after `stuck` or `out_of_calls`, where they show how accuracy is lost. After
`converged`, rounding alone lists no place. A smooth stretch that was left coarse because its area
didn't matter isn't listed, as far as the rule under Limits can tell. A part or a quantile counts as a run. After
a part, stretches outside it may not have been looked at.

Your function may use other integrals, but not the one that's calling it, and each thread needs its
own. The library takes a few hundred ns and about 25 bytes for each call, or some 20 microseconds among
thousands of narrow peaks, and aborts if memory runs out. A quantile takes up to 4 microseconds for each
call. A part or a quantile that needs only a step or none takes under 100 microseconds in all.

## Tail areas and quantiles
Runs of all kinds may come in any order, and each builds on the earlier ones. Save this as
interval.c, and build it in the same way. It finds a 95% credible interval for a rate, after 30 successes
in 100 trials, and the chance that the rate is above a half. The function needn't have area 1.

```c
#include <math.h>
#include <stdio.h>
#include <stdlib.h>
#include "integrals.h"

static double posterior(void *context, double x) { return pow(x, 30) * pow(1 - x, 70); }

static const integrals_Tolerance tolerance = {.absolute = 0, .relative = 1e-8};

static double point(integrals_Integral *integral, double share, integrals_Side side) {
  integrals_QuantileOrProblem run =
      integrals_Integral_quantile(integral, share, side, &tolerance, 10000, posterior, NULL);
  if (run.kind != integrals_QuantileOrProblem_ok || run.ok.outcome != integrals_Outcome_converged) exit(1);
  return run.ok.point;
}

static double area(integrals_Integral *integral, double low, double high) {
  integrals_AnswerOrProblem run =
      integrals_Integral_part(integral, low, high, &tolerance, 10000, posterior, NULL);
  if (run.kind != integrals_AnswerOrProblem_ok || run.ok.outcome != integrals_Outcome_converged) exit(1);
  return run.ok.area;
}

int main(void) {
  integrals_F64Slice none = {NULL, 0};
  integrals_IntegralOrProblem made = integrals_Integral_new(0, 1, none, none);
  if (made.kind != integrals_IntegralOrProblem_ok) return 1;

  double low = point(&made.ok, 0.025, integrals_Side_below);
  double high = point(&made.ok, 0.025, integrals_Side_above);
  printf("%.6f to %.6f\n", low, high);  // 0.218979 to 0.396147

  printf("%.5e\n", area(&made.ok, 0.5, 1) / area(&made.ok, 0, 1));  // 2.76654e-05
  integrals_drop_Integral(&made.ok);
}
```

**A part's** error and tolerance concern that part alone, so a tail of 1e-200 gets its full relative
accuracy, and a flaw outside it doesn't stop it. Its ends may be infinite, and whatever is outside the
range counts as 0. A NaN end is refused as `bad_point`, and ends in the wrong order as `bad_range`. Your
function may be called outside the part, in a piece that holds one of its ends. The range is never cut at
those ends, so they don't become borders in the table, and may be as close to anything as you like. Ask for
the same part again to go on, whatever runs have come between. Any number of parts may be unfinished at once.

**A quantile's** tolerance is on the point. Its bounds allow for the estimated errors on both sides,
whatever the outcome. Ask for a small upper tail by `above`, and not as 1 minus its share. A share that
isn't strictly between 0 and 1 is refused as `bad_share`.
- After `converged`, the point is finite, and each bound is within `absolute` of it, or within `relative` times
  its size. A point that may be zero needs an `absolute` tolerance.
- After `out_of_calls`, ask again to go on.
- After `stuck`, the bounds are about as close as the errors allow. If the share falls on a stretch where the
  function is 0, they hold all of it.
- `negative` means that the function has returned a value below 0, in any run on this integral, so no further step
  is taken. Parts and the whole still accept such values.
- After `negative` or `only_zeros`, and while the whole's error is infinite, the bounds are the range's
  ends, and the point means nothing.

## The height and the density at a quantile
A sample quantile's standard error is √(p (1 − p) / n) divided by the density at the point. Save this as
standard_error.c. It works that out for the 97.5% point of 1,000 normal values.

```c
#include <math.h>
#include <stdio.h>
#include "integrals.h"

static double bell(void *context, double x) { return exp(-x * x / 2); }

int main(void) {
  integrals_F64Slice none = {NULL, 0};
  integrals_IntegralOrProblem made = integrals_Integral_new(-INFINITY, INFINITY, none, none);
  if (made.kind != integrals_IntegralOrProblem_ok) return 1;

  double p = 0.975, n = 1000;
  integrals_Tolerance tolerance = {.absolute = 0, .relative = 1e-8};
  integrals_QuantileWithHeightOrProblem run =
      integrals_Integral_quantile_with_height(&made.ok, p, integrals_Side_below, &tolerance, 10000, bell, NULL);
  integrals_drop_Integral(&made.ok);
  if (run.kind != integrals_QuantileWithHeightOrProblem_ok) return 1;
  if (run.ok.quantile.outcome != integrals_Outcome_converged || isnan(run.ok.density)) return 2;

  double standard_error = sqrt(p * (1 - p) / n) / run.ok.density;
  printf("%.4f +/- %.4f\n", run.ok.quantile.point, standard_error);  // 1.9600 +/- 0.0845
}
```

The `height` is your function's own value at the point. The `density` is that divided by the whole area, as
it's estimated when the run ends. The whole isn't refined for it, so under a loose tolerance it may be
rough. `refine` with a budget and a tolerance of 0 tells you that area and its error.
- Both are given after `converged` and `stuck`. They're NaN after any other outcome, while the whole's error
  is infinite, and if the point is singular or an end of the range, where your function is never called.
- The height ordinarily takes one call, which counts in `calls` and has to fit in the budget. If only that
  call doesn't fit, the run is `out_of_calls`, so ask again. Repeating a request straight away takes none.
- The height counts like any value that a part finds. If it shows something that the other calls missed, the
  run goes on, and may end with another point or outcome than the plain quantile. Later runs answer for it too.
- A request that needs no step takes about twice as long as the plain one. Each height is kept, so tens of
  thousands in one piece slow it further, most of all where the function is level but for rounding noise.

## Limits
The library only knows what its calls return. Each piece is sampled at 21 *nodes*, and at a *probe* just inside
each end. The error has to cover every value that your function has returned, with two exceptions. A single odd
point is ignored. So is a probe's NaN, or its infinity at a finite end or beside a split, even if a node at the split
gave the same. A value that stands out from those around it is followed up to the top of its peak, however small it is.

### Peaks and the ends of pieces
- **Name a narrow peak as a corner.** One that no sample comes near is missed. On its own, a normal
  density with mean 1000 and deviation 1, over the whole line, gives `only_zeros` unless 1000 is
  named. Beside another peak or on a background, it's missed without warning. Nor can a faint pole be
  told from its background, even at a named point: 1e12 + 1 / (1 - x) up to 1 gets a finite error.
- **Naming isn't enough for a peak that's narrower than the probe's distance.** A probe is at most 2e-16 from an
  end, or at the next double, or about 1e16 times as far out as a tail's start. So a normal density with mean 0
  and deviation 1e-18 is missed on a background, even with 0 named.
- **The outer 0.2% of each piece is only probed,** and called twice more where it looks like a pole. So a function
  that's 1 from 0 to 1, but NaN from 0.499 to 0.501, converges to 1. A bump or a divergence behind a probe's
  ignored infinity is missed too: `exp(1e-7 / x)` from 0 to 1 diverges, but converges to about 1 at a tolerance
  of 1e-4. A bump that's small beside the function's value at a singular end is also missed.
- **A faint peak is told from its background by a factor of ten.** A value is followed up if it's
  more than ten times the size of the calls on both sides of it, alone or with one neighbor. A
  smaller rise only adds to the error, so the peak is missed if your tolerance allows that much. The
  same goes for a value within a factor of ten of a top that was already found nearby, which is how
  rounding noise converges under an `absolute` tolerance.
- **A wave is told from a pole by its turns.** A piece is a wave if at least 4 nodes are above both of
  their neighbors, or below both, by a twentieth of the nodes' range. It isn't searched for a pole. So
  a narrow peak with heavy sides can be missed under a loose tolerance, if it's among waves that are
  about as high as its side is at the nodes, or among two or more other such peaks. Now and then a wave
  still passes for a peak, and the error is infinite until a later run has looked into it.
- **A steep side is told from a jump by how often it doubles.** A piece is taken to be smooth if the
  function doubles, halves or changes sign across at least 6 of the 20 gaps between its nodes, or if
  it's an infinite tail that can still be split. So a flaw that's too faint to have been narrowed down,
  in such a piece, isn't listed, and nor is a jump with noise around 0 on one side. A sound function can
  still be listed as `rough` at a steep step on a level background, at an end where it's like a
  fractional power, or at a narrow peak under a loose tolerance. Unless the run converged, a steep piece
  is only left out if it rises or falls all the way, and after `out_of_calls` so is a tail.

### Poles and tails
- **A power law is trusted beyond its probe.** If the function is capped or cut off beyond that, name the point
  as a corner, or the error won't cover it. Otherwise `pow(x + 1e-40, -0.9)` from 0 to 1 converges to 10, and
  not to 9.999.
- **A pole needs room.** In a piece that's less than about 1,000 doubles wide, the error may not cover
  a steep power, and a pole's may be finite. So may that of an unnamed pole with only one side, or of
  a divergence as slow as 1 / (x ln x).
- A tail that only converges by cancellation, such as sin(x) / x, never meets a tolerance.

### Rounding in your formula
- **A formula's rounding is integrated,** even very close to an end or far out in a tail. `(1 - cos(x)) / (x * x)`
  is noise near 0, so write `2 * pow(sin(x / 2) / x, 2)`. `1 - exp(-pow(x, -1.1))` rounds to 0 far out, and
  converges without that tail, so write `-expm1(-pow(x, -1.1))`. `pow(1 - x / 3, -0.9)` has a finite area up
  to 3 but is `divergent`, so write it with `3 - x`.
- **So is its overflow.** The textbook logistic density `exp(x) / pow(1 + exp(x), 2)` is NaN far out, so it's
  `stuck`. Write it with `-fabs(x)` in place of `x`.
- **Rounding can hide a divergence from a part.** A divergent part of a formula such as `1 / fabs(x * x - c * c)`
  can be `stuck` with a finite error.
- **Rounding noise can, rarely, cost a whole the tolerance that it had met.**

### Parts, quantiles and densities
- **A part needs room beside a pole too.** Whatever it has within 1,000 doubles of one is read from the
  power law of the piece that it's in, and has that whole piece's error. So a part that's little more than
  that is often `stuck`. If the pole wasn't named, that's only done for a power below -0.75, and below -0.99
  the error is infinite. A part that has only one or two doubles of a piece is called just beyond them.
- **A part of a noisy function is slow on a vast range.** It can take many seconds on a range up to DBL_MAX, and
  is quick on an infinite one, so use INFINITY for a range with no end.
- **A quantile is reached by halving.** A point that's 1e-100 from zero, or 1e60 out in a heavy tail, takes
  some 10,000 to 15,000 calls. A tail isn't followed further than that, so name a corner out there.
- **A density is taken at the point that's returned,** and has no tolerance of its own. So it can be far off if the
  bounds are wide beside the peak. For a normal density with mean 1e9 and deviation 1, a relative tolerance of
  1e-8 lets the point be 10 deviations out. Use an `absolute` tolerance that's small beside the peak's width.
- **What one run finds, the others have to answer for.** If a part or a height comes upon a stretch of NaN that the
  whole had missed, the whole's error is infinite from then on, unless that stretch is beyond a probe. A stretch of
  infinity does the same, even just beside an end, as in `x / (exp(x / 5) - 1)`.

## What's proved
The proofs are about calls, budgets and outcomes. They don't show that an area, an error or a quantile is right.
What they say of a quantile holds with or without its height.
- The pieces cover the range exactly once, and the table's rows run from one end of the
  range to the other with no gap or overlap.
- Your function is only called strictly inside the range, and never at a point declared singular. At a
  part's ends, that rests on a check before each step. No run changes the range or those points.
- A run makes no more calls than its budget, and reports the number that it made.
- A run for the whole or a quantile ends if each call of your function does. `running_totals` and
  `resistant_places` always end. Of a part, it's only proved that each step makes a call or leaves less to look into.
- The whole or a part says `converged` or `only_zeros` exactly when its area and estimated error are finite and
  meet the tolerance. A quantile says `converged` only if its point and bounds are finite and meet the
  tolerance, and the whole's error is finite.
- A run says `only_zeros` in place of `converged` exactly when your function has been called, in this run
  or an earlier one, and has returned nothing but 0.
- A run says `out_of_calls` only if fewer than 46 calls were left.
- A quantile says `negative` exactly when your function has returned a value below 0, in this run or an
  earlier one, and makes no call if it was an earlier one. No other run says it.
- The point that a quantile returns is between its bounds, and those are within the range or at its ends. They're
  the range's ends after `negative` or `only_zeros`, and if the whole's error is infinite.
- A height that isn't NaN is what a call of your function returned at that very point, in this run or an
  earlier one. The density is that divided by the whole's estimated area.
- The height and the density are given after `converged` or `stuck`, if the whole's error is finite and the point
  is inside the range and isn't singular. Otherwise both are NaN.
- `refine` says `stuck` only when every piece is measured and the totals show one of the following. If they do, it
  never says `out_of_calls`, unless an earlier answer meets the tolerance.
  - No piece can be improved.
  - The pieces that can't be improved have at least half of the error. They'd break the tolerance by
    themselves, even if the area grew by all of the others' error and by 100 roundings.
  - The pieces that can't be improved have an infinite error, and the others' error meets the tolerance.
- A piece keeps a list of the points where it was sampled, in order. A split hands each point to the half that
  it's in, and loses only one at the split itself. Looking into an odd value or a peak drops no point but that
  odd value's. That the values at those points count toward the error is only tested.
- Arguments are refused exactly when they're NaN, a range or a part is backwards, a tolerance or a budget
  is negative, or a share isn't strictly between 0 and 1. A refused run changes nothing.

These gaps apply to all of the rules above:
- **A run may abort your program.** Many indexes and assumptions are checked at run time, and it isn't proved
  that those checks pass. So "ends" includes aborting. That no value or order of requests does it is only tested.
- **The proofs watch one helper,** `caller.call`, which calls a function once at a given point. proved.stet
  shows that `refine` and `quantile` make no calls besides that helper's. For `part` and `quantile_with_height`
  that's only tested. So is, for every run, that the helper is handed your function unchanged.
- Your function mustn't use the integral that's calling it.

## What's only tested
The areas and the estimated errors themselves are only tested: the error is an estimate and not a
bound. hosts/c/accuracy.c checks that it covers the truth on 34,000 random integrals with known areas.
That the error covers every value returned, that a peak's slope is followed up, and that a single odd
point and rounding noise converge are tested by drawing peaks, and by planting them where calls fall.
Other tests cover named peaks on the sides of densities, powers and named peaks very near zero, peaks with one
heavy side, tails that grow until they overflow, and areas that underflow.
More drawn tests show that rounding lists no place after `converged`, that sound densities and fading waves
seldom list one, and that waves seldom have an infinite error.

These are tested on functions that tests/subjects.tests draws. They have corners, singular ends or
tails, and may be spoiled by noise, odd points, poles, or stretches that aren't finite.
- A run isn't `stuck` at a tolerance that more steps would have met. The proof above takes the totals
  as given, and which pieces can be improved.
- Continuing later makes the same calls in the same order, and gives the same answer, table and places.
- Each row's area and running area are within their errors of the truth, for functions with no flaw.
- The places that resisted are where the jumps, poles and stretches are, and a pole's error is infinite.
- After `stuck`, a piece with an infinite error is in a place.
- Each finite value returned becomes a sample of its piece.
- A whole that met a tolerance meets it again after other requests, with or without noise. tests/promises.tests has
  noisy poles, and later values that show an answer to be wrong.

A part's area and error, and that a quantile's bounds hold the true point, are only tested too.
hosts/c/requests.c checks both on 26,000 random requests, with points as close as can be to ends, named
points and each other, and then checks that the whole can still be had. The files in tests/ cover the rest:
- A part or a quantile that's continued makes the same calls and ends the same, and one that's repeated
  makes none. Nor does an empty part. Requests that are made by turns all end, for about as many calls.
- A flaw outside a part doesn't stop it, and takes few calls. A pole at its end or just inside is in its error.
- Each kind of run answers for the values that the others found, and builds on their calls.
- When a part or a quantile says `stuck`, which infinite errors are then listed, and which problem a
  refusal names.

The rest of what's said of heights is only tested too:
- A quantile with its height makes the plain one's calls first, and ordinarily one more, with the same point
  and bounds. Of 4,000 random heights in hosts/c/requests.c, at most 1% may take more than one call.
- Continuing one makes the same calls and ends the same, and repeating it makes none.
- A height that's off the curve is followed up, unless it's a single odd point, and later runs answer for it.

## Working on the library
`stet test` runs the Stet tests, and `stet test --scripts` adds the C tests in hosts/c, by test/hosts.sh and
test/requests.sh. The first script also checks that only the four kinds of run can change an integral. `stet prove`
checks the proofs, which takes many minutes the first time. NOTES.md has the rules that must always hold.

integrals.stet has the exports and their claims. Each module in src/ begins by saying what it's for.
- cuts, cover, mesh, record, tally and ledger keep the pieces and their sums.
- measure and doubts measure one piece, with the help of sampling, fringe, fitting and rule. They call your
  function through caller.
- peak, poles, power_law, tip and shape tell what the samples show.
- portion and edge find a part, quantile finds a quantile, and promise keeps the whole's earlier answers.
- totals and places build the two reports.

The tests in tests/ are in a file for each subject. They share helpers, functions, backgrounds, subjects and
requests, which have no tests of their own.
