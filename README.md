# Integrals with an error budget

A library for C programs that finds the area under a function which can only be evaluated point by
point. It compares a coarse and a fine estimate (Gauss 10, Kronrod 21) on each piece of the range,
and keeps splitting the least certain piece until the estimated error meets your tolerance or your
budget of calls runs out. You can then go on from there. Ranges may be infinite, and the function
may be infinite at an end or at a point that you name.

## Using it
Save this as example.c. It finds the area under e^-x / sqrt(x) from 0 to infinity.

```c
#include <math.h>
#include <stdio.h>
#include "integrals.h"

static double f(void *context, double x) { return exp(-x) / sqrt(x); }

int main(void) {
  double zero = 0;
  integrals_F64Slice corners = {NULL, 0}, singular = {&zero, 1};
  integrals_IntegralOrProblem made = integrals_Integral_new(0, INFINITY, corners, singular);
  if (made.kind != integrals_IntegralOrProblem_ok) return 1;

  integrals_Tolerance tolerance = {.absolute = 0, .relative = 1e-10};
  integrals_AnswerOrProblem run = integrals_Integral_refine(&made.ok, &tolerance, 10000, f, NULL);
  integrals_drop_Integral(&made.ok);
  if (run.kind != integrals_AnswerOrProblem_ok) return 1;
  if (run.ok.outcome != integrals_Outcome_converged) return 2;

  printf("%.9f\n", run.ok.area);  // 1.772453851
}
```
```sh
stet release --lib c integrals.stet -o out
cc -O2 -iquote out example.c out/integrals_rt.c out/libintegrals.a -pthread -lm -o out/example
out/example
```

hosts/c/demo.c also continues a run, and prints running totals and the places that resisted. The
generated out/integrals.h describes every field.

| `integrals_Integral_…` | What it does | Free it with |
|-|-|-|
| `new(low, high, corners, singular)` | Begins an integral. It doesn't keep your arrays or your function. | `integrals_drop_Integral` |
| `refine(&integral, &tolerance, budget, f, context)` | Makes up to `budget` more calls. Returns the area, its estimated error, the calls made and the outcome. | |
| `running_totals(&integral)` | Returns each piece's area and error, and the totals up to it. Name a point as a corner to get a total there. | `integrals_drop_RowList` |
| `resistant_places(&integral)` | Returns the stretches that resisted refinement, and why. | `integrals_drop_PlaceList` |

**Always look at the outcome.**
- `converged`: the estimated error is at most `absolute`, or at most `relative` times the area's size.
- `out_of_calls`: it isn't yet. Call `refine` again with the same function. A step takes up to 46
  calls, so a smaller budget may do nothing.
- `stuck`: more calls won't help. If no place resisted, the tolerance is finer than rounding allows.
  An area that may be zero needs an `absolute` tolerance.

If the error is infinite, the area leaves out the parts that couldn't be measured.

Your function may use other integrals, but not the one that's calling it, and each thread needs its
own. The library takes about 70 ns and 5 bytes for each call, and aborts if memory runs out.

## What sampling can't do
- **Name a narrow peak as a corner.** One that no sample comes near is missed without warning. A
  normal density with mean 1000 and deviation 1, over the whole line, "converges" to 0 unless 1000
  is named. Nor can a faint pole be told from a smooth function, so name those as singular.
- It integrates what your function returns, even very close to an end or far out in a tail. So write
  `2 * pow(sin(x / 2) / x, 2)` and not `(1 - cos(x)) / (x * x)`, which is noise near 0.
- A tail that only converges by cancellation, such as sin(x) / x, never meets a tolerance.

## What's proved
- The pieces cover the range exactly once, and the table's rows run from one end of the
  range to the other with no gap or overlap.
- Your function is only called strictly inside the range, and never at a point declared singular.
- A run makes no more calls than its budget, and reports the number that it made.
- A run says `converged` exactly when its area and error are finite and meet the tolerance. It says
  `out_of_calls` only if fewer than 46 calls were left, and `stuck` only by a rule that doesn't see
  the budget.
- Arguments are refused exactly when they're NaN, a range is backwards, or a tolerance or a budget is
  negative. A refused run changes nothing.

The proofs about calls cover `measure.call`, which is the one line that calls your function.

## What's only tested
The areas and the estimated errors themselves are only tested: the error is an estimate and not a
bound. hosts/c/accuracy.c checks that it covers the truth on 34,000 random integrals with known areas.
Also only tested are the running totals' values, the places that resisted, the rule for `stuck`, the
detection of divergence, that a run ends, and that continuing later gives the same answer for the
same calls. A few indexes are checked at run time. test/hosts.sh runs the C tests.
