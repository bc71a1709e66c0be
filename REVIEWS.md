# Reviews

## 2027-01-07, at 8f9ffc5
Two bugs. Every result here is from a C caller, on a new integral, with an absolute tolerance of 0 and a
budget of 100,000 unless it says otherwise. N(m, s) is the normal density with mean m and deviation s.

### Bug 1: half of a named peak, or all of it, is left out of an answer that says `converged`
**Input:** N(0, 1) + 0.4 N(7, 0.002) over the whole line, with 7 named as a corner. `refine` to a relative 1e-8.

**Right answer:** 1.4, or an error that covers it. Naming a narrow peak is what README.md says to do. And
rules 5, 7 and 8 apply, since the probe beside the corner returns the very top of the peak.

**What it did:** `converged`, with 1.2000000000 ± 3.6e-9, after 719 calls. With the weight 0.2 or 0.5 it's right.

N(0, 1) + 0.1 N(6, 0.002), with 6 named, has the area 1.1 and the median 0.1256613. Each of these converged:

| Request | Relative tolerance | Answer |
|-|-|-|
| `refine` | 1e-3 | 1.000000002 ± 2.3e-4, though a call had returned 19.9, at the double before 6 |
| `refine` | 1e-6 | 1.050000001 ± 1.3e-7 |
| `quantile`, lower share 0.5 | 1e-5 | 0.0627068, with the bounds 0.0627066 and 0.0627070 (rule 14) |

I drew 200,000 such mixtures, each with its mean named: means from 3 to 10, deviations from 0.0005 to 0.01,
weights from 0.001 to 1, and a tolerance of 1e-6 or 1e-8. In 633 it converged outside its error. A
Laplace background shows it too: e^-|x| / 2 + 0.01 N(12, 0.005) to 1e-4 gives 1.0050001 ± 7.1e-5.

### Bug 2: a quantile aborts the caller's program
**Input:** `x / (exp(x / 5) - 1)` from 0 to 1000, with nothing named. `quantile` for the lower share 0.5, to a
relative 1e-8.

**Right answer:** `converged` at 5.39527703. That's what it gives if `refine` runs first, or if the formula uses
`expm1`. The formula gives infinity just beside 0, and README.md says that a probe's infinity at a finite end
is ignored.

**What it did:** it printed `Panic at src/quantile.stet:101 "every piece's error is finite"`, and the process
died of SIGABRT. So does `quantile_with_height`, and declaring 0 singular doesn't help.

I tried ten formulas that give infinity beside 0, such as `z / log(1 + z) * exp(-z)` and
`z * z * exp(-z) / pow(1 - exp(-z), 2)`, where z is x over a scale. With drawn scales, ranges and shares,
1,324 of 15,000 quantiles aborted, and each formula did so at least 70 times.

### For the owner to decide
The pages allow each of these but the last, and a user could be hurt by them.
- **A converged density can be far off.** The tolerance is on the point alone. For N(1e9, 1), with 1e9 named, the
  lower share 0.975 converges to 1e-8 at 1e9 + 8.04, with the density 3.6e-15. At the true point it's 0.058, so
  the standard error would be 1e13 times too large. The whole can be rough too: at shares of 1e-6 or less
  and tolerances from 1e-6 to 1e-10, densities were up to 3% off. Should the density have a tolerance?
- **A peak at a singular end can be missed.** e^-x / √x + 1e7 e^(-1e7 x) from 0 to ∞, with 0 singular, converges
  to 1.77245 ± 1e-4 at a relative 1e-4. The area is 2.77245, and that's found at 1e-6.
- **So can an unnamed peak that isn't very narrow.** N(0, 1) + 0.0523 N(9.93, 0.0534) converges to 1 ± 4e-8 at 1e-5.
- **A faint pole or a short stretch of NaN passes for a number.** 1e12 + 1 / (1 - x) from 0 to 1 diverges, and
  converges to 1e-8 even with 1 singular. A function that's NaN from 0.499 to 0.501 converges with no warning.
- **Many heights can take minutes.** 40,000 of them on sin² x + cos² x, from 0 to 1, took 100 s. The plain
  quantiles took 3 s, and as many heights of a normal density took 6 s.
- **A part of a vast range is slower than README.md says.** For `(float)exp(-x)`, the part from 0.1 to 0.7
  to 1e-8 spends its budget in 0.05 s if the range is 0 to ∞, and in 15 s if it's 0 to DBL_MAX. With ten
  times the budget it takes 24 s.

### What else I tried
- 76,000 integrals from 19 families of densities, with five mixed requests each. All but one family were checked
  against closed forms in quadruple precision. The only areas or bounds that missed the truth were bug 1's.
- 120,000 more wholes: spike and slab, two exponentials, damped waves, moments, and the two kinds of missed peak above.
- Four minutes of hostile integrals on four cores: noise, NaN, odd points, vast and tiny scales, and points at ±0,
  ±DBL_MAX or a few doubles apart. None aborted, called a singular point or overran a budget. Continuing made
  the same calls, and repeating made none. One was slow, with parts of a range up to 4e298, as above.
- 50,000 corners, budgets of a million calls, and 40,000 parts on one integral. Each took a few seconds at most.
- hosts/c/requests.c at ten times the gate's size fails on two parts, and neither is a bug. In `requests 2000 4`, a
  lognormal part is six doubles wide and the test's reference cancels. Quadruple precision agrees with the library.
  In `requests 2000 3`, a part's whole area is in the ten doubles before a jump, so `stuck` is fair.
