# Reviews
Bugs 1 to 5 have since been fixed, and their inputs are in tests/.

## 2027-01-07, at 8f9ffc5
Two bugs. Every result here is from a C caller, on a new integral, with an absolute tolerance of 0 and a
budget of 100,000 unless it says otherwise. N(m, s) is the normal density with mean m and deviation s.

### Bug 1: half of a named peak, or all of it, is left out of an answer that says `converged`
**Input:** N(0, 1) + 0.4 N(7, 0.002) over the whole line, with 7 named as a corner. `refine` to a relative 1e-8.

**Right answer:** 1.4, or an error that covers it. Naming a narrow peak is what README.md says to do. And
rules 5, 7 and 8 apply, since the probe beside the corner returns the very top of the peak.

**What it did:** `converged`, with 1.2000000000 ± 3.6e-9, after 719 calls. With the weight 0.2 or 0.5 it's right.

N(0, 1) + 0.1 N(6, 0.002), with 6 named, has the area 1.1 and the median 0.1256613. Each of these converged:

| Request | Relative tolerance | Answer |
|-|-|-|
| `refine` | 1e-3 | 1.000000002 ± 2.3e-4, though a call had returned 19.9, at the double before 6 |
| `refine` | 1e-6 | 1.050000001 ± 1.3e-7 |
| `quantile`, lower share 0.5 | 1e-5 | 0.0627068, with the bounds 0.0627066 and 0.0627070 (rule 14) |

I drew 200,000 such mixtures, each with its mean named: means from 3 to 10, deviations from 0.0005 to 0.01,
weights from 0.001 to 1, and a tolerance of 1e-6 or 1e-8. In 633 it converged outside its error. A
Laplace background shows it too: e^-|x| / 2 + 0.01 N(12, 0.005) to 1e-4 gives 1.0050001 ± 7.1e-5.

### Bug 2: a quantile aborts the caller's program
**Input:** `x / (exp(x / 5) - 1)` from 0 to 1000, with nothing named. `quantile` for the lower share 0.5, to a
relative 1e-8.

**Right answer:** `converged` at 5.39527703. That's what it gives if `refine` runs first, or if the formula uses
`expm1`. The formula gives infinity just beside 0, and README.md says that a probe's infinity at a finite end
is ignored.

**What it did:** it printed `Panic at src/quantile.stet:101 "every piece's error is finite"`, and the process
died of SIGABRT. So does `quantile_with_height`, and declaring 0 singular doesn't help.

I tried ten formulas that give infinity beside 0, such as `z / log(1 + z) * exp(-z)` and
`z * z * exp(-z) / pow(1 - exp(-z), 2)`, where z is x over a scale. With drawn scales, ranges and shares,
1,324 of 15,000 quantiles aborted, and each formula did so at least 70 times.

### For the owner to decide
The pages allow each of these but the last, and a user could be hurt by them.
- **A converged density can be far off.** The tolerance is on the point alone. For N(1e9, 1), with 1e9 named, the
  lower share 0.975 converges to 1e-8 at 1e9 + 8.04, with the density 3.6e-15. At the true point it's 0.058, so
  the standard error would be 1e13 times too large. The whole can be rough too: at shares of 1e-6 or less
  and tolerances from 1e-6 to 1e-10, densities were up to 3% off. Should the density have a tolerance?
- **A peak at a singular end can be missed.** e^-x / √x + 1e7 e^(-1e7 x) from 0 to ∞, with 0 singular, converges
  to 1.77245 ± 1e-4 at a relative 1e-4. The area is 2.77245, and that's found at 1e-6.
- **So can an unnamed peak that isn't very narrow.** N(0, 1) + 0.0523 N(9.93, 0.0534) converges to 1 ± 4e-8 at 1e-5.
- **A faint pole or a short stretch of NaN passes for a number.** 1e12 + 1 / (1 - x) from 0 to 1 diverges, and
  converges to 1e-8 even with 1 singular. A function that's NaN from 0.499 to 0.501 converges with no warning.
- **Many heights can take minutes.** 40,000 of them on sin² x + cos² x, from 0 to 1, took 100 s. The plain
  quantiles took 3 s, and as many heights of a normal density took 6 s.
- **A part of a vast range is slower than README.md says.** For `(float)exp(-x)`, the part from 0.1 to 0.7
  to 1e-8 spends its budget in 0.05 s if the range is 0 to ∞, and in 15 s if it's 0 to DBL_MAX. With ten
  times the budget it takes 24 s.

### What else I tried
- 76,000 integrals from 19 families of densities, with five mixed requests each. All but one family were checked
  against closed forms in quadruple precision. The only areas or bounds that missed the truth were bug 1's.
- 120,000 more wholes: spike and slab, two exponentials, damped waves, moments, and the two kinds of missed peak above.
- Four minutes of hostile integrals on four cores: noise, NaN, odd points, vast and tiny scales, and points at ±0,
  ±DBL_MAX or a few doubles apart. None aborted, called a singular point or overran a budget. Continuing made
  the same calls, and repeating made none. One was slow, with parts of a range up to 4e298, as above.
- 50,000 corners, budgets of a million calls, and 40,000 parts on one integral. Each took a few seconds at most.
- hosts/c/requests.c at ten times the gate's size fails on two parts, and neither is a bug. In `requests 2000 4`, a
  lognormal part is six doubles wide and the test's reference cancels. Quadruple precision agrees with the library.
  In `requests 2000 3`, a part's whole area is in the ten doubles before a jump, so `stuck` is fair.

## 2027-01-07, at 170d13a
Three more bugs, numbered on from those above, which are still open. The same conventions hold.

### Bug 3: a part that's continued after another run may never finish
**Input:** N(0, 1) over the whole line. Ask by turns for the part from 10 to ∞ and the part from -∞ to -10, each
to a relative 1e-8 with a budget of 100, until they converge.

**Right answer:** 7.619853e-24 for each, after some 1,750 calls. That's what the same runs give if one part is
finished before the other is begun. README.md says that runs "may come in any order, and each builds on the
earlier ones", and rule 6 says that stopping and continuing costs nothing.

**What it did:** after 1,000 rounds both were still `out_of_calls`, at -1.3e-6 ± 0.16. It had made 138,046 calls,
at only 182 different points. A caller that asks again until the outcome changes would loop for ever.

One part is enough, if `refine` with a budget of 0 comes between its runs. That's how README.md says to read the
whole's error. Take e^(-x/2) / √x from 0 to ∞, with 0 singular, and the part from 0 to 0.001, to 1e-10. Alone it takes
598 calls. With a budget of 500 and that `refine` between, it was `out_of_calls` after 1,000 runs and 482,977 calls.
A narrow part around an unnamed jump did the same with a budget of 1,000.

### Bug 4: a part that diverges is given a number, and says `converged`
**Input:** `1 / fabs(x - 4.61)` from 0 to 20, with nothing named. The part from 4.61 to 5.61, to a relative 0.02.

**Right answer:** `stuck` with an infinite error, by rule 5. That's what it says if 4.61 is declared singular, or if
4.61 to 5.61 is the whole range. README.md warns of poles in narrow pieces, but says that what a part has within
1,000 doubles of a pole "has that whole piece's error". Here the table gives that piece an infinite error.

**What it did:** `converged`, with 35.44 ± 0.61, after 2,921 calls. It does so even straight after `refine` has
found the pole and said `stuck` with an infinite error.

For N(0, 1) / |x - c| and parts that begin at c, with c from 0.01 to 9.99, 156 of 3,996 converged at a tolerance
of 0.05. None did at 0.01 or less, but the part above is then `stuck` with the same finite error.

### Bug 5: a quantile or a part spoils the whole for good
**Input:** `pow(1 - x / 0.93, -0.8)` from 0 to 0.93, with 0.93 singular. `refine` to a relative 1e-3, then
`quantile` for the lower share 0.5 to 1e-6, and then the first `refine` again.

**Right answer:** `converged` both times, by rule 16. The area is 4.65, which the first answer covered, and no
call returned NaN or infinity.

**What it did:** the first `refine` converged, with 4.6505 ± 0.0046. The second was `stuck`, with 4.647 ± 0.3, and so
was one to 1e-2. The part from 0.5 to 0.93 does the same harm as the quantile, and so does a `refine` to 1e-6.

I tried `pow(1 - x / w, p)` for 200 widths and powers from -0.9 to -0.5, each with one quantile or part. Of 6,124
wholes that had converged, 898 no longer did. One is `pow(1 - x / 11, -0.5)` at 1e-6, after its median to 1e-8.

### For the owner to decide
The pages name or allow each of these, and a user could be hurt by them.
- **A probe's infinity can hide a bump or a divergence.** `1 + z / (exp(z) - 1)`, where z is x / 2, from 0 to 20,000
  converges to 20000.0000 ± 0.0002 at 1e-6. The area is 20003.29, which is found with `expm1`. And `exp(1e-7 / x)`
  from 0 to 1 diverges, but converges to 1 at 1e-4, even with 0 singular.
- **Naming a peak at 0 isn't enough if it's narrower than the probe's distance.** N(0, 1) + N(0, 1e-18), with 0
  named, converges to 1 ± 5e-11. The area is 2.
- **A tail that rounds to 0 passes for a light one.** `1 - exp(-pow(x, -1.1))` from 0 to ∞ is a Fréchet mean of
  10.506, and converges to 10.18 ± 0.01 at 1e-3. `log(1 + 1 / x)` diverges, and converges to 38.0.
- **A textbook density can have no quantiles.** The logistic `exp(x) / pow(1 + exp(x), 2)` is NaN beyond 709.8, so its
  whole and its 97.5% point are `stuck`. So is the whole of the Gumbel `exp(-x) * exp(-exp(-x))`.
- **A finite area can be called `divergent`.** `pow(1 - x / 3, -0.9)` from 0 to 3 has the area 30. It's `stuck` with an
  infinite error even at 1e-2, while `pow(3 - x, -0.9)` converges to 1e-8 in 23 calls.

### What else I tried
- Tens of thousands of integrals from 14 families, with five mixed requests each, against closed forms in quadruple
  precision. They included histograms, kernel estimates, shifted and lopsided poles, and signed functions. No area,
  running total or bound missed the truth by more than rounding.
- Those and eight more families, comparing each request with the same one on a new integral. Rules 10 and 13 held.
  Rule 16 otherwise gave way where a formula overflows far out, or an area underflows. Two quantiles at a very
  steep pole were `stuck` after earlier runs, though they converge on a new integral, much as in bug 5.
- 220,000 parts beside NaN, infinity, a pole or noise. All converged to the truth in under 3,000 calls (rule 15).
- 27,000 densities scaled by up to 2^±950, which changed no outcome and moved no answer beyond its error.
- 86,000 parts of a named peak on a pole or a heavy tail. One lost half of the peak, which looks like bug 1.
- 800,000 parts of formulas like bug 2's. None aborted, and only the bump above was missed.
- A double integral on eight threads, an integral passed from thread to thread, 100,000 singular points, and
  README.md's three examples, at -O2 and -Ofast. All were right.
