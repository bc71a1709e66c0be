// Checks the estimated error against the true one, on families of integrals whose areas are known
// in closed form, with random parameters, tolerances and budgets. An argument sets how many of each.
#include <math.h>
#include <stdio.h>
#include <stdlib.h>
#include "integrals.h"

typedef struct {
  double low, high;
  double corner, singular;  // Infinity, which is never inside a range, stands for none.
  double a, b, c;           // The function's parameters.
  long double truth;
} Case;

static double uniform(double low, double high) { return low + (high - low) * drand48(); }
static double magnitude(double low, double high) { return pow(10, uniform(low, high)); }

// A family is a formula in x, a, b and c, and then a block that draws a case `k`.
#define FAMILY(name, formula)                    \
  static double name(void *context, double x) {  \
    const Case *k = context;                     \
    double a = k->a, b = k->b, c = k->c;         \
    (void)a, (void)b, (void)c;                   \
    return formula;                              \
  }                                              \
  static void draw_##name(Case *k)

FAMILY(wave, 2 + cos(a * x + b)) {
  k->a = magnitude(0, 3), k->b = uniform(0, 6);
  k->truth = 2 + (sinl((long double)k->a + k->b) - sinl(k->b)) / k->a;
}

FAMILY(jump, x > a ? exp(b * x) : 0) {
  k->a = uniform(0, 1), k->b = uniform(0.1, 5);
  k->truth = (expl(k->b) - expl((long double)k->b * k->a)) / k->b;
}

FAMILY(small_jump, exp(x) + (x > a ? b : 0)) {
  k->a = uniform(0, 1), k->b = magnitude(-10, 0);
  k->truth = expm1l(1) + k->b * (1.0L - k->a);
}

FAMILY(kink, exp(-b * fabs(x - a))) {
  k->a = uniform(0, 1), k->b = magnitude(-1, 2);
  k->truth = -(expm1l(-(long double)k->b * k->a) + expm1l(-k->b * (1.0L - k->a))) / k->b;
}

FAMILY(spike, b / ((x - a) * (x - a) + b * b)) {
  k->a = uniform(0, 1), k->b = magnitude(-6, 0);
  k->truth = atanl((1.0L - k->a) / k->b) + atanl((long double)k->a / k->b);
}

static long double cusp_area(const Case *k) {
  return (powl(k->a, k->b + 1.0L) + powl(1.0L - k->a, k->b + 1.0L)) / (k->b + 1.0L);
}

FAMILY(unnamed_cusp, pow(fabs(x - a), b)) {
  k->a = uniform(0, 1), k->b = uniform(-0.5, 2);
  k->truth = cusp_area(k);
}

FAMILY(named_cusp, pow(fabs(x - a), b)) {
  k->singular = k->a = uniform(0, 1), k->b = uniform(-0.99, 1);
  k->truth = cusp_area(k);
}

FAMILY(beta, pow(x, a - 1) * pow(1 - x, b - 1)) {
  k->a = magnitude(-2, 1), k->b = magnitude(-2, 1);
  k->truth = tgammal(k->a) * tgammal(k->b) / tgammal((long double)k->a + k->b);
}

FAMILY(two_powers, pow(x, a) + c * pow(x, b)) {
  k->a = uniform(-0.9, 0.5), k->b = uniform(-0.9, 0.5), k->c = magnitude(-6, 0);
  k->truth = 1 / (k->a + 1.0L) + k->c / (k->b + 1.0L);
}

FAMILY(power_and_log, -pow(x, a) * log(x)) {
  k->a = uniform(-0.9, 1);
  k->truth = 1 / powl(k->a + 1.0L, 2);
}

FAMILY(near_pole, pow(x + b, a)) {
  k->a = uniform(-2, 0.5), k->b = magnitude(-15, 0);
  long double power = k->a + 1.0L;
  k->truth = -powl(1.0L + k->b, power) * expm1l(-power * log1pl(1.0L / k->b)) / power;
}

FAMILY(gamma_density, pow(x / b, a - 1) * exp(-x / b)) {
  k->high = INFINITY, k->a = magnitude(-2, 1), k->b = magnitude(-6, 6);
  k->truth = tgammal(k->a) * k->b;
}

FAMILY(weibull, a * pow(x, a - 1) * exp(-pow(x, a))) {
  k->high = INFINITY, k->a = uniform(0.2, 8), k->truth = 1;
}

FAMILY(normal, exp(-pow((x - a) / b, 2) / 2)) {
  k->low = -INFINITY, k->high = INFINITY;
  k->corner = k->a = uniform(-1, 1) * magnitude(0, 4), k->b = magnitude(-3, 6);
  k->truth = k->b * sqrtl(2 * acosl(-1));
}

FAMILY(lognormal, exp(-pow((log(x) - a) / b, 2) / 2) / x) {
  k->high = INFINITY, k->a = uniform(-10, 10), k->b = uniform(0.5, 5);
  k->truth = k->b * sqrtl(2 * acosl(-1));
}

FAMILY(student, pow(1 + x * x / a, -(a + 1) / 2)) {
  k->low = -INFINITY, k->high = INFINITY, k->a = magnitude(-1.5, 1.5);
  k->truth = sqrtl(k->a * acosl(-1)) * tgammal(k->a / 2) / tgammal((k->a + 1.0L) / 2);
}

FAMILY(slow_tail, 1 / (x * pow(log(x), a))) {
  k->low = 2, k->high = INFINITY, k->a = uniform(1.5, 6);
  k->truth = powl(logl(2), 1 - k->a) / (k->a - 1);
}

// Returns how many cases failed. One fails if its error doesn't cover the truth, however the run
// ended, or if it can't converge to the family's `reach`.
static int check(const char *name, integrals_Integral_refine_f f, void (*draw)(Case *), double reach,
                 int count) {
  int failures = 0;
  long calls = 0;
  double worst = 0;
  for (int i = 0; i < count; i++) {
    Case k = {.low = 0, .high = 1, .corner = INFINITY, .singular = INFINITY};
    draw(&k);
    integrals_Integral integral = integrals_Integral_new(k.low, k.high,
        (integrals_F64Slice){&k.corner, 1}, (integrals_F64Slice){&k.singular, 1}).ok;

    integrals_Tolerance tolerance = {.absolute = 0, .relative = magnitude(-14, -2)};
    for (int run = 0; run < 2; run++) {
      int64_t budget = run == 0 ? (int64_t)uniform(500, 2000) : 100000;
      integrals_Answer answer = integrals_Integral_refine(&integral, &tolerance, budget, f, &k).ok;
      double miss = fabsl(answer.area - k.truth);
      bool is_due = run == 1 && tolerance.relative >= reach;
      if (!(miss <= answer.error) || (is_due && answer.outcome != integrals_Outcome_converged)) {
        if (failures++ < 3) {
          printf("FAILED %s(%.17g, %.17g, %.17g) to %g: outcome %d, error %g, true error %g\n", name,
                 k.a, k.b, k.c, tolerance.relative, answer.outcome, answer.error, miss);
        }
      }
      worst = fmax(worst, miss / answer.error);
      calls += answer.calls;
    }
    integrals_drop_Integral(&integral);
  }

  printf("%-14s %d failed, %5ld calls each, true error at most %.2g of the estimate\n", name, failures,
         calls / count, worst);
  return failures;
}

int main(int argc, char **argv) {
  int count = argc > 1 ? atoi(argv[1]) : 2000, failures = 0;
  srand48(1);

#define CHECK(name, reach) failures += check(#name, name, draw_##name, reach, count)
  CHECK(wave, 1e-12);
  CHECK(jump, 1e-7);
  CHECK(small_jump, 1e-11);
  CHECK(kink, 1e-12);
  CHECK(spike, 1e-9);
  CHECK(unnamed_cusp, 1e-4);
  CHECK(named_cusp, 1e-10);
  CHECK(beta, 1e-7);
  CHECK(two_powers, 1e-12);
  CHECK(power_and_log, 1e-12);
  CHECK(near_pole, 1e-12);
  CHECK(gamma_density, 1e-12);
  CHECK(weibull, 1e-12);
  CHECK(normal, 1e-8);
  CHECK(lognormal, 1e-12);
  CHECK(student, 1e-12);
  CHECK(slow_tail, INFINITY);
  return failures != 0;
}
