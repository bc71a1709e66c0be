// Makes random requests for parts and quantiles on one integral after another, whose areas are known
// in closed form, and then asks for the whole. The arguments are how many integrals of each family,
// and a seed.
//
// Two runs at ten times the usual size fail, each on one part, through no fault of the library:
// - With `2000 3`, all of a part's area is in the ten doubles before a jump, so `stuck` is fair.
// - With `2000 4`, a lognormal part is six doubles wide, and this test's formula for its area cancels.
//   Quadruple precision agrees with the library.
#include <float.h>
#include <math.h>
#include <stdio.h>
#include <stdlib.h>
#include "integrals.h"

typedef long double Exact;

typedef struct {
  double low, high;
  double corner, singular;  // Infinity, which is never inside a range, stands for none.
  double a, b;              // The function's parameters.
} Case;

typedef struct {
  const char *name;
  integrals_Integral_refine_f f;
  Exact (*below)(const Case *, Exact), (*above)(const Case *, Exact);
  void (*draw)(Case *);
} Family;

static double uniform(double low, double high) { return low + (high - low) * drand48(); }
static double magnitude(double low, double high) { return pow(10, uniform(low, high)); }
static bool one_in(int n) { return lrand48() % n == 0; }

// A family is a formula in x, a and b, its areas below and above x, and a block that draws a case `k`.
#define FORMULA(type, name, context, formula) \
  static type name(context, type x) {         \
    const Case *k = given;                    \
    type a = k->a, b = k->b;                  \
    (void)a, (void)b;                         \
    return formula;                           \
  }
#define FAMILY(name, formula, below, above)                                           \
  FORMULA(double, name##_at, void *given, formula)                                    \
  FORMULA(Exact, name##_below, const Case *given, below)                              \
  FORMULA(Exact, name##_above, const Case *given, above)                              \
  static void draw_##name(Case *k);                                                   \
  static const Family name = {#name, name##_at, name##_below, name##_above, draw_##name}; \
  static void draw_##name(Case *k)

#define PI acosl(-1)

FAMILY(normal, exp(-pow((x - a) / b, 2)), b * sqrtl(PI) / 2 * erfcl((a - x) / b),
       b * sqrtl(PI) / 2 * erfcl((x - a) / b)) {
  k->low = -INFINITY, k->high = INFINITY, k->a = uniform(-5, 5), k->b = magnitude(-0.5, 2);
}

FAMILY(cauchy, b / hypot(x - a, b) / hypot(x - a, b), atan2l(b, a - x), atan2l(b, x - a)) {
  k->low = -INFINITY, k->high = INFINITY, k->a = uniform(-5, 5), k->b = magnitude(-2, 2);
}

FAMILY(weibull, a * pow(x, a - 1) * exp(-pow(x, a)), -expm1l(-powl(x, a)), expl(-powl(x, a))) {
  k->high = INFINITY, k->singular = 0, k->a = lrand48() % 128 / 32.0 + 0.125;
}

FAMILY(lognormal, exp(-pow((log(x) - a) / b, 2)) / x, b * sqrtl(PI) / 2 * erfcl((a - logl(x)) / b),
       b * sqrtl(PI) / 2 * erfcl((logl(x) - a) / b)) {
  k->high = INFINITY, k->a = uniform(-3, 3), k->b = uniform(0.5, 3);
}

FAMILY(pareto, a * pow(1 + x, -1 - a), -expm1l(-a * log1pl(x)), powl(1 + x, -a)) {
  k->high = INFINITY, k->a = lrand48() % 128 / 32.0 + 0.125;
}

FAMILY(arcsine, 1 / sqrt(x * (1 - x)), 2 * atan2l(sqrtl(x), sqrtl(1 - x)), 2 * atan2l(sqrtl(1 - x), sqrtl(x))) {
  (void)k;
}

// Kumaraswamy's density, which is like a power at each end.
FAMILY(two_ends, a * b * pow(x, a - 1) * pow(-expm1(a * log(x)), b - 1), -expm1l(b * log1pl(-powl(x, a))),
       powl(-expm1l(a * logl(x)), b)) {
  k->a = (1 + lrand48() % 64) / 32.0, k->b = (1 + lrand48() % 64) / 32.0;
}

FAMILY(named_cusp, b * pow(fabs(x - a), b - 1),
       x < a ? -powl(a, b) * expm1l(b * (x < a / 2 ? log1pl(-x / a) : logl((a - x) / a))) : powl(a, b) + powl(x - a, b),
       x < a ? powl(1 - a, b) + powl(a - x, b) : powl(1 - a, b) - powl(x - a, b)) {
  k->singular = k->a = uniform(0.1, 0.9), k->b = (1 + lrand48() % 64) / 32.0;
}

FAMILY(logarithm, -log(x), x > 0 ? x - x * logl(x) : 0, x > 0 ? 1 - x + x * logl(x) : 1) { (void)k; }

FAMILY(jump, x < a ? 1 : b, x < a ? x : a + b * (x - a), x < a ? a - x + b * (1 - a) : b * (1 - x)) {
  k->a = uniform(0.1, 0.9), k->b = one_in(3) ? 0 : magnitude(-3, 3), k->corner = one_in(2) ? k->a : INFINITY;
}

FAMILY(wave, 2 + cos(a * x), 2 * x + sinl(a * x) / a, 2 * (1 - x) + 2 * cosl(a * (1 + x) / 2) * sinl(a * (1 - x) / 2) / a) {
  k->a = magnitude(0, 2.5);
}

static integrals_Integral begin(const Case *k, double low, double high) {
  return integrals_Integral_new(low, high, (integrals_F64Slice){&k->corner, 1}, (integrals_F64Slice){&k->singular, 1}).ok;
}

// Returns a point that's often very close to an end, the function's feature or an earlier point.
static double draw_point(const Case *k, double earlier) {
  double marks[] = {k->low, k->high, 0, k->a, 0.5, earlier}, x = marks[lrand48() % 6], side = one_in(2) ? 1 : -1;
  switch (lrand48() % 6) {
    case 0: return x;
    case 1: for (int steps = magnitude(0, 3.5); steps > 0; steps--) x = nextafter(x, side * INFINITY); return x;
    case 2: return isinf(x) ? copysign(magnitude(0, 308), x) : x + side * magnitude(x == 0 ? -320 : -16, 0);
    case 3: return isinf(x) ? copysign(magnitude(0, 3), x) : x + side * magnitude(-16, 0);
    default: return isinf(k->high) ? uniform(-10, 10) : uniform(0, 1);
  }
}

// Returns what a true area may be off by, given the larger one that it's worked out from.
static Exact slack(const Family *family, const Case *k, Exact area, Exact larger) {
  // No call can place a jump between two doubles.
  if (family == &jump) return DBL_EPSILON * (1 + k->b);

  // These formulas for the area cancel near 1.
  if (family == &named_cusp || family == &logarithm) return 1e-18;

  // The exponential of a rounded number is a little off, and far enough out it underflows.
  bool is_exponential = family == &normal || family == &lognormal || family == &weibull;
  return 1e-16L * larger + (is_exponential ? 2e-13L * area : 0);
}

static int failures;

#define FAIL(format, ...) \
  (failures++ < 10 ? printf("FAILED %s(%.17g, %.17g): " format "\n", family->name, k->a, k->b, __VA_ARGS__) : 0)

static bool has_converged(integrals_Outcome outcome) {
  return outcome == integrals_Outcome_converged || outcome == integrals_Outcome_only_zeros;
}

// Returns whether a new integral on that range gets two digits more than the tolerance asks for.
static bool is_easy(const Family *family, Case *k, double low, double high, integrals_Tolerance tolerance) {
  integrals_Integral alone = begin(k, low, high);
  tolerance.relative /= 100;
  integrals_Answer answer = integrals_Integral_refine(&alone, &tolerance, 100000, family->f, k).ok;
  integrals_drop_Integral(&alone);
  return has_converged(answer.outcome);
}

// Its error has to cover the truth however the run ended.
static void check_part(const Family *family, Case *k, integrals_Integral *integral, double from, double to,
                       integrals_Tolerance tolerance) {
  double low = fmin(fmax(from, k->low), k->high), high = fmin(fmax(to, k->low), k->high);
  double near = fmin(fabs(low), fabs(high));
  Exact below = family->below(k, high), above = family->above(k, low);
  Exact truth = below < above ? below - family->below(k, low) : above - family->above(k, high);
  Exact underflow = isinf(near) ? 0 : 1e-307L * (1 + near);
  Exact allowed = slack(family, k, truth, fminl(below, above)) + underflow;

  integrals_Answer answer;
  for (int run = 0; run < 2; run++) {
    int64_t budget = run == 0 ? lrand48() % 500 : 100000;
    answer = integrals_Integral_part(integral, from, to, &tolerance, budget, family->f, k).ok;
    if (!(fabsl(answer.area - truth) <= answer.error + allowed)) {
      FAIL("%.17g to %.17g is %.17g +/- %g, and not %.17Lg", from, to, answer.area, answer.error, truth);
    }
  }

  // A part that's only some thousands of doubles wide may be too close to a pole or a jump.
  bool is_due = tolerance.relative >= 1e-8 && high - low > fmax(1e-6 * near, 1e-300);
  if (is_due && !has_converged(answer.outcome) && is_easy(family, k, low, high, tolerance)) {
    FAIL("%.17g to %.17g ended as %d at %g", from, to, answer.outcome, tolerance.relative);
  }
}

static int heights, costly_heights;

// Asks for a quantile that's just been found again, with its height. That seldom takes two calls.
static integrals_Quantile check_height(const Family *family, Case *k, integrals_Integral *integral, double share,
                                       integrals_Side side, integrals_Tolerance tolerance) {
  integrals_QuantileWithHeight found =
      integrals_Integral_quantile_with_height(integral, share, side, &tolerance, 100000, family->f, k).ok;
  integrals_Answer whole = integrals_Integral_refine(integral, &(integrals_Tolerance){0, 0}, 0, family->f, k).ok;
  double x = found.quantile.point;
  bool is_due = k->low < x && x < k->high && x != k->singular && isfinite(whole.error);
  if (is_due ? found.height != family->f(k, x) || found.density != found.height / whole.area
             : !isnan(found.height) || !isnan(found.density)) {
    FAIL("the height at %.17g is %.17g, and the density %.17g", x, found.height, found.density);
  }

  heights++, costly_heights += found.quantile.calls > 1;
  return found.quantile;
}

// Its bounds have to hold the true point however the run ended. Returns the point.
static double check_quantile(const Family *family, Case *k, integrals_Integral *integral,
                             integrals_Tolerance tolerance, bool has_heights) {
  double share = one_in(2) ? drand48() : magnitude(-30, 0);
  integrals_Side side = one_in(2) ? integrals_Side_below : integrals_Side_above;
  Exact (*area)(const Case *, Exact) = side == integrals_Side_below ? family->below : family->above;
  Exact goal = share * family->above(k, k->low), allowed = slack(family, k, goal, goal);

  integrals_Quantile found;
  for (int run = 0; run < 2 + has_heights; run++) {
    int64_t budget = run == 0 ? lrand48() % 1000 : 100000;
    found = run < 2 ? integrals_Integral_quantile(integral, share, side, &tolerance, budget, family->f, k).ok
                    : check_height(family, k, integral, share, side, tolerance);
    Exact at_low = area(k, found.low), at_high = area(k, found.high);
    if (!(fminl(at_low, at_high) - allowed <= goal && goal <= fmaxl(at_low, at_high) + allowed)) {
      FAIL("share %.17g on side %d isn't from %.17g to %.17g", share, side, found.low, found.high);
    }
  }

  // The point may be beyond a tail's horizon, or too near to zero for a double.
  bool is_due = tolerance.relative >= 1e-6 && found.low < 1e60 && fabs(found.high) > 1e-250;
  if (is_due && found.outcome != integrals_Outcome_converged) {
    FAIL("share %.17g on side %d ended as %d at %g", share, side, found.outcome, tolerance.relative);
  }
  return found.point;
}

static void check(const Family *family, int count, bool has_heights) {
  for (int i = 0; i < count; i++) {
    Case drawn = {.low = 0, .high = 1, .corner = INFINITY, .singular = INFINITY}, *k = &drawn;
    family->draw(k);
    integrals_Integral integral = begin(k, k->low, k->high);

    double point = 0.3;
    for (int request = 0; request < 6; request++) {
      integrals_Tolerance tolerance = {.absolute = 0, .relative = magnitude(-16, -3)};
      if (one_in(3)) {
        point = check_quantile(family, k, &integral, tolerance, has_heights);
      } else {
        double other = draw_point(k, point);
        point = draw_point(k, other);
        check_part(family, k, &integral, fmin(point, other), fmax(point, other), tolerance);
      }
    }

    // None of that has spoiled the integral.
    integrals_Tolerance tolerance = {.absolute = 0, .relative = magnitude(family == &jump ? -9 : -12, -6)};
    integrals_Answer whole = integrals_Integral_refine(&integral, &tolerance, 100000, family->f, k).ok;
    if (!(fabsl(whole.area - family->above(k, k->low)) <= whole.error) ||
        (!has_converged(whole.outcome) && is_easy(family, k, k->low, k->high, tolerance))) {
      FAIL("the whole ended as %d at %g, with %.17g +/- %g", whole.outcome, tolerance.relative, whole.area, whole.error);
    }
    integrals_drop_Integral(&integral);
  }
}

int main(int argc, char **argv) {
  const Family *families[] = {&normal, &cauchy, &weibull, &lognormal, &pareto, &arcsine,
                              &two_ends, &named_cusp, &logarithm, &jump, &wave};
  srand48(argc > 2 ? atoi(argv[2]) : 1);
  for (int has_heights = 0; has_heights < 2; has_heights++) {
    for (size_t i = 0; i < sizeof families / sizeof *families; i++) {
      check(families[i], argc > 1 ? atoi(argv[1]) : 200, has_heights);
    }
  }
  printf("%d requests failed, and %d of %d heights took more than one call.\n", failures, costly_heights, heights);
  return failures != 0 || costly_heights > heights / 100;
}
