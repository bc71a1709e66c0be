// Tests what only a C caller shows: nested and concurrent use, refusals, hostile functions and size.
// An argument sets the budget of the largest run.
#include <float.h>
#include <math.h>
#include <pthread.h>
#include <stdio.h>
#include <stdlib.h>
#include "integrals.h"

#define EXPECT(condition) \
  ((condition) ? (void)0 : (printf("FAILED at line %d: %s\n", __LINE__, #condition), exit(1)))

static const integrals_F64Slice no_points = {NULL, 0};
static const integrals_Tolerance tight = {.absolute = 0, .relative = 1e-10};

static integrals_Answer integrate(double low, double high, integrals_Integral_refine_f f, void *context) {
  integrals_Integral integral = integrals_Integral_new(low, high, no_points, no_points).ok;
  integrals_Answer answer = integrals_Integral_refine(&integral, &tight, 100000, f, context).ok;
  integrals_drop_Integral(&integral);
  EXPECT(answer.outcome == integrals_Outcome_converged);
  return answer;
}

// Checks that the table runs from end to end, and adds up to the answer.
static void check_table(const integrals_Integral *integral, double low, double high, integrals_Answer answer) {
  integrals_RowList rows = integrals_Integral_running_totals(integral);
  double reached = low, total = 0, size = 0;
  for (size_t i = 0; i < rows.size; i++) {
    EXPECT(rows.data[i].low == reached && rows.data[i].high > reached && rows.data[i].error >= 0);
    reached = rows.data[i].high, total = rows.data[i].running_area, size += fabs(rows.data[i].area);
  }
  EXPECT(reached == high);

  // The two are added in different orders, so within rounding of DBL_MAX either may overflow.
  double rounding = 20 * DBL_EPSILON * size;
  EXPECT(isinf(size + rounding) || fabs(total - answer.area) <= rounding);
  integrals_drop_RowList(&rows);
}

static double bell(void *x, double y) { return exp(-*(double *)x * *(double *)x - y * y); }

static double slice_of_bell(void *context, double x) {
  (void)context;
  return integrate(0, INFINITY, bell, &x).area;
}

static void *integrate_bell_twice(void *area) {
  *(double *)area = integrate(0, 5, slice_of_bell, NULL).area;
  return NULL;
}

static void test_nested_integrals_on_several_threads(void) {
  pthread_t threads[4];
  double areas[4];
  for (int i = 0; i < 4; i++) EXPECT(pthread_create(&threads[i], NULL, integrate_bell_twice, &areas[i]) == 0);
  for (int i = 0; i < 4; i++) pthread_join(threads[i], NULL);
  for (int i = 0; i < 4; i++) EXPECT(areas[i] == areas[0] && fabs(areas[i] - M_PI / 4 * erf(5)) < 1e-10);
}

static void test_refusals(void) {
  integrals_IntegralOrProblem made = integrals_Integral_new(1, 0, no_points, no_points);
  EXPECT(made.kind == integrals_IntegralOrProblem_failed && made.failed == integrals_Problem_bad_range);

  made = integrals_Integral_new(0, 1, no_points, no_points);
  integrals_AnswerOrProblem run = integrals_Integral_refine(&made.ok, &tight, -1, slice_of_bell, NULL);
  EXPECT(run.kind == integrals_AnswerOrProblem_failed && run.failed == integrals_Problem_bad_budget);
  integrals_drop_Integral(&made.ok);
}

static double zero(void *context, double x) { return (void)context, (void)x, 0; }

// A caller may have stored the outcomes' numbers.
static void test_outcomes(void) {
  EXPECT(integrals_Outcome_converged == 0 && integrals_Outcome_out_of_calls == 1 && integrals_Outcome_stuck == 2);
  EXPECT(integrals_Outcome_only_zeros == 3 && integrals_Problem_bad_budget == 3);

  integrals_Integral integral = integrals_Integral_new(0, 1, no_points, no_points).ok;
  integrals_Answer answer = integrals_Integral_refine(&integral, &tight, 100, zero, NULL).ok;
  EXPECT(answer.outcome == integrals_Outcome_only_zeros && answer.area == 0 && answer.calls == 23);
  integrals_drop_Integral(&integral);
}

// Returns a number at an extreme of what doubles hold, or a few doubles away from one.
static double odd_number(void) {
  static const double seeds[] = {0, DBL_MIN, 1e-160, 0.3, 1, 1e16, 1e160, 1e305, DBL_MAX, INFINITY};
  double x = seeds[lrand48() % 10];
  for (int steps = lrand48() % 3; steps > 0; steps--) x = nextafter(x, lrand48() % 2 ? INFINITY : 0);
  return lrand48() % 2 ? x : -x;
}

typedef struct { double low, high, singular[3], level; int kind; int64_t calls; } Watch;

static double hostile(void *context, double x) {
  Watch *watch = context;
  watch->calls++;
  EXPECT(watch->low < x && x < watch->high);
  for (int i = 0; i < 3; i++) EXPECT(x != watch->singular[i]);

  switch (watch->kind) {
    case 0: return watch->level;
    case 1: return watch->level / (x - watch->singular[0]);
    case 2: return watch->level * exp(-fabs(x));
    case 3: return lrand48() % 50 ? drand48() : NAN;
    default: return odd_number();
  }
}

static void test_hostile_functions_on_odd_ranges(void) {
  for (int i = 0; i < 5000; i++) {
    double a = odd_number(), b = odd_number(), corners[] = {odd_number(), odd_number()};
    Watch watch = {.low = fmin(a, b), .high = fmax(a, b), .level = odd_number(), .kind = i % 5};
    for (int j = 0; j < 3; j++) watch.singular[j] = odd_number();
    integrals_Integral integral = integrals_Integral_new(watch.low, watch.high,
        (integrals_F64Slice){corners, 2}, (integrals_F64Slice){watch.singular, 3}).ok;

    int64_t budget = lrand48() % 5000;
    integrals_Answer answer = integrals_Integral_refine(&integral, &tight, budget, hostile, &watch).ok;
    EXPECT(answer.calls == watch.calls && watch.calls <= budget && answer.error >= 0);
    check_table(&integral, watch.low, watch.high, answer);

    // Whatever leaves the area unknown is named.
    integrals_PlaceList places = integrals_Integral_resistant_places(&integral);
    bool is_unknown = answer.outcome == integrals_Outcome_stuck && isinf(answer.error);
    EXPECT(!is_unknown || !isfinite(answer.area) || places.size > 0);
    integrals_drop_PlaceList(&places);
    integrals_drop_Integral(&integral);
  }
}

static void test_parts_and_quantiles_of_hostile_functions(int count, bool has_heights) {
  for (int i = 0; i < count; i++) {
    double a = odd_number(), b = odd_number(), corners[] = {odd_number(), odd_number()};
    Watch watch = {.low = fmin(a, b), .high = fmax(a, b), .level = fabs(odd_number()), .kind = i % 5};
    for (int j = 0; j < 3; j++) watch.singular[j] = odd_number();
    integrals_Integral integral = integrals_Integral_new(watch.low, watch.high,
        (integrals_F64Slice){corners, 2}, (integrals_F64Slice){watch.singular, 3}).ok;

    for (int run = 0; run < 4; run++) {
      // A loose answer for the whole may have to be given again, with its own table.
      integrals_Tolerance loose = {.absolute = 0, .relative = 0.1};
      if (i % 2) {
        check_table(&integral, watch.low, watch.high, integrals_Integral_refine(&integral, &loose, 200, hostile, &watch).ok);
      }

      int64_t budget = lrand48() % 2000;
      watch.calls = 0;
      if (lrand48() % 2) {
        a = odd_number(), b = odd_number();
        integrals_Answer part =
            integrals_Integral_part(&integral, fmin(a, b), fmax(a, b), &tight, budget, hostile, &watch).ok;
        EXPECT(part.calls == watch.calls && watch.calls <= budget && part.error >= 0);

        integrals_PlaceList places = integrals_Integral_resistant_places(&integral);
        bool is_unknown = part.outcome == integrals_Outcome_stuck && isinf(part.error);
        EXPECT(!is_unknown || !isfinite(part.area) || places.size > 0);
        integrals_drop_PlaceList(&places);
      } else {
        double shares[] = {DBL_TRUE_MIN, 1e-160, 0.3, 0.5, nextafter(1, 0)};
        double share = shares[lrand48() % 5];
        integrals_Side side = lrand48() % 2;
        integrals_Quantile found = has_heights
            ? integrals_Integral_quantile_with_height(&integral, share, side, &tight, budget, hostile, &watch).ok.quantile
            : integrals_Integral_quantile(&integral, share, side, &tight, budget, hostile, &watch).ok;
        EXPECT(found.calls == watch.calls && watch.calls <= budget);
        EXPECT(watch.low <= found.low && found.low <= found.point);
        EXPECT(found.point <= found.high && found.high <= watch.high);
      }
    }

    check_table(&integral, watch.low, watch.high, integrals_Integral_refine(&integral, &tight, 0, hostile, &watch).ok);
    integrals_drop_Integral(&integral);
  }
}

static double stairs(void *context, double x) { return (void)context, floor(x); }
static double fast_wave(void *context, double x) { return (void)context, 2 + sin(1e12 * x); }

static void test_many_corners(void) {
  enum { count = 200000 };
  static double corners[count];
  for (int i = 0; i < count; i++) corners[i] = i * 7919L % count;

  integrals_Integral integral = integrals_Integral_new(0, count, (integrals_F64Slice){corners, count}, no_points).ok;
  integrals_Answer answer = integrals_Integral_refine(&integral, &tight, INT64_MAX, stairs, NULL).ok;
  EXPECT(answer.outcome == integrals_Outcome_converged && answer.calls == count * integrals_calls_per_step / 2);
  EXPECT(fabs(answer.area - (count - 1.0) * count / 2) <= answer.error);
  check_table(&integral, 0, count, answer);

  // Neither of these may visit every piece.
  for (int i = 1; i < 10000; i++) {
    answer = integrals_Integral_part(&integral, i - 0.5, count, &tight, 100, stairs, NULL).ok;
    double area = (count - 1.0) * count / 2 - (i - 1.0) * (i - 1.0) / 2;
    EXPECT(answer.outcome == integrals_Outcome_converged && fabs(answer.area - area) <= answer.error);

    double share = (i - 1.0) * i / 2 / ((count - 1.0) * count / 2);
    if (i == 1) continue;
    integrals_Quantile found = integrals_Integral_quantile(&integral, share, integrals_Side_below, &tight, 100, stairs, NULL).ok;
    EXPECT(found.outcome == integrals_Outcome_converged && found.low <= i && i <= found.high);
  }
  integrals_drop_Integral(&integral);
}

static void test_a_large_budget(int64_t budget) {
  integrals_Integral integral = integrals_Integral_new(0, 1, no_points, no_points).ok;
  integrals_Answer answer = integrals_Integral_refine(&integral, &tight, budget, fast_wave, NULL).ok;
  EXPECT(answer.outcome == integrals_Outcome_out_of_calls && budget - answer.calls < integrals_calls_per_step);
  EXPECT(fabs(answer.area - 2) <= answer.error);
  check_table(&integral, 0, 1, answer);
  integrals_drop_Integral(&integral);
}

static void test_a_part_and_a_quantile_on_a_large_budget(int64_t budget) {
  integrals_Integral integral = integrals_Integral_new(0, 1, no_points, no_points).ok;
  integrals_Answer part = integrals_Integral_part(&integral, 0.3, 0.7, &tight, budget, fast_wave, NULL).ok;
  EXPECT(part.outcome == integrals_Outcome_out_of_calls && fabs(part.area - 0.8) <= part.error);

  integrals_Quantile found = integrals_Integral_quantile(&integral, 0.3, integrals_Side_below, &tight, budget, fast_wave, NULL).ok;
  EXPECT(found.outcome == integrals_Outcome_out_of_calls && found.low <= 0.3 && 0.3 <= found.high);
  integrals_drop_Integral(&integral);
}

// Were they all to stay in one piece, this would take minutes.
static void test_many_parts(void) {
  enum { count = 30000 };
  double zero = 0, total = 0;
  integrals_Integral integral = integrals_Integral_new(0, 1, no_points, no_points).ok;
  for (int i = 0; i < count; i++) {
    integrals_Answer bin = integrals_Integral_part(&integral, (double)i / count, (i + 1.0) / count, &tight, 1000, bell, &zero).ok;
    EXPECT(bin.outcome == integrals_Outcome_converged);
    total += bin.area;
  }
  EXPECT(fabs(total - sqrt(M_PI) / 2 * erf(1)) < 1e-10);
  integrals_drop_Integral(&integral);
}

// They all stay in one piece. Were it assessed again for each, the time would grow as their square.
static void test_many_heights(void) {
  enum { count = 30000 };
  double zero = 0;
  integrals_Integral integral = integrals_Integral_new(0, 1, no_points, no_points).ok;
  EXPECT(integrals_Integral_refine(&integral, &tight, 100, bell, &zero).ok.calls == 23);
  for (int i = 0; i < count; i++) {
    double share = 0.1 + 0.8 * (i * 7919L % count) / count;
    integrals_QuantileWithHeight found =
        integrals_Integral_quantile_with_height(&integral, share, integrals_Side_below, &tight, 1, bell, &zero).ok;
    EXPECT(found.quantile.outcome == integrals_Outcome_converged && found.height == bell(&zero, found.quantile.point));
  }
  integrals_drop_Integral(&integral);
}

int main(int argc, char **argv) {
  srand48(1);
  test_nested_integrals_on_several_threads();
  test_refusals();
  test_outcomes();
  test_hostile_functions_on_odd_ranges();
  test_parts_and_quantiles_of_hostile_functions(5000, false);
  test_parts_and_quantiles_of_hostile_functions(2000, true);
  test_many_corners();
  test_many_parts();
  test_many_heights();

  int64_t budget = argc > 1 ? atoll(argv[1]) : 10000000;
  test_a_large_budget(budget);
  test_a_part_and_a_quantile_on_a_large_budget(budget / 10);
  puts("The C tests passed.");
}
