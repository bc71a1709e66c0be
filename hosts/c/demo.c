// A small statistics program that uses the library.
#include <math.h>
#include <stdio.h>
#include <stdlib.h>
#include "integrals.h"

#define POINTS(array) ((integrals_F64Slice){array, sizeof array / sizeof array[0]})
static const integrals_F64Slice no_points = {NULL, 0};

// The chi-squared density, whose context is its degrees of freedom. With one, it's infinite at 0.
static double chi_squared(void *context, double x) {
  double half = *(double *)context / 2;
  return exp((half - 1) * log(x / 2) - x / 2) / (2 * tgamma(half));
}

// The area under this would be the Cauchy distribution's mean, if it had one.
static double cauchy_moment(void *context, double x) {
  (void)context;
  return x / (M_PI * (1 + x * x));
}

static integrals_Integral begin(double low, double high, integrals_F64Slice corners,
                                integrals_F64Slice singular) {
  integrals_IntegralOrProblem made = integrals_Integral_new(low, high, corners, singular);
  if (made.kind == integrals_IntegralOrProblem_failed) {
    fprintf(stderr, "The integral was refused, with problem %d.\n", made.failed);
    exit(1);
  }
  return made.ok;
}

static void refine(integrals_Integral *integral, double relative, int64_t budget,
                   integrals_Integral_refine_f f, void *context) {
  static const char *const outcomes[] = {
    [integrals_Outcome_converged] = "converged",
    [integrals_Outcome_out_of_calls] = "out of calls",
    [integrals_Outcome_stuck] = "stuck",
    [integrals_Outcome_only_zeros] = "only zeros",
  };

  integrals_Tolerance tolerance = {.absolute = 0, .relative = relative};
  integrals_AnswerOrProblem run = integrals_Integral_refine(integral, &tolerance, budget, f, context);
  if (run.kind == integrals_AnswerOrProblem_failed) {
    fprintf(stderr, "The run was refused, with problem %d.\n", run.failed);
    exit(1);
  }
  printf("  %s after %lld calls: %.12f +/- %.0e\n", outcomes[run.ok.outcome],
         (long long)run.ok.calls, run.ok.area, run.ok.error);
}

// A corner is always a border in the table, so naming a point gets the running total there.
static void print_totals_at(const integrals_Integral *integral, integrals_F64Slice points) {
  integrals_RowList rows = integrals_Integral_running_totals(integral);
  for (size_t i = 0; i < rows.size; i++) {
    for (size_t j = 0; j < points.size; j++) {
      if (rows.data[i].high != points.data[j]) continue;
      printf("  P(X <= %g) = %.9f\n", rows.data[i].high, rows.data[i].running_area);
    }
  }
  integrals_drop_RowList(&rows);
}

static void print_places(const integrals_Integral *integral) {
  static const char *const reasons[] = {
    [integrals_Reason_rough] = "still rough",
    [integrals_Reason_resolution] = "beyond what doubles resolve",
    [integrals_Reason_divergent] = "divergent",
    [integrals_Reason_not_finite] = "not finite",
  };

  integrals_PlaceList places = integrals_Integral_resistant_places(integral);
  for (size_t i = 0; i < places.size; i++) {
    integrals_Place place = places.data[i];
    printf("  from %g to %g: %s\n", place.low, place.high, reasons[place.reason]);
  }
  integrals_drop_PlaceList(&places);
}

int main(void) {
  double freedom = 1, critical_values[] = {2.706, 3.841, 6.635}, singular[] = {0};

  puts("Chi-squared with one degree of freedom, on a small budget and then on a larger one:");
  integrals_Integral density = begin(0, INFINITY, POINTS(critical_values), POINTS(singular));
  refine(&density, 1e-10, 200, chi_squared, &freedom);
  refine(&density, 1e-10, 10000, chi_squared, &freedom);
  print_totals_at(&density, POINTS(critical_values));
  integrals_drop_Integral(&density);

  puts("The mean of a Cauchy distribution:");
  integrals_Integral mean = begin(-INFINITY, INFINITY, no_points, no_points);
  refine(&mean, 1e-6, 100000, cauchy_moment, NULL);
  print_places(&mean);
  integrals_drop_Integral(&mean);
}
