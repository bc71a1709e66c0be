// A whole that met a tolerance meets it again, unless a later value shows that its answer was
// wrong.

import /integrals { Answer, Integral, Tolerance }

const plenty = 100_000

fn within(relative: F64) -> Tolerance { Tolerance { absolute: 0.0, relative } }

fn Answer.finds(self, truth: F64) -> Bool {
  @outcome == :converged and @area.is_near(truth, @error)
}

// Its quotient is rounded, so it's noise within some doubles of its pole.
fn steep(x: F64) -> F64 { (1.0 - x / 0.93).pow(-0.8) }

test "asking for more beside a noisy pole doesn't take the whole's answer away" {
  var integral = Integral.new(0.0, 0.93, [], [0.93])
  expect integral.refine(within(1e-3), plenty, steep).finds(4.65)

  outcome = match each(0..3) {
    0 => {
      median = integral.quantile(0.5, :below, within(1e-6), plenty, steep)
      expect median.low <= 0.9009375 <= median.high
      median.outcome
    }
    1 => integral.part(0.5, 0.93, within(1e-6), plenty, steep).outcome
    else => integral.refine(within(1e-6), plenty, steep).outcome
  }

  expect outcome is :converged | :stuck
  expect integral.refine(within(1e-3), plenty, steep).finds(4.65)
}

fn mild(x: F64) -> F64 { (1.0 - x / 11.0).pow(-0.5) }

test "nor does it beside a mild one" {
  var integral = Integral.new(0.0, 11.0, [], [11.0])
  expect integral.refine(within(1e-6), plenty, mild).finds(22.0)

  median = integral.quantile(0.5, :below, within(1e-8), plenty, mild)
  expect median.outcome is :converged | :stuck and median.low <= 8.25 <= median.high
  expect integral.refine(within(1e-6), plenty, mild).finds(22.0)
}
