// The claims on the runs are about `caller.call`, and wouldn't see a call that went around it.
// Here the caller's function is a port, so every call of it is seen, wherever it's made.

import ./integrals { Answer, Integral, Problem, Quantile, QuantileWithHeight, Side, Tolerance }
import ./src/caller { Caller }

// `caller.call` calls the function once, at its own x, and returns that value.
pub fn watched_call(x: F64) -> F64 {
  claim before Caller.function(at) { identical(at, x) }
  claim Caller.function.calls.size == 1
  claim last Caller.function returned value and identical(value, result)

  caller.call(x, at => Caller.function(at))
}

// A run makes no more calls of it than those, and so no other.
pub fn watched_run(edit integral: Integral, tolerance: Tolerance, budget: Int) -> Answer
    fails Problem {
  claim if succeeds { Caller.function.calls.size <= caller.call.calls.size }
  claim if fails { Caller.function.calls.size <= caller.call.calls.size }

  integral.refine(tolerance, budget, x => Caller.function(x))
}

// Nor does a part. The search for this proof is too long, since a part takes steps in two meshes.
pub fn watched_part(
  edit integral: Integral,
  low: F64,
  high: F64,
  tolerance: Tolerance,
  budget: Int,
) -> Answer fails Problem {
  tested claim if succeeds { Caller.function.calls.size == caller.call.calls.size }
  tested claim if fails { Caller.function.calls.size == caller.call.calls.size }

  integral.part(low, high, tolerance, budget, x => Caller.function(x))
}

// Nor does a quantile.
pub fn watched_quantile(
  edit integral: Integral,
  share: F64,
  side: Side,
  tolerance: Tolerance,
  budget: Int,
) -> Quantile fails Problem {
  claim if succeeds { Caller.function.calls.size <= caller.call.calls.size }
  claim if fails { Caller.function.calls.size <= caller.call.calls.size }

  integral.quantile(share, side, tolerance, budget, x => Caller.function(x))
}

// Nor does one with its height. The search for this proof is too long, since it has a loop around
// the plain quantile's.
pub fn watched_height(
  edit integral: Integral,
  share: F64,
  side: Side,
  tolerance: Tolerance,
  budget: Int,
) -> QuantileWithHeight fails Problem {
  tested claim if succeeds { Caller.function.calls.size == caller.call.calls.size }
  tested claim if fails { Caller.function.calls.size == caller.call.calls.size }

  integral.quantile_with_height(share, side, tolerance, budget, x => Caller.function(x))
}

// A run for the whole or a quantile ends, if each call of the function does.
pub fn ending_run(edit integral: Integral, tolerance: Tolerance, budget: Int) -> Answer
    fails Problem {
  claim terminates

  watched_run(edit integral, tolerance, budget)
}

pub fn ending_quantile(
  edit integral: Integral,
  share: F64,
  side: Side,
  tolerance: Tolerance,
  budget: Int,
) -> Quantile fails Problem {
  claim terminates

  watched_quantile(edit integral, share, side, tolerance, budget)
}

pub fn ending_height(
  edit integral: Integral,
  share: F64,
  side: Side,
  tolerance: Tolerance,
  budget: Int,
) -> QuantileWithHeight fails Problem {
  claim terminates

  watched_height(edit integral, share, side, tolerance, budget)
}
