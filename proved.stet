// The claims on `refine` are about `measure.call`, and wouldn't see a call that went around it.
// Here the caller's function is a port, so every call of it is seen, wherever it's made.

import ./integrals { Answer, Integral, Problem, Tolerance }
import ./src/measure

pub port Caller {
  function(x: F64) -> F64
}

// `measure.call` calls the function once, at its own x, and returns that value.
pub fn watched_call(x: F64) -> F64 {
  claim before Caller.function(at) { identical(at, x) }
  claim Caller.function.calls.size == 1
  claim last Caller.function returned value and identical(value, result)

  measure.call(x, at => Caller.function(at))
}

// A run makes no other call of it.
pub fn watched_run(edit integral: Integral, tolerance: Tolerance, budget: Int) -> Answer
    fails Problem {
  claim if succeeds { Caller.function.calls.size == measure.call.calls.size }
  claim if fails { Caller.function never called }

  integral.refine(tolerance, budget, x => Caller.function(x))
}

// A run ends, if each call of the function does.
pub fn ending_run(edit integral: Integral, tolerance: Tolerance, budget: Int) -> Answer
    fails Problem {
  claim terminates

  watched_run(edit integral, tolerance, budget)
}
