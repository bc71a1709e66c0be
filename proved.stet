// The claims on `refine` are about `measure.call`, and wouldn't see a call that went around it.
// Here the caller's function is a port, so every call of it is seen, wherever it's made.

import ./integrals { Answer, Integral, Problem, Tolerance }
import ./src/measure

pub port Caller {
  function(x: F64) -> F64
}

pub fn watched_run(edit integral: Integral, tolerance: Tolerance, budget: Int) -> Answer
    fails Problem {
  claim before Caller.function(x) { (old integral).may_call(x) }
  claim if succeeds { Caller.function.calls.size == measure.call.calls.size }
  claim if succeeds { Caller.function.calls.size == result.calls <= budget }
  claim if fails { Caller.function never called }

  integral.refine(tolerance, budget, x => Caller.function(x))
}
