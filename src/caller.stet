// Makes every call of the caller's function, counts those calls, and notes what they've returned.

import ./evidence { Sample }

// Every call of the caller's function goes through here, so that claims can speak of it.
pub fn call(x: F64, f: fn(F64) -> F64) -> F64 { f(x) }

// What the function has returned in an integral's life. NaN isn't 0, and -0 is.
pub type Seen = nothing | only_zeros | nonzero

// How many calls a run has made, and what they and any earlier runs have seen.
pub data Calls { count: Int = 0, seen: Seen, has_negative: Bool = false }

// What's been seen, given what had been before the calls so far.
pub spec fn Seen.follows(self, earlier: Seen) -> Bool {
  (self == :nothing) == (earlier == :nothing and call.calls.size == 0)
    and (self == :nonzero)
      == (earlier == :nonzero or any call(_, _) returned value { value != 0.0 })
}

pub spec fn Calls.follows(self, earlier: Calls) -> Bool {
  @count == earlier.count + call.calls.size
    and @seen.follows(earlier.seen)
    and @has_negative == (earlier.has_negative or has_returned_negative())
}

pub spec fn has_returned_negative() -> Bool {
  any call(_, _) returned value { value < 0.0 }
}

pub fn Calls.sample(edit self, x: F64, f: fn(F64) -> F64) -> Sample {
  value = call(x, f)
  @count += 1
  @seen = if value != 0.0 or @seen == :nonzero { :nonzero } else { :only_zeros }
  if value < 0.0 { @has_negative = true }
  Sample { x, value }
}

// Stands for the caller's function in proved.stet, so that every call of it is seen, wherever it's
// made. The library never calls it. It's here because two loops have an invariant that names
// it, which the proofs there need and can't find by themselves.
pub port Caller {
  function(x: F64) -> F64
}
