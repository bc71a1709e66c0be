// Stands for the caller's function in proved.stet, so that every call of it is seen, wherever it's
// made. The library never calls it. It's here because two loops have an invariant that names
// it, which the proofs there need and can't find by themselves.

pub port Caller {
  function(x: F64) -> F64
}
