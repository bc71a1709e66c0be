fn sample(f: fn(F64) -> F64) -> Values {
  var values: Values = [0.0; sample_count]
  for index in 0..node_count { values[1 + index] = f(position(index)) }
  (values[0], values[sample_count - 1]) = (f(0.0), f(1.0))
  values
}

fn estimate_of(f: fn(F64) -> F64) -> Estimate { estimate(sample(f), 0.0) }

test "the fine estimate is exact for polynomials up to degree 31" {
  degree = each(0..32)
  expect estimate_of(x => x.powi(degree)).area.is_near(1.0 / F64(degree + 1), 1e-15)
}

test "the two estimates agree for polynomials up to degree 18" {
  degree = each(0..19)
  found = estimate_of(x => x.powi(degree))
  expect found.fit == :settled and 0.0 < found.error < 1e-14
}

test "a wave is smooth until the nodes can't follow it" {
  expect estimate_of(x => (12.0 * x).cos()).fit == :smooth
  expect estimate_of(x => (50.0 * x).cos()).fit == :rough
}

test "the error covers a jump or a corner, wherever it falls" {
  for step in 1..1000 {
    at = F64(step) / 1000.0
    jump = estimate_of(x => if x < at { 1.0 } else { 0.0 })
    expect jump.fit == :rough and jump.area.is_near(at, jump.error)

    corner = estimate_of(x => max(at - x, 0.0))
    expect corner.fit == :rough and corner.area.is_near(at * at / 2.0, corner.error)
  }
}

test "the error allows for nodes that rounding has moved" {
  found = estimate(sample(x => x + 0.9e-9), 1e-9)
  expect found.area.is_near(0.5, found.error) and found.error < 2e-9
}

test "a probe that isn't finite is ignored" {
  expect estimate_of(x => x.sin() / x).fit == :settled
  expect estimate_of(x => if x == 1.0 { F64.infinity() } else { x }).fit == :settled
}

test "the polynomial through the nodes is exact up to degree 20, at any size" {
  (degree, size) = (each(0..21), each(1e-305, 1.0, 1e303))
  points = [0.0, position(3), 0.3, 0.77, 1.0]
  for index, found in interpolate(sample(x => size * x.powi(degree)), points) {
    expect found.is_near(size * points[index].powi(degree), size * 1e-14)
  }
}
