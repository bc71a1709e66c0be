// The whole's area and error, for ordinary functions and at the limits of doubles.

import math { pi }
import random
import /integrals { Answer, Integral, calls_per_step }
import ./functions { normal }
import ./helpers { finds, infinity, integrate, integrate_to, plenty, tight, usual }
import ./subjects { Kind, Subject, magnitude }

test "smooth functions" {
  expect finds(integrate(0.0, pi, x => x.sin()), 2.0)
  expect finds(integrate(-1.0, 1.0, normal), 0.6826894921370859)
  expect finds(integrate(0.0, 1.0, x => (200.0 * x).cos()), (200.0).sin() / 200.0)
}

test "an empty range has no area, and costs nothing" {
  x = each(1.0, infinity, -infinity)
  expect integrate(x, x, normal) == Answer { outcome: :converged, area: 0.0, error: 0.0, calls: 0 }
}

test "calls go where the estimates disagree" {
  var integral = Integral.new(0.0, 1.0, [], []), far = 0
  answer = integral.refine(tight, plenty, x => {
    if x > 0.5 { far += 1 }
    (x - 0.1).abs()
  })

  expect finds(answer, 0.41) and answer.calls > 500 and far < calls_per_step
}

test "a finite range may be wider than the largest double" {
  expect finds(integrate(-F64.max_value(), F64.max_value(), _ => 0.25), F64.max_value() / 2.0)
}

test "a jump that's just beside a split isn't lost" {
  at = each(0.5001, 0.4999, 0.250000001, 1e-7, 0.9999)
  expect finds(integrate(0.0, 1.0, x => if x < at { 1.0 } else { 0.0 }), at)
}

test "a tail probability that has lost digits to underflow doesn't have an error of 0" {
  answer = integrate_to(usual, 730.0, infinity, x => (-x).exp())
  expect answer.outcome == :stuck and answer.area.is_near((-730.0).exp(), answer.error)
}

test "the error covers the truth however small the values or the area are" (kind: Kind, seed: u64) {
  var rng = random.new(seed)
  subject = Subject { ..Subject.draw(kind, :flawless, edit rng), height: 1.0 }
  tiny = magnitude(-320.0, -305.0, edit rng)

  // Only 0 to 1 is taken, since a tail that underflows to 0 really has less area.
  for width in [1.0, (2.0).powi(-300)] {
    var integral = Integral.new(0.0, width, [], subject.singular().map(x => x * width))
    answer = integral.refine(tight, 5000, x => tiny / width * subject.at(x / width))
    if answer.outcome == :only_zeros and kind == :bell { continue }  // Its sides underflow to 0.

    expect answer.area.is_near(tiny * subject.area(0.0, 1.0), answer.error)
  }
}
