// A wave is seldom taken for a pole, which would make its error infinite.

import math { pi }
import random
import /integrals { Integral }
import ./helpers { infinity, usual }
import ./subjects { magnitude }

// Its area from 0 to infinity is a chi-squared tail probability, less a half.
fn inverted_chi_squared(at: F64, t: F64) -> F64 {
  (2.0 * (2.0 * t).atan() - at * t).sin() / (pi * t * (1.0 + 4.0 * t * t))
}

// Makes runs of 1,000 calls on one integral from 0, whose error has to cover the truth after each.
// Returns how often that error was infinite.
fn count_infinite_errors(runs: Int, high: F64, truth: F64, f: fn(F64) -> F64) -> Int {
  var integral = Integral.new(0.0, high, [], []), count = 0
  for _ in 0..runs {
    answer = integral.refine(usual, 1000, f)
    expect answer.area.is_near(truth, answer.error)
    if answer.error == infinity { count += 1 }
  }

  count
}

test "a characteristic function's wavy tail seldom has an infinite error" {
  expect count_infinite_errors(100, infinity, -0.212702504816354, t => inverted_chi_squared(5.0, t))
    <= 10
}

test "nor does a cosine over a square" {
  expect count_infinite_errors(100, infinity, 0.577863674895461, x => x.cos() / (1.0 + x * x)) <= 5
}

test "waves of any speed seldom have an infinite error, in a tail or not, and of one sign or both" {
  kind = each(0..5)
  var rng = random.new(7), count = 0
  for _ in 0..20 {
    speed = magnitude(-0.5, 1.0, edit rng)
    (high, truth) = match kind {
      0 => (infinity, (1.0 + speed / 2.0) * (-speed / 2.0).exp() - 0.5)
      1 => (infinity, pi / 2.0 * (-speed).exp())
      2 => (infinity, pi / 2.0 * speed)
      3 => (infinity, pi + pi / 2.0 * (-speed).exp())
      else => (1e6, 1e6 + (1e6 * speed).sin() / speed)
    }

    count += count_infinite_errors(20, high, truth, x => match kind {
      0 => inverted_chi_squared(speed, x)
      1 => (speed * x).cos() / (1.0 + x * x)
      2 => ((speed * x).sin() / x).powi(2)
      3 => (2.0 + (speed * x).cos()) / (1.0 + x * x)
      else => 1.0 + (speed * x).cos()
    })
  }

  expect count <= 40
}
