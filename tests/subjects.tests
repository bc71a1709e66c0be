// Draws integrals for the tests: a function of a known kind, which may be spoiled by a flaw.

import math { pi }
import random { Rng }
import ./helpers { infinity }

pub type Kind =
  | wave
  | kink
  | jump
  | bell
  | power_at_low
  | power_at_high
  | named_cusp
  | unnamed_cusp
  | logarithm
  | cauchy
  | weibull
  | heavy_tail

pub type Flaw =
  | flawless
  // Each value is off by a small share.
  | noise
  // The values are only what's rounded off them, so most are 0 or stand out.
  | only_rounding
  // About one double in 64 has a value that's unrelated to its neighbors', or isn't finite.
  | odd_points
  | nan_stretch
  | infinite_stretch
  // It wasn't named, and its area is infinite.
  | pole

pub data Subject {
  kind: Kind,
  low: F64,
  high: F64,
  // Where the function's feature is, and a number from 0 to 1 that sets its width or its power.
  center: F64,
  shape: F64,
  height: F64,
  flaw: Flaw,
  // Where the flaw is, and how wide or how strong.
  flaw_at: F64,
  flaw_size: F64,
}

pub fn Subject.draw(kind: Kind, flaw: Flaw, edit rng: Rng) -> Subject {
  (low, high) = match kind {
    :cauchy => (-infinity, infinity)
    :weibull | :heavy_tail => (0.0, infinity)
    else => (0.0, 1.0)
  }

  Subject {
    kind,
    low,
    high,
    center: 0.05 + 0.9 * rng.float(),
    shape: rng.float(),
    height: magnitude(-3.0, 3.0, edit rng) * if rng.chance(0.5) { 1.0 } else { -1.0 },
    flaw,
    flaw_at: 0.05 + 0.9 * rng.float(),
    flaw_size: if flaw == :noise {
      magnitude(-15.0, -3.0, edit rng)
    } else {
      magnitude(-3.0, -1.5, edit rng)
    },
  }
}

// Returns a number between two powers of ten.
pub fn magnitude(low: F64, high: F64, edit rng: Rng) -> F64 {
  (10.0).pow(low + (high - low) * rng.float())
}

pub fn Subject.singular(self) -> List<F64> {
  if @kind == :named_cusp { [@center] } else { [] }
}

fn Subject.width(self) -> F64 { (10.0).pow(-2.5 * @shape) }

fn Subject.power(self) -> F64 {
  if @kind == :unnamed_cusp { 1.5 * @shape - 0.8 } else { 1.9 * @shape - 0.95 }
}

pub fn Subject.at(self, x: F64) -> F64 {
  value = @height * @sound_value(x)
  is_in_stretch = x.is_near(@flaw_at, @flaw_size)
  match @flaw {
    :flawless => value
    :noise => value * (1.0 + @flaw_size * (F64(scramble(x)) / 128.0 - 1.0))
    :only_rounding => value / 49.0 * 49.0 - value
    :odd_points => [5.0, -1e9, F64.nan(), infinity].get(scramble(x)) else value
    :nan_stretch => if is_in_stretch { F64.nan() } else { value }
    :infinite_stretch => if is_in_stretch { infinity } else { value }
    :pole => value + @height / (x - @flaw_at).abs()
  }
}

fn Subject.sound_value(self, x: F64) -> F64 {
  offset = x - @center
  match @kind {
    :wave => (offset / @width()).cos()
    :kink => offset.abs()
    :jump => if offset < 0.0 { 0.0 } else { 1.0 }
    :bell => (-(offset / @width()).powi(2)).exp()
    :power_at_low => x.pow(@power()) + x
    :power_at_high => (1.0 - x).pow(@power()) + x
    :named_cusp | :unnamed_cusp => offset.abs().pow(@power())
    :logarithm => x.ln()
    :cauchy => 1.0 / (1.0 + (offset / @width()).powi(2))
    :weibull => x.pow(@shape - 0.7) * (-x.pow(@shape + 0.3)).exp()
    :heavy_tail => (1.0 + x).pow(-2.0 - @power())
  }
}

// Returns a number below 256 that seems random, but is always the same for the same x.
fn scramble(x: F64) -> Int {
  mixed = (x.bits() ^ (x.bits() >> 31)) *% 0x9e37_79b9_7f4a_7c15
  Int(mixed >> 56)
}

// Returns the area between two points, for a subject with no flaw.
pub fn Subject.area(self, low: F64, high: F64) -> F64 {
  @height * (@antiderivative(high) - @antiderivative(low))
}

// Returns how far rounding may put `area` from the truth.
pub fn Subject.rounding(self, low: F64, high: F64) -> F64 {
  4.0 * F64.epsilon() * @height.abs() * (@sensitivity(low) + @sensitivity(high))
}

// The antiderivative's result is rounded, and so is a wave's phase, which may be many turns.
fn Subject.sensitivity(self, x: F64) -> F64 {
  @antiderivative(x).abs() + if @kind == :wave { (x - @center).abs() } else { 0.0 }
}

fn Subject.antiderivative(self, x: F64) -> F64 {
  (offset, rise) = (x - @center, @power() + 1.0)
  side = if offset < 0.0 { -1.0 } else { 1.0 }
  match @kind {
    :wave => @width() * (offset / @width()).sin()
    :kink => offset * offset.abs() / 2.0
    :jump => max(offset, 0.0)
    :bell => @width() * pi.sqrt() / 2.0 * (offset / @width()).erf()
    :power_at_low => x.pow(rise) / rise + x * x / 2.0
    :power_at_high => x * x / 2.0 - 1.0 - (1.0 - x).pow(rise) / rise
    :named_cusp | :unnamed_cusp => side * offset.abs().pow(rise) / rise
    :logarithm => if x == 0.0 { 0.0 } else { x * x.ln() - x }
    :cauchy => @width() * (offset / @width()).atan()
    :weibull => -(-x.pow(@shape + 0.3)).exp() / (@shape + 0.3)
    :heavy_tail => -(1.0 + x).pow(-rise) / rise
  }
}
