// The functions that tests on several subjects integrate.

import math { pi }

pub fn normal(x: F64) -> F64 { (-x * x / 2.0).exp() / (2.0 * pi).sqrt() }

pub fn bell(mean: F64, deviation: F64, x: F64) -> F64 { normal((x - mean) / deviation) / deviation }

pub fn chi_squared(freedom: F64, x: F64) -> F64 {
  half = freedom / 2.0
  ((half - 1.0) * (x / 2.0).ln() - x / 2.0 - half.ln_gamma()).exp() / 2.0
}

// The chi-squared density with one degree of freedom, but for its constant factor.
pub fn unscaled_chi_squared(x: F64) -> F64 { (-x / 2.0).exp() / x.sqrt() }

pub fn posterior(x: F64) -> F64 { x.powi(30) * (1.0 - x).powi(70) }

// A Pareto density, which is 0 below 0.
pub fn lomax(shape: F64, x: F64) -> F64 {
  if x > 0.0 { shape * (1.0 + x).pow(-1.0 - shape) } else { 0.0 }
}

// It's infinite just beside 0, where it divides by a difference that's rounded to 0.
pub fn planck(x: F64) -> F64 { x / ((x / 5.0).exp() - 1.0) }

pub fn trig_noise(x: F64) -> F64 { x.sin().powi(2) + x.cos().powi(2) - 1.0 }

// Densities with their peak near 0 and a width near 1.
pub type Density = normal | laplace | gumbel | student

pub fn Density.at(self, x: F64) -> F64 {
  match self {
    :normal => normal(x)
    :laplace => (-x.abs()).exp() / 2.0
    :gumbel => (-x - (-x).exp()).exp()
    :student => 0.375 * (1.0 + x * x / 4.0).pow(-2.5)
  }
}
