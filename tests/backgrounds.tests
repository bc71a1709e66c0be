// Functions on which a test plants a peak or a flaw, just where a call is sure to fall.

import /integrals { Answer }
import ./functions { normal }
import ./helpers { infinity, integrate_to, six_digits }

// Ordinary functions, which between them take each way of measuring a piece.
pub table Background | low: F64  | high: F64 | area: F64 {
  nothing            | 0.0       | 100.0     | 0.0
  level              | 0.0       | 100.0     | 100.0
  wave               | 0.0       | 1.0       | 2.0 + (60.0).sin() / 60.0
  kink               | 0.0       | 1.0       | 0.29
  jump               | 0.0       | 1.0       | 0.3
  power              | 0.0       | 1.0       | 2.0
  density            | -infinity | infinity  | 1.0
}

pub fn Background.at(self, x: F64) -> F64 {
  match self {
    :nothing => 0.0
    :level => 1.0
    :wave => 2.0 + (60.0 * x).cos()
    :kink => (x - 0.3).abs()
    :jump => if x < 0.3 { 1.0 } else { 0.0 }
    :power => 1.0 / (1.0 - x).sqrt()
    :density => normal(x)
  }
}

pub fn Background.integrate(self, f: fn(F64) -> F64) -> Answer {
  integrate_to(six_digits, @low, @high, f)
}

// Returns some 100 of the points at which the background is called, from the first to the last. A
// function that differs from it only near one of them is sure to be called there too.
pub fn Background.called_points(self) -> List<F64> {
  var points = List<F64>()
  _ = @integrate(x => {
    points.push(x)
    @at(x)
  })

  points.chunks(points.size.ceil_div(100)).map(chunk => chunk[0])
}
