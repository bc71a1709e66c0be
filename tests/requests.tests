// Draws requests of every kind for the tests, and makes them all in one way.

import random { Rng }
import /integrals { Answer, Integral, Outcome, QuantileWithHeight, Side, Tolerance }
import ./helpers { usual }
import ./subjects { Flaw, Kind, Subject, magnitude }

pub type Request = whole | between(F64, F64) | share(F64, Side) | height(F64, Side)

// A part's area and error, or a quantile's point and bounds, and any height and density.
pub data Reply { outcome: Outcome, numbers: List<F64>, calls: Int }

pub fn ask(
  edit integral: Integral,
  request: Request,
  tolerance: Tolerance,
  budget: Int,
  f: fn(F64) -> F64,
) -> Reply {
  answer = match request {
    :whole => integral.refine(tolerance, budget, f)
    :between(low, high) => integral.part(low, high, tolerance, budget, f)
    :share(share, side) => {
      found = integral.quantile(share, side, tolerance, budget, f)
      numbers: List<F64> = [found.low, found.point, found.high]
      return Reply { outcome: found.outcome, numbers, calls: found.calls }
    }
    :height(share, side) => {
      QuantileWithHeight { quantile, height, density } =
        integral.quantile_with_height(share, side, tolerance, budget, f)
      numbers = [quantile.low, quantile.point, quantile.high]
        + [height, density].filter(each => not each.is_nan())
      return Reply { outcome: quantile.outcome, numbers, calls: quantile.calls }
    }
  }

  Reply { outcome: answer.outcome, numbers: [answer.area, answer.error], calls: answer.calls }
}

// Returns a point that may be very near to an end or a feature.
fn draw_point(subject: Subject, edit rng: Rng) -> F64 {
  mark = [subject.low, subject.high, subject.center, subject.flaw_at, rng.float()][rng.below(5)]
  offset = magnitude(if rng.chance(0.5) { -2.0 } else { -17.0 }, 0.0, edit rng)
  if not mark.is_finite() { return mark.sign() / offset }

  if rng.chance(0.5) { mark + offset } else { mark - offset }
}

pub fn draw_request(subject: Subject, edit rng: Rng) -> Request {
  (a, b) = (draw_point(subject, edit rng), draw_point(subject, edit rng))
  match rng.below(7) {
    0 => :whole
    1 => :share(0.999 * magnitude(-12.0, 0.0, edit rng), Side.all[rng.below(2)])
    2 => :share(0.001 + 0.998 * rng.float(), Side.all[rng.below(2)])
    3 => :height(0.999 * magnitude(-12.0, 0.0, edit rng), Side.all[rng.below(2)])
    4 => :height(0.001 + 0.998 * rng.float(), Side.all[rng.below(2)])
    else => :between(min(a, b), max(a, b))
  }
}

// Returns a function whose height is positive, and an integral of it that's had a few runs.
pub fn draw_history(kind: Kind, flaw: Flaw, edit rng: Rng) -> (Subject, Integral) {
  drawn = Subject.draw(kind, flaw, edit rng)
  subject = Subject { ..drawn, height: drawn.height.abs() }
  var integral = Integral.new(subject.low, subject.high, [], subject.singular())
  for _ in 0..rng.below(4) {
    request = draw_request(subject, edit rng)
    _ = ask(edit integral, request, usual, rng.below(1000), x => subject.at(x))
  }

  (subject, integral)
}

// Returns an integral with a drawn corner, and its answer at a drawn tolerance.
pub fn draw_run(subject: Subject, budget: Int, edit rng: Rng) -> (Integral, Answer) {
  var integral = Integral.new(subject.low, subject.high, [rng.float()], subject.singular())
  tolerance = Tolerance { absolute: 0.0, relative: magnitude(-13.0, -7.0, edit rng) }
  answer = integral.refine(tolerance, budget, x => subject.at(x))
  (integral, answer)
}
