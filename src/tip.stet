// Checks a pole's power law between the probe and the outer node that set it.
//
// Those two are usually 13 powers of ten apart. The top of a narrow peak, and the background beside
// it, make a law as well as a pole does, and the next node can be on that law by chance. But a peak
// is level and then drops, so it can't also be on it at two points in between.

import ./curve { Curve }
import ./evidence { Evidence, Sample }
import ./rule { Values }
import ./span { Span }

// The stretch between the probe and the outer node, at the end where a curve has a pole.
pub type Tip { span: Span, curve: Curve, probe: Sample, stretch: Span, inside: [Sample] }

// Returns none if there's nothing to check. `xs` are the piece's own samples.
pub fn Tip.of(span: Span, xs: Values, curve: Curve, evidence: Evidence) -> Tip? {
  // No chance puts all of the nodes on a law, to within rounding.
  if not curve.has_pole() or curve.estimate.fit == :settled { return none }

  last = rule.sample_count - 1
  (x, node) = if curve.end == :low { (xs[0], xs[1]) } else { (xs[last], xs[last - 1]) }
  probe = Sample { x, value: try evidence.value_at(x) }
  stretch = Span { low: min(x, node), high: max(x, node) }
  Tip { span, curve, probe, stretch, inside: evidence.between(stretch) }
}

// Returns where to call next, or none once the samples leave no gap that's half of the tip. Gaps
// are measured by the logarithm of the distance from the end, and each call takes a third.
pub fn Tip.witness(self) -> F64? {
  whole = @distance(@stretch.high) / @distance(@stretch.low)
  widest = max(whole, 1.0 / whole).sqrt()
  var low = @stretch.low
  for index in 0..=@inside.size {
    high = @inside.get(index)?.x else @stretch.high
    (from, to) = (@distance(low), @distance(high))
    if max(from, to) > widest * min(from, to) {
      x = @span.point(@curve.end, from * whole.cbrt()).x
      if low < x < high { return x }
    }

    low = high
  }

  none
}

fn Tip.distance(self, x: F64) -> F64 { @span.distance(@curve.end, x) }

// Returns whether two samples are against the law. One may only be a single odd point.
pub fn Tip.refutes(self) -> Bool { @inside.count(sample => @is_against(sample)) >= 2 }

// A logarithm or a second power can put a true pole's values some way off its law.
const leeway = 10.0

// Returns whether a sample is far off the law, or is far nearer to the probe's value than to it.
pub fn Tip.is_against(self, sample: Sample) -> Bool {
  law = @curve.law else return false
  if not @stretch.surrounds(sample.x) { return false }

  value = @span.stretched(sample.x, sample.value)
  expected = law.at(@distance(sample.x)) * @curve.unit
  value / expected < 1.0 / leeway
    or value / expected > leeway
    or leeway * (value - @span.stretched(@probe.x, @probe.value)).abs() < (value - expected).abs()
}
