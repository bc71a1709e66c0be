// Fits a curve to a piece's own samples: a polynomial, on top of a power law at one end if that
// does better.

import ./curve { Curve }
import ./evidence { Evidence }
import ./measurement { Finding }
import ./poles
import ./power_law
import ./rule { Values }
import ./sampling
import ./shape
import ./span { End, Span }
import ./tip { Tip }

// Returns the curve that fits a piece's own samples best, or fails if they leave its area unknown.
pub fn fit(span: Span, xs: Values, take values: Values, evidence: Evidence) -> Curve fails Finding {
  if not values.any(value => value.is_finite()) { fail :undefined }

  // Sums of values near the largest double would overflow, however narrow the piece became.
  unit = if values.any(value => value.abs() > rule.vast) { 65536.0 } else { 1.0 }
  for edit value in values { value /= unit }

  estimate = rule.estimate(values, span.grain() / 2.0)
  var best = Curve { end: :low, law: none, rest: values, estimate, unit }
  if estimate.fit != :settled {
    for end in End.all {
      match judge_end(span, end, xs, values) {
        :no_law => {}
        :hides_peak => fail :hidden_peak
        :diverges => fail :divergent
        :follows(law, rest, better) => if better.error < best.estimate.error {
          curve = Curve { end, law, rest, estimate: better, unit }
          if not (Tip.of(span, xs, curve, evidence) is some(tip) and tip.refutes()) { best = curve }
        } else if law.is_steep() and not has_probe(values, end) {
          fail :hidden_peak  // Without the probe, nothing in the smaller error covers the tip.
        }
      }
    }
  }

  // The nodes beside a wave's highest one often fall as a pole's would, by chance.
  if best.estimate.fit == :rough
      and poles.is_among_nodes(xs, heights(span, xs, values))
      and not shape.is_wave(values) {
    fail :hidden_peak
  }

  best
}

// Returns the curve that a piece's measurement was made from, if it has one.
pub fn refit(span: Span, evidence: Evidence) -> Curve? {
  (xs, values) = sampling.reread(span, evidence)
  fit(span, xs, values, evidence) catch _ { none }
}

// Returns the values' sizes without a tail's stretch, which can lift its far nodes above a peak.
fn heights(span: Span, xs: Values, take values: Values) -> Values {
  for index, x in xs { values[index] = values[index].abs() / span.stretch(x) }
  values
}

fn has_probe(values: Values, end: End) -> Bool {
  values[if end == :low { 0 } else { rule.sample_count - 1 }].is_finite()
}

fn judge_end(span: Span, end: End, xs: Values, values: Values) -> power_law.Verdict {
  var distances = distances_from(span, end, xs), ordered = values
  if end == :high {
    distances.reverse()
    ordered.reverse()
  }

  power_law.judge(distances, ordered, span.grain() / 2.0, span.hidden_offset(end))
}

fn distances_from(span: Span, end: End, xs: Values) -> Values {
  var distances = xs
  for edit each in distances { each = span.distance(end, each) }
  distances
}
