// Decides which pieces have resisted refinement, and lists them as places.

import ./cover { Cover }
import ./mesh { Mesh }
import ./outcome { Outcome }
import ./portion { Portion }
import ./record { Record }
import ./rule { Values }
import ./sampling
import ./shape
import ./span { Span }
import ./tolerance { negligible_share }

// Why a place resisted refinement.
pub type Reason =
  // It's still rough after many splits. Look there for a corner or a singular point to name, or for
  // noise or fast waves.
  | rough
  // Doubles are too coarse there, or a tail is too long, for more splitting to help.
  | resolution
  // The function grows like 1 / x, or a tail shrinks no faster than that, so the area seems
  // infinite.
  | divergent
  // The function gave NaN or infinity, or its area overflowed.
  | not_finite

// A stretch that resisted refinement, and the error that's left in it.
pub data Place { low: F64, high: F64, error: F64, reason: Reason }

// Returns the places among some pieces, after a run that ended with `outcome`. If that was for a
// part, the pieces are `whole`'s, and its edges may have looked more closely inside two of them.
pub fn list(
  cover: Cover,
  records: [Record],
  outcome: Outcome,
  latest: Portion,
  whole: Mesh,
) -> List<Place> {
  negligible = records.sum(each => negligible_share * each.found.area.abs())
  standard = Standard { outcome, negligible }

  var places = List<Place>()
  for index in cover.in_order() {
    (known, span) = (records[index], cover.pieces[index].span)
    match latest.edge_in(index, whole) {
      some((_, :divergence)) if known.found.error.is_finite() => add(edit places, Place {
        low: span.low,
        high: span.high,
        error: F64.infinity(),
        reason: :divergent,
      })
      some((edge, :own_mesh)) => for place in standard.places_by_edge(known, span, edge.own) {
        add(edit places, place)
      }
      else => if standard.place_of(known, span) is some(place) { add(edit places, place) }
    }
  }

  places
}

fn add(edit places: List<Place>, place: Place) {
  if edit places.last() is some(last) and last.high == place.low and last.reason == place.reason {
    last.high = place.high
    last.error += place.error
  } else {
    places.push(place)
  }
}

// What a piece is judged by: how the latest run ended, and the error that's too small to count.
data Standard { outcome: Outcome, negligible: F64 }

// Returns the places in a piece where an edge's own mesh has the better estimate. That mesh's are
// only listed if the piece itself isn't, so that no two overlap.
fn Standard.places_by_edge(self, known: Record, span: Span, own: Mesh) -> List<Place> {
  if @place_of(known, span) is some(place) {
    return [Place { ..place, error: max(place.error, own.estimate().1) }]
  }

  own.cover.in_order()
    .filter_map(index => @place_of(own.records[index], own.cover.pieces[index].span))
}

// Returns the piece as a place, if it's to be listed.
fn Standard.place_of(self, known: Record, span: Span) -> Place? {
  reason = try resistance(known, span, @negligible)
  if is_false_alarm(known, span, @outcome) { return none }

  Place { low: span.low, high: span.high, error: known.found.error, reason }
}

// A piece that's rough after this many splits has resisted them.
const patience = 8

// Returns why a piece resists refinement, if it does. An error up to `negligible` doesn't count.
fn resistance(known: Record, span: Span, negligible: F64) -> Reason? {
  match known.found.finding {
    :not_measured => none
    :divergent => :divergent
    :partly_undefined | :undefined => :not_finite
    :no_room => :resolution
    :settled | :smooth | :rough | :hidden_peak => {
      if known.found.error <= negligible { return none }
      if not known.is_open(span) { return :resolution }
      if known.found.finding != :smooth and known.depth >= patience { :rough } else { none }
    }
  }
}

// Returns whether a piece's error says nothing against the function, after a run that ended so.
fn is_false_alarm(known: Record, span: Span, outcome: Outcome) -> Bool {
  claim if not known.found.error.is_finite() { not result }
  claim if outcome == :converged and known.found.error.is_finite() {
    known.found.finding != :settled or result
  }

  if not known.found.error.is_finite() { return false }

  // Waves or noise may be why a run fell short, and a slow tail may have used up its budget.
  match outcome {
    :converged | :only_zeros =>
      has_only_rounding(known, span) or is_open_tail(known, span) or is_steep(known, span)
    :stuck => is_open_tail(known, span) or is_steep_side(known, span)
    :out_of_calls | :negative => is_steep_side(known, span)
  }
}

// Returns whether its error is only rounding. A function's own can be well above what the rule
// allows for, and then a value that's off the curve by that much makes the piece rough.
fn has_only_rounding(known: Record, span: Span) -> Bool {
  known.found.finding == :settled
    or (known.is_open(span)
      and not rule.is_rough(own_values(known, span), known.found.error / span.scale()))
}

// Returns whether it's a tail that was left alone. Its splits only moved it further out, so they
// don't show that it resists them.
fn is_open_tail(known: Record, span: Span) -> Bool { span.is_tail() and known.is_open(span) }

// Returns whether it's a steep side, a wave or noise, which its nodes are too far apart to follow.
fn is_steep(known: Record, span: Span) -> Bool {
  known.is_open(span) and shape.is_steep(own_values(known, span))
}

fn is_steep_side(known: Record, span: Span) -> Bool {
  is_steep(known, span) and shape.is_one_way(own_values(known, span))
}

fn own_values(known: Record, span: Span) -> Values { sampling.reread(span, known.evidence).1 }
