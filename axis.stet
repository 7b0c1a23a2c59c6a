// Checks a list of coordinates, and turns places among the items into coordinates.

import ./rules {
  are_finite, are_in_order, coordinate_of, is_between, never_fall, never_rise, span_fits,
}

// What can be wrong with a search on an axis, apart from what a Problem covers.
pub type AxisProblem =
  | distance_is_nan
  | lengths_differ
  // The coordinate at this position is NaN or an infinity.
  | coordinate_not_finite(Size)
  // The coordinate at this position falls though the earlier ones rose, or rises though they fell.
  | coordinate_turns_back(Size)
  // The difference between the first coordinate and the last doesn't fit in an F64.
  | coordinates_too_far_apart

pub AxisProblem is Shown {
  fn text(self) -> Text {
    match self {
      :distance_is_nan => "min_distance isn't a number"
      :lengths_differ => "the lists of scores and coordinates differ in length"
      :coordinate_not_finite(at) => "the coordinate at position {at} isn't a finite number"
      :coordinate_turns_back(at) => "the coordinates turn back at position {at}"
      :coordinates_too_far_apart => "the first and last coordinates are too far apart to subtract"
    }
  }
}

internal fn check(coordinates: [F64]) fails AxisProblem {
  claim succeeds == (are_in_order(coordinates) and span_fits(coordinates))
  claim if fails problem { is_first_fault(problem, coordinates) }

  first = coordinates.first() else return
  var latest = first
  for at, coordinate in coordinates {
    invariant identical(latest, coordinates[max(at - 1, 0)]) and are_finite(coordinates[..at])
    invariant if first <= latest { never_fall(coordinates[..at]) }
    invariant if first >= latest { never_rise(coordinates[..at]) }

    if not coordinate.is_finite() { fail :coordinate_not_finite(at) }

    // There's no direction until some coordinate has differed from the first.
    if (first < latest and coordinate < latest) or (first > latest and coordinate > latest) {
      fail :coordinate_turns_back(at)
    }

    latest = coordinate
  }

  // If this fits, so does every width, and every distance between peaks.
  if not distance(first, latest).is_finite() { fail :coordinates_too_far_apart }
}

// The coordinate of a place that's counted in items, and may lie between two of them.
internal fn coordinate_at(coordinates: [F64], place: F64) -> F64 {
  proved require 0.0 <= place <= F64(coordinates.size - 1)
  claim never panics
  claim identical(result, coordinate_of(coordinates, place))

  item = place.to_int() else panic("a place lies within the sequence")
  if place == F64(item) { return coordinates[item] }
  part_way(coordinates[item], coordinates[item + 1], place - F64(item))
}

internal fn midway(a: F64, b: F64) -> F64 { part_way(a, b, 0.5) }

internal fn distance(a: F64, b: F64) -> F64 { max(a, b) - min(a, b) }

// The two products round separately, so their sum can land just outside the step. Without the
// clamp, a place between two items at 7 could be at 7.000000000000001.
fn part_way(from: F64, to: F64, share: F64) -> F64 {
  claim if from.is_finite() and to.is_finite() and 0.0 <= share <= 1.0 {
    is_between(result, from, to)
  }

  ((1.0 - share) * from + share * to).clamp(min(from, to), max(from, to))
}

// Whether a problem says exactly what's first wrong with the coordinates.
pub spec fn is_first_fault(problem: AxisProblem, coordinates: [F64]) -> Bool {
  match problem {
    :coordinate_not_finite(at) => {
      at < coordinates.size and are_in_order(coordinates[..at]) and not coordinates[at].is_finite()
    }
    :coordinate_turns_back(at) => {
      at < coordinates.size
        and are_in_order(coordinates[..at])
        and coordinates[at].is_finite()
        and not are_in_order(coordinates[..at + 1])
    }
    :coordinates_too_far_apart => are_in_order(coordinates) and not span_fits(coordinates)
    :distance_is_nan | :lengths_differ => false
  }
}
