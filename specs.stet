// Says what a search has to return, in the terms of rules.stet. None of this is compiled, and it
// calls none of the stages that it judges.
part of peaks

spec fn is_true_peak(peak: Peak, scores: [F64], ends: Ends) -> Bool {
  require scores.size <= max_list_size

  at = peak.position
  if not is_top(scores, peak.first, peak.last, ends) or at != (peak.first + peak.last) / 2 {
    return false
  }

  left = slow_reach_left(scores, at, peak.prominence, at)
  right = slow_reach_right(scores, at, peak.prominence, at)
  peak.prominence == slow_prominence(scores, peak.first, ends)
    and is_positive(peak.prominence)
    and identical(peak.left_edge, F64(at) - left)
    and identical(peak.right_edge, F64(at) + right)
    and identical(peak.width, left + right)
}

spec fn is_true_axis_peak(peak: AxisPeak, scores: [F64], coordinates: [F64], ends: Ends) -> Bool {
  opaque

  require coordinates.size == scores.size, scores.size <= max_list_size

  at = peak.position
  if not is_top(scores, peak.first, peak.last, ends) or at != (peak.first + peak.last) / 2 {
    return false
  }

  left = coordinate_of(coordinates, F64(at) - slow_reach_left(scores, at, peak.prominence, at))
  right = coordinate_of(coordinates, F64(at) + slow_reach_right(scores, at, peak.prominence, at))
  peak.prominence == slow_prominence(scores, peak.first, ends)
    and is_positive(peak.prominence)
    and identical(peak.location, blend(coordinates[peak.first], coordinates[peak.last], 0.5))
    and identical(peak.left_edge, left)
    and identical(peak.right_edge, right)
    and identical(peak.width, gap(left, right))
    and identical(peak.centre, blend(left, right, 0.5))
}

// Whether a peak's edges and width are numbers that cover its top and stay within the sequence.
spec fn is_in_range(peak: Peak, size: Size) -> Bool {
  peak.width.is_finite()
    and peak.left_edge.is_finite()
    and peak.right_edge.is_finite()
    and 0.0 <= peak.left_edge <= F64(peak.first)
    and F64(peak.last) <= peak.right_edge <= F64(size - 1)
    and F64(peak.last - peak.first) <= peak.width <= F64(size - 1)
}

// Whether the edges are within the coordinates' range, with the location and centre between them.
spec fn is_within_axis(peak: AxisPeak, coordinates: [F64]) -> Bool {
  opaque
  coordinates.size > 0
    and is_between(peak.left_edge, coordinates[0], coordinates[coordinates.size - 1])
    and is_between(peak.right_edge, peak.left_edge, coordinates[coordinates.size - 1])
    and is_between(peak.location, peak.left_edge, peak.right_edge)
    and is_between(peak.centre, peak.left_edge, peak.right_edge)
    and peak.width.is_finite()
    and peak.width >= 0.0
}

// Whether a peak is no more prominent than the deepest drop between it and any earlier score that's
// just as high. This doesn't mention the slow walk, so that it can't share a mistake in it.
spec fn is_limited_by_twins(peak: Peak, scores: [F64]) -> Bool {
  peak.first < scores.size and every twin in 0..peak.first {
    if scores[twin] == scores[peak.first] {
      any dip in twin + 1..peak.first { peak.prominence <= scores[peak.first] - scores[dip] }
    }
  }
}

// Whether a top was found, is under the threshold, is too narrow, or is too near a found peak that
// outranks it.
spec fn is_accounted_for(
  first: Int,
  last: Int,
  found: [Peak],
  scores: [F64],
  options: Options,
) -> Bool {
  require 0 <= first <= last < scores.size

  at = (first + last) / 2
  rise = slow_prominence(scores, first, options.ends)
  breadth = slow_reach_left(scores, at, rise, at) + slow_reach_right(scores, at, rise, at)
  rise < options.min_prominence
    or (options.min_width > 0.0 and breadth < options.min_width)
    or (any peak in found { peak.first == first and peak.last == last })
    or any peak in found {
      -options.min_distance < peak.position - at < options.min_distance
        and outranks(peak.standing(), Standing { prominence: rise, position: at })
    }
}

// Whether a top was found, is under the threshold, is too narrow, or is too near a found peak that
// outranks it.
spec fn is_accounted_for_on_axis(
  first: Int,
  last: Int,
  found: [AxisPeak],
  scores: [F64],
  coordinates: [F64],
  options: AxisOptions,
) -> Bool {
  require 0 <= first <= last < scores.size, coordinates.size == scores.size

  at = (first + last) / 2
  location = blend(coordinates[first], coordinates[last], 0.5)
  rise = slow_prominence(scores, first, options.ends)
  left = coordinate_of(coordinates, F64(at) - slow_reach_left(scores, at, rise, at))
  right = coordinate_of(coordinates, F64(at) + slow_reach_right(scores, at, rise, at))
  rise < options.min_prominence
    or (options.min_width > 0.0 and gap(left, right) < options.min_width)
    or (any peak in found { peak.first == first and peak.last == last })
    or any peak in found {
      gap(peak.location, location) < options.min_distance
        and outranks(peak.standing(), Standing { prominence: rise, position: at })
    }
}

spec fn Peak.standing(self) -> Standing {
  Standing { prominence: @prominence, position: @position }
}

spec fn AxisPeak.standing(self) -> Standing {
  Standing { prominence: @prominence, position: @position }
}

// The rest are for the claims of the stages.

// Whether these are all the tops and nothing else, from left to right, with their prominences.
spec fn are_the_tops(all: [Candidate], scores: [F64], ends: Ends) -> Bool {
  (every each in all {
    is_top(scores, each.top.first, each.top.last, ends)
      and each.prominence == slow_prominence(scores, each.top.first, ends)
      and is_positive(each.prominence)
  })
    and (every last in 0..scores.size {
      every first in 0..=last {
        if is_top(scores, first, last, ends) {
          any each in all { each.top.first == first and each.top.last == last }
        }
      }
    })
    and every j in 0..all.size {
      every i in 0..j { all[i].top.last < all[j].top.first }
    }
}

// Whether each candidate has edges and a width that lie within the sequence.
spec fn are_measurable(all: [Candidate], scores: [F64]) -> Bool {
  require scores.size <= max_list_size

  every each in all {
    each.top.first <= each.top.last < scores.size
      and is_positive(each.prominence)
      and is_in_range(slow_peak_in_items(scores, each), scores.size)
  }
}

spec fn slow_width(scores: [F64], candidate: Candidate, units: Units) -> F64 {
  require candidate.top.first <= candidate.top.last < scores.size <= max_list_size
  require if units is :axis(coordinates) { coordinates.size == scores.size }

  peak = slow_peak_in_items(scores, candidate)
  match units {
    :items => peak.width
    :axis(coordinates) => slow_peak_on_axis(peak, coordinates).width
  }
}

// A peak's measurements depend on the scores alone, and not on which other peaks were kept.
spec fn slow_peak_in_items(scores: [F64], candidate: Candidate) -> Peak {
  require candidate.top.middle() < scores.size <= max_list_size

  Candidate { top, prominence: rise, .. } = candidate
  position = top.middle()
  left = slow_reach_left(scores, position, rise, position)
  right = slow_reach_right(scores, position, rise, position)
  Peak {
    position,
    first: top.first,
    last: top.last,
    prominence: rise,
    width: left + right,
    left_edge: F64(position) - left,
    right_edge: F64(position) + right,
  }
}

// What a peak that was measured in items has to become, in the coordinates' units.
spec fn slow_peak_on_axis(peak: Peak, coordinates: [F64]) -> AxisPeak {
  opaque

  require peak.first <= peak.last < coordinates.size

  left_edge = coordinate_of(coordinates, peak.left_edge)
  right_edge = coordinate_of(coordinates, peak.right_edge)
  AxisPeak {
    position: peak.position,
    first: peak.first,
    last: peak.last,
    prominence: peak.prominence,
    location: blend(coordinates[peak.first], coordinates[peak.last], 0.5),
    width: gap(left_edge, right_edge),
    left_edge,
    right_edge,
    centre: blend(left_edge, right_edge, 0.5),
  }
}
