// The lemmas that on_axis.stet uses.
part of peaks

proof fn tops_are_measured_truly(each: Candidate, scores: [F64], coordinates: [F64], ends: Ends) {
  require coordinates.size == scores.size, scores.size <= 1 << 48, are_finite(scores)
  require are_in_order(coordinates), span_fits(coordinates)
  require is_top(scores, each.top.first, each.top.last, ends), is_positive(each.prominence)
  require each.prominence == slow_prominence(scores, each.top.first, ends)
  require identical(
    each.location,
    blend(coordinates[each.top.first], coordinates[each.top.last], 0.5),
  )

  spec in_items = measured(scores, each)
  spec peak = restated(in_items, coordinates)
  claim is_in_range(in_items, scores.size) and stands_for(peak, each)
  claim is_true_axis_peak(peak, scores, coordinates, ends) and is_within_axis(peak, coordinates)

  true_peaks_are_in_range(in_items, scores, ends)
  restated_peaks_are_true(in_items, scores, coordinates, ends)
  restated_peaks_are_within_axis(in_items, coordinates)
}

spec fn stands_for(peak: AxisPeak, candidate: Candidate) -> Bool {
  peak.first == candidate.top.first
    and peak.last == candidate.top.last
    and peak.position == candidate.top.middle()
    and identical(peak.prominence, candidate.prominence)
    and identical(peak.location, candidate.location)
}

proof fn peaks_stay_apart(found: [AxisPeak], chosen: [Candidate], min_distance: F64) {
  require found.size == chosen.size, every k, peak in found { stands_for(peak, chosen[k]) }
  require not min_distance.is_nan(), every each in chosen { each.location.is_finite() }
  require selection.are_apart(chosen, min_distance)
  claim every j in 0..found.size {
    every i in 0..j { gap(found[i].location, found[j].location) >= min_distance }
  } by {
    prove not (gap(chosen[i].location, chosen[j].location) < min_distance)
    prove not gap(chosen[i].location, chosen[j].location).is_nan()
  }
}

proof fn restated_peaks_are_true(peak: Peak, scores: [F64], coordinates: [F64], ends: Ends) {
  require coordinates.size == scores.size, scores.size <= 1 << 48, is_true_peak(peak, scores, ends)
  claim is_true_axis_peak(restated(peak, coordinates), scores, coordinates, ends)
}

proof fn restated_peaks_are_within_axis(peak: Peak, coordinates: [F64]) {
  require peak.first <= peak.last < coordinates.size <= 1 << 48, is_in_range(peak, coordinates.size)
  require are_in_order(coordinates), span_fits(coordinates)
  claim is_within_axis(restated(peak, coordinates), coordinates)

  AxisPeak { left_edge, right_edge, .. } = restated(peak, coordinates)
  end = coordinates.size - 1
  places_keep_order(coordinates, peak.left_edge, 0, peak.first)
  places_keep_order(coordinates, peak.right_edge, peak.last, end)
  blend_is_between(coordinates[peak.first], coordinates[peak.last], 0.5)
  blend_is_between(left_edge, right_edge, 0.5)
  prove (coordinates[0] <= coordinates[peak.first] <= coordinates[peak.last] <= coordinates[end])
    or (coordinates[0] >= coordinates[peak.first] >= coordinates[peak.last] >= coordinates[end])

  width_fits(left_edge, right_edge, coordinates[0], coordinates[end])
}

// A place between two items has a coordinate between theirs.
proof fn places_keep_order(coordinates: [F64], place: F64, from: Int, to: Int) {
  require 0 <= from <= to < coordinates.size <= 1 << 48, F64(from) <= place <= F64(to)
  require are_in_order(coordinates)
  claim is_between(coordinate_of(coordinates, place), coordinates[from], coordinates[to])

  if place.to_int() is some(item) {
    prove from <= item <= to
    if place != F64(item) {
      prove item < to
      prove F64(item) <= place <= F64(item + 1)
      prove F64(item + 1) - F64(item) == 1.0
      blend_is_between(coordinates[item], coordinates[item + 1], place - F64(item))
    }
  }
}

proof fn blend_is_between(a: F64, b: F64, share: F64) {
  require a.is_finite(), b.is_finite(), 0.0 <= share <= 1.0
  claim is_between(blend(a, b, share), a, b)
}

proof fn width_fits(left: F64, right: F64, start: F64, end: F64) {
  require is_between(left, start, end), is_between(right, start, end), gap(start, end).is_finite()
  claim (max(left, right) - min(left, right)).is_finite()
    and max(left, right) - min(left, right) >= 0.0

  if start < end {
    difference_fits(max(left, right), min(left, right), start, end)
  } else {
    difference_fits(max(left, right), min(left, right), end, start)
  }
}
