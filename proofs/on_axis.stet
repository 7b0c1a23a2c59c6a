// The rules that compare two searches, and the lemmas that on_axis.stet uses.
part of peaks

pub proof fn coordinates_alone_change_no_peak(
  scores: [F64],
  coordinates: [F64],
  options: AxisOptions,
) {
  require options.min_distance <= 0.0, options.min_width <= 0.0

  spec plain = Options { min_prominence: options.min_prominence, ends: options.ends }
  claim if find_in_scores_on_axis(scores, coordinates, options) returns found {
    if find_in_scores(scores, plain) returns in_items {
      found.size == in_items.size and every k, peak in in_items {
        found[k].position == peak.position
          and found[k].first == peak.first
          and found[k].last == peak.last
          and found[k].prominence == peak.prominence
      }
    }
  }

  if can_be_searched(scores, coordinates, options) {
    on_axis = candidates_on_axis(scores, coordinates, options.ends)
    by_position = candidates_in_items(scores, options.ends)
    tops_have_widths_on_axis(on_axis, scores, coordinates, options.ends)
    these_wide = wide_enough(scores, on_axis, options.min_width, :axis(coordinates))
    those_wide = wide_enough(scores, by_position, plain.min_width, :items)
    these = selection.select(these_wide, options.min_prominence, options.min_distance)
    those = selection.select(those_wide, options.min_prominence, plain.spacing())
    tops_are_unique(on_axis, by_position, scores, options.ends)
    filtering_ignores_locations(on_axis, by_position, options.min_prominence)
    prove differ_only_in_location(these, those)
  }
}

spec fn differ_only_in_location(these: [Candidate], those: [Candidate]) -> Bool {
  these.size == those.size and every k, each in these {
    each.top == those[k].top and each.prominence == those[k].prominence
  }
}

proof fn tops_are_unique(these: [Candidate], those: [Candidate], scores: [F64], ends: Ends) {
  require are_the_tops(these, scores, ends), are_the_tops(those, scores, ends)
  claim differ_only_in_location(these, those)

  these_tops = these.map(each => each.top)
  those_tops = those.map(each => each.top)
  same_members_sorted(these_tops, those_tops, (a, b) => a.first < b.first)
}

proof fn filtering_ignores_locations(these: [Candidate], those: [Candidate], threshold: F64) {
  require differ_only_in_location(these, those)
  claim differ_only_in_location(
    these.filter(each => each.prominence >= threshold),
    those.filter(each => each.prominence >= threshold),
  )

  if these.size > 0 {
    filtering_ignores_locations(these[..these.size - 1], those[..these.size - 1], threshold)
  }
}

pub proof fn raising_the_threshold_only_removes_peaks_on_axis(
  scores: [F64],
  coordinates: [F64],
  options: AxisOptions,
  higher: F64,
) {
  require options.min_prominence <= higher
  claim if find_in_scores_on_axis(scores, coordinates, options) returns before {
    identical(
      find_in_scores_on_axis(scores, coordinates, AxisOptions {
        ..options,
        min_prominence: higher,
      }),
      before.filter(peak => peak.prominence >= higher),
    )
  }

  if can_be_searched(scores, coordinates, options) {
    all = candidates_on_axis(scores, coordinates, options.ends)
    tops_have_widths_on_axis(all, scores, coordinates, options.ends)
    wide = wide_enough(scores, all, options.min_width, :axis(coordinates))
    many = selection.select(wide, options.min_prominence, options.min_distance)
    few = selection.select(wide, higher, options.min_distance)
    selection.higher_threshold_filters(
      wide, many, few, options.min_prominence, higher, options.min_distance,
    )

    before = measure_on_axis(scores, coordinates, many)
    after = measure_on_axis(scores, coordinates, few)
    measuring_commutes_with_filtering(many, before, few, after, peak => peak.prominence, higher)
  }
}

pub proof fn minimum_width_changes_no_measurement_on_axis(
  scores: [F64],
  coordinates: [F64],
  options: AxisOptions,
  min_width: F64,
) {
  spec changed = AxisOptions { ..options, min_width }
  claim if find_in_scores_on_axis(scores, coordinates, options) returns these {
    if find_in_scores_on_axis(scores, coordinates, changed) returns those {
      every a in these {
        every b in those {
          if a.first <= b.last and b.first <= a.last { identical(a, b) }
        }
      }
    }
  }
}

spec fn can_be_searched(scores: [F64], coordinates: [F64], options: AxisOptions) -> Bool {
  not options.min_distance.is_nan()
    and coordinates.size == scores.size
    and are_finite(scores)
    and differences_fit(scores)
    and are_in_order(coordinates)
    and span_fits(coordinates)
}

proof fn tops_have_widths_on_axis(all: [Candidate], scores: [F64], coordinates: [F64], ends: Ends) {
  require coordinates.size == scores.size, scores.size <= max_list_size, are_finite(scores)
  require are_in_order(coordinates), span_fits(coordinates), are_the_tops(all, scores, ends)
  claim every each in all {
    is_in_range(slow_peak_in_items(scores, each), scores.size)
      and slow_peak_on_axis(slow_peak_in_items(scores, each), coordinates).width >= 0.0
  } by {
    tops_have_widths_in_items(all, scores, ends)
    peaks_in_range_are_within_axis(slow_peak_in_items(scores, each), coordinates)
  }
}

proof fn tops_are_measured_truly(each: Candidate, scores: [F64], coordinates: [F64], ends: Ends) {
  require coordinates.size == scores.size, scores.size <= max_list_size, are_finite(scores)
  require are_in_order(coordinates), span_fits(coordinates)
  require is_top(scores, each.top.first, each.top.last, ends), is_positive(each.prominence)
  require each.prominence == slow_prominence(scores, each.top.first, ends)
  require identical(
    each.location,
    blend(coordinates[each.top.first], coordinates[each.top.last], 0.5),
  )

  spec in_items = slow_peak_in_items(scores, each)
  spec peak = slow_peak_on_axis(in_items, coordinates)
  claim is_in_range(in_items, scores.size) and stands_for(peak, each)
  claim is_true_axis_peak(peak, scores, coordinates, ends) and is_within_axis(peak, coordinates)

  true_peaks_are_in_range(in_items, scores, ends)
  true_peaks_stay_true_on_axis(in_items, scores, coordinates, ends)
  peaks_in_range_are_within_axis(in_items, coordinates)
}

spec fn stands_for(peak: AxisPeak, candidate: Candidate) -> Bool {
  peak.first == candidate.top.first
    and peak.last == candidate.top.last
    and peak.position == candidate.top.middle()
    and identical(peak.prominence, candidate.prominence)
    and identical(peak.location, candidate.location)
}

proof fn peaks_stay_apart(found: [AxisPeak], chosen: [Candidate], min_distance: F64) {
  require found.size == chosen.size, every k, peak in found { stands_for(peak, chosen[k]) }
  require not min_distance.is_nan(), every each in chosen { each.location.is_finite() }
  require selection.are_apart(chosen, min_distance)
  claim every j in 0..found.size {
    every i in 0..j { gap(found[i].location, found[j].location) >= min_distance }
  }
}

proof fn candidates_are_accounted_for(
  each: Candidate,
  chosen: [Candidate],
  found: [AxisPeak],
  scores: [F64],
  coordinates: [F64],
  options: AxisOptions,
) {
  require each.top.first <= each.top.last < scores.size <= max_list_size
  require coordinates.size == scores.size
  require each.prominence == slow_prominence(scores, each.top.first, options.ends)
  require identical(
    each.location,
    blend(coordinates[each.top.first], coordinates[each.top.last], 0.5),
  )
  require found.size == chosen.size, every k, peak in found { stands_for(peak, chosen[k]) }
  require each.prominence < options.min_prominence
    or selection.has(chosen, each)
    or selection.is_crowded_out(each, chosen, options.min_distance)

  claim is_accounted_for_on_axis(each.top.first, each.top.last, found, scores, coordinates, options)
}

proof fn true_peaks_stay_true_on_axis(peak: Peak, scores: [F64], coordinates: [F64], ends: Ends) {
  require coordinates.size == scores.size,
    scores.size <= max_list_size,
    is_true_peak(peak, scores, ends)
  claim is_true_axis_peak(slow_peak_on_axis(peak, coordinates), scores, coordinates, ends)
}

proof fn peaks_in_range_are_within_axis(peak: Peak, coordinates: [F64]) {
  require peak.first <= peak.last < coordinates.size <= max_list_size,
    is_in_range(peak, coordinates.size)
  require are_in_order(coordinates), span_fits(coordinates)
  claim is_within_axis(slow_peak_on_axis(peak, coordinates), coordinates)

  AxisPeak { left_edge, right_edge, .. } = slow_peak_on_axis(peak, coordinates)
  end = coordinates.size - 1
  places_keep_order(coordinates, peak.left_edge, 0, peak.first)
  places_keep_order(coordinates, peak.right_edge, peak.last, end)
  blend_is_between(coordinates[peak.first], coordinates[peak.last], 0.5)
  blend_is_between(left_edge, right_edge, 0.5)
  prove (coordinates[0] <= coordinates[peak.first] <= coordinates[peak.last] <= coordinates[end])
    or (coordinates[0] >= coordinates[peak.first] >= coordinates[peak.last] >= coordinates[end])

  width_fits(left_edge, right_edge, coordinates[0], coordinates[end])
}

// A place between two items has a coordinate between theirs.
proof fn places_keep_order(coordinates: [F64], place: F64, from: Int, to: Int) {
  require 0 <= from <= to < coordinates.size <= max_list_size, F64(from) <= place <= F64(to)
  require are_in_order(coordinates)
  claim is_between(coordinate_of(coordinates, place), coordinates[from], coordinates[to])

  if place.to_int() is some(item) and place != F64(item) {
    prove F64(item + 1) - F64(item) == 1.0
    blend_is_between(coordinates[item], coordinates[item + 1], place - F64(item))
  }
}

proof fn blend_is_between(a: F64, b: F64, share: F64) {
  require a.is_finite(), b.is_finite(), 0.0 <= share <= 1.0
  claim is_between(blend(a, b, share), a, b)
}

proof fn width_fits(left: F64, right: F64, start: F64, end: F64) {
  require is_between(left, start, end), is_between(right, start, end), gap(start, end).is_finite()
  claim (gap(left, right)).is_finite() and gap(left, right) >= 0.0

  if start < end {
    difference_fits(max(left, right), min(left, right), start, end)
  } else {
    difference_fits(max(left, right), min(left, right), end, start)
  }
}
