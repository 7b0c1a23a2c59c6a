// The searches in which each item also has a coordinate, such as metres or a wavelength.
// Coordinates are finite, and either never fall or never rise.
part of peaks

pub type AxisProblem = axis.AxisProblem

// The same as Options, apart from the units of min_distance and min_width.
pub data AxisOptions {
  min_prominence: F64 = 0.0,
  // The locations of any two peaks differ by at least this, in the coordinates' units. Zero or less
  // asks for no spacing, and infinity keeps only the best peak.
  min_distance: F64 = 0.0,
  ends: Ends = :cut_off,
  // Peaks that are narrower than this, in the coordinates' units, are left out.
  min_width: F64 = 0.0,
}

// Its first four fields are those of a Peak. The rest are in the coordinates' units.
pub data AxisPeak {
  position: Size,
  first: Size,
  last: Size,
  prominence: F64,
  // Midway between the coordinates of its top's first and last items.
  location: F64,
  // The distance between its edges, which may be 0.
  width: F64,
  // A Peak's edges, as coordinates. Left means earlier, so on a falling axis it's the larger.
  left_edge: F64,
  right_edge: F64,
  // Midway between its edges. Where two lines overlap, that can be in the dip between them.
  centre: F64,
}

// Returns the peaks in the items' order. For each item in turn, it calls score once, and then
// coordinate once.
pub fn find_on_axis<T, E>(
  items: [T],
  score: fn(T) -> F64 fails E,
  coordinate: fn(T) -> F64 fails E,
  options: AxisOptions = AxisOptions {},
) -> List<AxisPeak> fails Problem | AxisProblem | E {
  pairs = items.map(item => (score(item), coordinate(item)))
  find_in_scores_on_axis(pairs.map(pair => pair.0), pairs.map(pair => pair.1), options)
}

// Returns the peaks of the negated scores, at the same coordinates.
pub fn find_valleys_on_axis<T, E>(
  items: [T],
  score: fn(T) -> F64 fails E,
  coordinate: fn(T) -> F64 fails E,
  options: AxisOptions = AxisOptions {},
) -> List<AxisPeak> fails Problem | AxisProblem | E {
  find_on_axis(items, item => -score(item), coordinate, options)
}

// The same as find_on_axis, for a sequence that's already a list of scores and one of coordinates.
pub fn find_in_scores_on_axis(
  scores: [F64],
  coordinates: [F64],
  options: AxisOptions = AxisOptions {},
) -> List<AxisPeak> fails Problem | AxisProblem {
  claim never panics
  claim terminates

  // It fails exactly when the input is bad, and reports the first thing that's wrong.
  spec has_nan_threshold = options.min_prominence.is_nan() or options.min_width.is_nan()
  spec has_good_options = not has_nan_threshold and not options.min_distance.is_nan()
  spec reaches_scores = has_good_options and scores.size == coordinates.size
  spec reaches_coordinates = reaches_scores and are_finite(scores) and differences_fit(scores)

  claim succeeds == (reaches_coordinates and are_in_order(coordinates) and span_fits(coordinates))
  claim if fails Problem(problem) {
    match problem {
      :threshold_is_nan => has_nan_threshold
      :not_finite(at) => {
        reaches_scores
          and at < scores.size
          and are_finite(scores[..at])
          and not scores[at].is_finite()
      }
      :range_too_wide => reaches_scores and are_finite(scores) and not differences_fit(scores)
    }
  }

  claim if fails AxisProblem(problem) {
    match problem {
      :distance_is_nan => options.min_distance.is_nan() and not has_nan_threshold
      :lengths_differ => has_good_options and scores.size != coordinates.size
      else => reaches_coordinates and axis.is_first_fault(problem, coordinates)
    }
  }

  // What's returned is real, correctly measured, prominent enough and far enough apart.
  claim if succeeds {
    every peak in result {
      is_true_axis_peak(peak, scores, coordinates, options.ends)
        and peak.prominence >= options.min_prominence
    }
  }

  claim if succeeds {
    every j in 0..result.size {
      every i in 0..j {
        result[i].position < result[j].position
          and gap(result[i].location, result[j].location) >= options.min_distance
      }
    }
  }

  // No peak is narrower than the minimum.
  claim if succeeds {
    every peak in result { peak.width >= options.min_width }
  }

  // However extreme the input is, no measurement is NaN, infinite or off the axis.
  claim if succeeds {
    every peak in result { is_within_axis(peak, coordinates) }
  }

  // Nothing else is left out, unless it's near a better peak that's returned.
  claim if succeeds {
    every last in 0..scores.size {
      every first in 0..=last {
        if is_top(scores, first, last, options.ends) {
          is_accounted_for_on_axis(first, last, result, scores, coordinates, options)
        }
      }
    }
  }

  if options.min_prominence.is_nan() or options.min_width.is_nan() { fail Problem.threshold_is_nan }
  if options.min_distance.is_nan() { fail AxisProblem.distance_is_nan }
  if scores.size != coordinates.size { fail AxisProblem.lengths_differ }
  check_scores(scores)
  axis.check(coordinates)

  all = candidates_on_axis(scores, coordinates, options.ends)
  proof tops_have_widths_on_axis(all, scores, coordinates, options.ends)
  wide = wide_enough(scores, all, options.min_width, :axis(coordinates))
  chosen = selection.select(wide, options.min_prominence, options.min_distance)
  found = measure_on_axis(scores, coordinates, chosen)
  prove every k, peak in found {
    is_true_axis_peak(peak, scores, coordinates, options.ends)
      and is_within_axis(peak, coordinates)
      and stands_for(peak, chosen[k])
  } by {
    tops_are_measured_truly(chosen[k], scores, coordinates, options.ends)
  }

  proof peaks_stay_apart(found, chosen, options.min_distance)
  prove every each in wide {
    is_accounted_for_on_axis(each.top.first, each.top.last, found, scores, coordinates, options)
  } by {
    candidates_are_accounted_for(each, chosen, found, scores, coordinates, options)
  }

  found
}

// The same as ranked, for peaks on an axis.
pub fn ranked_on_axis(peaks: [AxisPeak]) -> List<AxisPeak> {
  claim never panics
  claim terminates
  claim is_permutation(result, peaks)
  claim result.sorted((a, b) => is_ranked_before(a.standing(), b.standing()))

  peaks.sorted_by(peak => (-peak.prominence, peak.position))
}
