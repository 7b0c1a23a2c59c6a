// The searches in which each item also has a coordinate, such as metres or a wavelength.
// Coordinates are finite, and either never fall or never rise.
part of peaks

pub type AxisProblem = axis.AxisProblem

// The same as Options, apart from min_distance.
pub data AxisOptions {
  min_prominence: F64 = 0.0,
  // The locations of any two peaks differ by at least this, in the coordinates' units. Zero or less
  // asks for no spacing, and infinity keeps only the best peak.
  min_distance: F64 = 0.0,
  ends: Ends = :cut_off,
}

// Its first four fields are those of a Peak. The rest are in the coordinates' units.
pub data AxisPeak {
  position: Size,
  first: Size,
  last: Size,
  prominence: F64,
  // Midway between the coordinates of its top's first and last items.
  location: F64,
  // The distance between its edges, which may be 0.
  width: F64,
  // A Peak's edges, as coordinates. Left means earlier, so on a falling axis it's the larger.
  left_edge: F64,
  right_edge: F64,
  // Midway between its edges, which places a noisy line better than its location does.
  centre: F64,
}

// Returns the peaks in the items' order. For each item in turn, it calls score once, and then
// coordinate once.
pub fn find_on_axis<T, E>(
  items: [T],
  score: fn(T) -> F64 fails E,
  coordinate: fn(T) -> F64 fails E,
  options: AxisOptions = AxisOptions {},
) -> List<AxisPeak> fails Problem | AxisProblem | E {
  var scores = List<F64>(), coordinates = List<F64>()
  for item in items {
    scores.push(score(item))
    coordinates.push(coordinate(item))
  }

  find_in_scores_on_axis(scores, coordinates, options)
}

// Returns the peaks of the negated scores, at the same coordinates.
pub fn find_valleys_on_axis<T, E>(
  items: [T],
  score: fn(T) -> F64 fails E,
  coordinate: fn(T) -> F64 fails E,
  options: AxisOptions = AxisOptions {},
) -> List<AxisPeak> fails Problem | AxisProblem | E {
  find_on_axis(items, item => -score(item), coordinate, options)
}

// The same as find_on_axis, for a sequence that's already a list of scores and one of coordinates.
pub fn find_in_scores_on_axis(
  scores: [F64],
  coordinates: [F64],
  options: AxisOptions = AxisOptions {},
) -> List<AxisPeak> fails Problem | AxisProblem {
  if options.min_prominence.is_nan() { fail Problem.threshold_is_nan }
  if options.min_distance.is_nan() { fail AxisProblem.distance_is_nan }
  if scores.size != coordinates.size { fail AxisProblem.lengths_differ }
  check_scores(scores)
  axis.check(coordinates)

  all = candidates_on_axis(scores, coordinates, options.ends)
  chosen = selection.select(all, options.min_prominence, options.min_distance)
  with_widths(scores, chosen).map(peak => placed(peak, coordinates))
}

// The same as ranked, for peaks on an axis.
pub fn ranked_on_axis(peaks: [AxisPeak]) -> List<AxisPeak> {
  peaks.sorted_by(peak => (-peak.prominence, peak.position))
}

fn candidates_on_axis(scores: [F64], coordinates: [F64], ends: Ends) -> List<Candidate> {
  proved require are_finite(scores) and differences_fit(scores)
  proved require coordinates.size == scores.size and are_in_order(coordinates)
  claim are_the_tops(result, scores, ends) and selection.are_lined_up(result)
  claim every each in result { identical(each.location, location_of(each.top, coordinates)) }

  all = candidates(scores, ends, top => location_of(top, coordinates))
  prove every each in all {
    is_between(each.location, coordinates[each.top.first], coordinates[each.top.last])
  }

  prove if rules.never_fall(coordinates) { selection.run_upward(all) }
  prove if rules.never_rise(coordinates) { selection.run_downward(all) }
  all
}

fn location_of(top: Top, coordinates: [F64]) -> F64 {
  axis.midway(coordinates[top.first], coordinates[top.last])
}

// Restates a peak's measurements in the coordinates' units.
fn placed(peak: Peak, coordinates: [F64]) -> AxisPeak {
  Peak { position, first, last, .. } = peak
  left_edge = axis.coordinate_at(coordinates, peak.left_edge)
  right_edge = axis.coordinate_at(coordinates, peak.right_edge)
  AxisPeak {
    position,
    first,
    last,
    prominence: peak.prominence,
    location: location_of(Top { first, last }, coordinates),
    width: axis.distance(left_edge, right_edge),
    left_edge,
    right_edge,
    centre: axis.midway(left_edge, right_edge),
  }
}
