// The searches in which each item also has a coordinate, such as metres or a wavelength.
// Coordinates are finite, and either never fall or never rise.
part of peaks

pub type AxisProblem = axis.AxisProblem

// The same as Options, apart from min_distance.
pub data AxisOptions {
  min_prominence: F64 = 0.0,
  // The locations of any two peaks differ by at least this, in the coordinates' units. Zero or less
  // asks for no spacing, and infinity keeps only the best peak.
  min_distance: F64 = 0.0,
  ends: Ends = :cut_off,
}

// Its first four fields are those of a Peak. The rest are in the coordinates' units.
pub data AxisPeak {
  position: Size,
  first: Size,
  last: Size,
  prominence: F64,
  // Midway between the coordinates of its top's first and last items.
  location: F64,
  // The distance between its edges, which may be 0.
  width: F64,
  // A Peak's edges, as coordinates. Left means earlier, so on a falling axis it's the larger.
  left_edge: F64,
  right_edge: F64,
  // Midway between its edges, which places a noisy line better than its location does.
  centre: F64,
}

// Returns the peaks of a list of scores that each have a coordinate, in the order of the lists.
pub fn find_in_scores_on_axis(
  scores: [F64],
  coordinates: [F64],
  options: AxisOptions = AxisOptions {},
) -> List<AxisPeak> fails Problem | AxisProblem {
  if options.min_prominence.is_nan() { fail Problem.threshold_is_nan }
  if options.min_distance.is_nan() { fail AxisProblem.distance_is_nan }
  if scores.size != coordinates.size { fail AxisProblem.lengths_differ }
  check_scores(scores)
  axis.check(coordinates)

  all = candidates(scores, options.ends, top => location_of(top, coordinates))
  chosen = selection.select(all, options.min_prominence, options.min_distance)
  with_widths(scores, chosen).map(peak => placed(peak, coordinates))
}

fn location_of(top: Top, coordinates: [F64]) -> F64 {
  axis.midway(coordinates[top.first], coordinates[top.last])
}

// Restates a peak's measurements in the coordinates' units.
fn placed(peak: Peak, coordinates: [F64]) -> AxisPeak {
  Peak { position, first, last, .. } = peak
  left_edge = axis.coordinate_at(coordinates, peak.left_edge)
  right_edge = axis.coordinate_at(coordinates, peak.right_edge)
  AxisPeak {
    position,
    first,
    last,
    prominence: peak.prominence,
    location: location_of(Top { first, last }, coordinates),
    width: axis.distance(left_edge, right_edge),
    left_edge,
    right_edge,
    centre: axis.midway(left_edge, right_edge),
  }
}
