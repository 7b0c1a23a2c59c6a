// Bad input has to be refused in the same way by all three searches with coordinates.
import peaks { AxisOptions, AxisProblem }
import ./helpers { search_on_axis }

test "the earliest bad coordinate is reported, even if there are no peaks" {
  scores = [0.0, each(1.0, 0.0), 0.0, 0.0]
  expect search_on_axis(scores, [5.0, 5.0, 4.0, 6.0]) fails :coordinate_turns_back(3)
  expect search_on_axis(scores, [0.0, 2.0, 1.0, F64.nan()]) fails :coordinate_turns_back(2)
  expect search_on_axis(scores, [0.0, F64.infinity(), 1.0, 2.0]) fails :coordinate_not_finite(1)
}

test "a coordinate that isn't finite is reported as that, even if it also turns back" {
  var coordinates = each([1.0, 2.0, 3.0], [3.0, 2.0, 1.0])
  at = each(0..3)
  coordinates[at] = each(F64.nan(), F64.infinity(), -F64.infinity())
  expect search_on_axis([0.0, 1.0, 0.0], coordinates) fails :coordinate_not_finite(at)
}

test "ends that are too far apart are refused, in either direction" {
  end = each(1e308, -1e308)
  scores = [0.0, each(1.0, 0.0), 0.0, 0.0]
  expect search_on_axis(scores, [-end, 0.0, 0.0, end]) fails :coordinates_too_far_apart
}

test "the two zeros are the same coordinate" {
  expect search_on_axis([0.0, 1.0, 0.0, 0.0], [0.0, -0.0, 0.0, each(1.0, -1.0)]).size == 1
}

test "two empty lists give no peaks" { expect search_on_axis([], []).is_empty() }

test "a NaN threshold comes first, and then a NaN distance, whatever the lists hold" {
  bad: List<F64> = each([], [F64.nan()])
  both = AxisOptions { min_prominence: F64.nan(), min_distance: F64.nan() }
  expect search_on_axis(bad, bad, both) fails :threshold_is_nan
  expect search_on_axis(bad, bad, AxisOptions { min_distance: F64.nan() }) fails :distance_is_nan
}

test "a NaN minimum width is refused as a NaN threshold is, before a NaN distance" {
  bad: List<F64> = each([], [0.0, F64.nan(), 0.0])
  options = AxisOptions { min_width: F64.nan(), min_distance: each(0.0, F64.nan()) }
  expect search_on_axis(bad, bad, options) fails :threshold_is_nan
}

test "bad input is refused even if no peak could be wide enough" {
  options = AxisOptions { min_width: F64.infinity() }
  expect search_on_axis([0.0, F64.nan(), 0.0], [0.0, 1.0, 2.0], options) fails :not_finite(1)
  expect search_on_axis([0.0, 1.0, 0.0], [0.0, 2.0, 1.0], options) fails :coordinate_turns_back(2)
}

test "different lengths come after the options, and before a bad score" {
  scores: List<F64> = each([0.0, 1.0, 0.0, 0.0], [F64.nan()], [])
  coordinates = [0.0, 1.0, 2.0]
  expect peaks.find_in_scores_on_axis(scores, coordinates) fails :lengths_differ

  no_distance = AxisOptions { min_distance: F64.nan() }
  expect peaks.find_in_scores_on_axis(scores, coordinates, no_distance) fails :distance_is_nan
}

test "a bad score comes next, then the scores' range, a bad coordinate and their range" {
  coordinates = [0.0, F64.infinity(), 1.0, 2.0]
  expect search_on_axis([0.0, 1.0, 0.0, F64.nan()], coordinates) fails :not_finite(3)
  expect search_on_axis([-1e308, 1e308, 0.0, 0.0], coordinates) fails :range_too_wide
  expect search_on_axis([0.0; 3], [-1e308, 1.1e308, 1e308]) fails :coordinate_turns_back(2)
}

test "each problem with an axis says what's wrong" {
  expect "{AxisProblem.distance_is_nan}" == "min_distance isn't a number"
  expect "{AxisProblem.lengths_differ}" == "the lists of scores and coordinates differ in length"
  expect "{AxisProblem.coordinate_not_finite(4)}"
    == "the coordinate at position 4 isn't a finite number"
  expect "{AxisProblem.coordinate_turns_back(4)}" == "the coordinates turn back at position 4"
  expect "{AxisProblem.coordinates_too_far_apart}"
    == "the first and last coordinates are too far apart to subtract"
}
