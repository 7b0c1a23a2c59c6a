// What a search with coordinates measures, and how it spaces peaks.
import peaks { AxisOptions, AxisPeak, Options }
import ./helpers { positions, positions_on_axis }

// The location, left edge, right edge, width and centre.
fn measurements(peak: AxisPeak) -> List<F64> {
  [peak.location, peak.left_edge, peak.right_edge, peak.width, peak.centre]
}

fn expect_about(peak: AxisPeak, expected: [F64; 5]) {
  for k, value in measurements(peak) { expect value.is_near(expected[k], 1e-14 * expected[k]) }
}

test "a peak is measured in the coordinates' units" {
  found = peaks.find_in_scores_on_axis([0.0, 2.0, 8.0, 6.0, 0.0], [10.0, 11.0, 14.0, 16.0, 22.0])
  expect positions_on_axis(found) == [2] and found[0].prominence == 8.0
  expect_about(found[0], [14.0, 12.0, 18.0, 6.0, 15.0])
}

test "on a falling axis, the left edge is the larger" {
  found = peaks.find_in_scores_on_axis([0.0, 2.0, 8.0, 6.0, 0.0], [22.0, 21.0, 18.0, 16.0, 10.0])
  expect positions_on_axis(found) == [2] and found[0].prominence == 8.0
  expect_about(found[0], [18.0, 20.0, 14.0, 6.0, 17.0])
}

test "a flat top is located midway between its rims, and not at its middle item" {
  found = peaks.find_in_scores_on_axis([0.0, 4.0, 4.0, 4.0, 0.0], [0.0, 2.0, 3.0, 10.0, 14.0])
  expect found.map(peak => (peak.first, peak.position, peak.last)) == [(1, 2, 3)]
  expect measurements(found[0]) == [6.0, 1.0, 12.0, 11.0, 6.5]
}

fn three_peaks(options: AxisOptions = AxisOptions {}) -> List<AxisPeak> {
  scores = [0.0, 5.0, 0.0, 0.0, 0.0, 9.0, 0.0, 7.0, 0.0]
  peaks.find_in_scores_on_axis(scores, [0.0, 0.25, 0.25, 0.25, 0.25, 0.5, 0.75, 1.0, 2.0], options)
}

test "coordinates may repeat" {
  expect three_peaks().map(peak => (peak.position, peak.location, peak.width))
    == [(1, 0.25, 0.125), (5, 0.5, 0.25), (7, 1.0, 0.625)]
}

test "the minimum distance may be fractional or infinite" {
  all = three_peaks()
  expect three_peaks(AxisOptions { min_distance: 0.5 }) == [all[1], all[2]]
  expect three_peaks(AxisOptions { min_distance: 0.5, min_prominence: 8.0 }) == [all[1]]
  expect three_peaks(AxisOptions { min_distance: each(0.75, F64.infinity()) }) == [all[1]]
}

test "spacing goes by locations, which aren't rounded down as positions are" {
  scores = [0.0, 5.0, 5.0, 0.0, 4.0, 0.0]
  coordinates = [0.0, 1.0, 2.0, 3.0, 4.0, 5.0]
  found = peaks.find_in_scores_on_axis(scores, coordinates, AxisOptions { min_distance: 3.0 })
  expect found.map(peak => (peak.position, peak.location)) == [(1, 1.5)]

  by_items = peaks.find_in_scores(scores, Options { min_distance: 3 })
  expect positions(by_items) == [1, 4]
}

test "spacing makes no allowance for rounding" {
  (min_distance, kept) = each((0.2, 1), (0.19999999999999998, 2))
  scores = [0.0, 2.0, 0.0, 1.0, 0.0]
  options = AxisOptions { min_distance }
  expect peaks.find_in_scores_on_axis(scores, [0.0, 0.1, 0.2, 0.3, 0.4], options).size == kept
}

test "peaks at one location only crowd each other if the distance is above 0" {
  scores = [0.0, 5.0, 3.0, 5.0, 0.0]
  unspaced = AxisOptions { min_distance: each(0.0, -0.0, -1.0, -F64.infinity()) }
  found = peaks.find_in_scores_on_axis(scores, [7.0; 5], unspaced)
  expect found.map(peak => (peak.position, peak.prominence)) == [(1, 5.0), (3, 2.0)]
  expect found.all(peak => measurements(peak) == [7.0, 7.0, 7.0, 0.0, 7.0])

  spaced = AxisOptions { min_distance: each(0.001, F64.from_bits(1)) }
  expect peaks.find_in_scores_on_axis(scores, [7.0; 5], spaced) == [found[0]]
}

test "an edge between two equal coordinates is exactly there, however it rounds" {
  here = each(7.0, 0.1, F64.from_bits(1), F64.from_bits(3), F64.max_value(), -F64.max_value())
  for drop in 0..100 {
    found = peaks.find_in_scores_on_axis([-F64(drop), 1.0, 0.0], [here; 3])
    expect found.map(measurements) == [[here, here, here, 0.0, here]]
  }
}

test "coordinates may be too large to add" {
  found = peaks.find_in_scores_on_axis([0.0, 1.0, 1.0, 0.0], [1e308, 1.2e308, 1.4e308, 1.6e308])
  expect positions_on_axis(found) == [1]
  expect_about(found[0], [1.3e308, 1.1e308, 1.5e308, 4e307, 1.3e308])
}

test "the valleys of a complete sequence may lie at its ends" {
  route = [(1.0, 0.0), (5.0, 10.0), (9.0, 30.0), (3.0, 40.0)]
  options = AxisOptions { ends: :complete }
  found = peaks.find_valleys_on_axis(route, point => point.0, point => point.1, options)
  expect found.map(peak => (peak.position, peak.prominence)) == [(0, 8.0), (3, 6.0)]
  expect found.map(measurements) == [[0.0, 0.0, 10.0, 10.0, 5.0], [40.0, 35.0, 40.0, 5.0, 37.5]]
}

test "by default, every search on an axis keeps faint and close peaks, and leaves out the ends" {
  scores = [9.0, 0.0, 1e-300, 0.0, 5.0, 0.0, 9.0]
  found = each(
    peaks.find_in_scores_on_axis(scores, [1.0; 7]),
    peaks.find_on_axis(scores, score => score, _ => 1.0),
    peaks.find_valleys_on_axis(scores, score => -score, _ => 1.0),
  )

  expect positions_on_axis(found) == [2, 4]
}

test "peaks on an axis are ranked by prominence" {
  expect positions_on_axis(peaks.ranked_on_axis(three_peaks())) == [5, 7, 1]
}

test "a tie goes to the earlier item, even on a falling axis" {
  scores = [0.0, 5.0, 0.0, 5.0, 0.0]
  coordinates = [4.0, 3.0, 2.0, 1.0, 0.0]
  found = peaks.find_in_scores_on_axis(scores, coordinates)
  expect positions_on_axis(peaks.ranked_on_axis(found.reversed())) == [1, 3]

  spaced = peaks.find_in_scores_on_axis(scores, coordinates, AxisOptions { min_distance: 3.0 })
  expect positions_on_axis(spaced) == [1]
}
