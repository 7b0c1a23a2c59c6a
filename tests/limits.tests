// Answers that follow from the rules, but could surprise a user. README.md warns of each.
import peaks { AxisOptions, Options }
import ./helpers { positions, prominences, search, search_on_axis }

test "a spike that's measured below its own foot survives a minimum width, in place of its line" {
  scores = [0.0, 2.0, 4.0, 6.0, 5.0, 9.0, 2.0, 0.0]
  [line, spike] = search(scores) else panic("there are two peaks")
  expect (line.position, line.width) == (3, 0.75)
  expect (spike.position, spike.prominence, spike.left_edge) == (5, 9.0, 2.25)
  expect spike.width.is_near(3.393, 0.0005)
  expect search(scores, Options { min_width: 2.0 }) == [spike]
}

test "a minimum width loses a line that's split by one low reading" {
  var scores = [0.0, 2.0, 4.0, 6.0, 8.0, 6.0, 4.0, 2.0, 0.0]
  options = Options { min_width: 3.0 }
  expect search(scores, options).map(peak => (peak.position, peak.width)) == [(4, 4.0)]

  scores[4] = 0.0
  expect search(scores, options).is_empty()
  expect search(scores).map(peak => (peak.position, peak.prominence, peak.width))
    == [(3, 6.0, 2.0), (5, 6.0, 2.0)]
}

test "the stronger of two overlapping lines covers both, and has its centre in the dip" {
  found = search_on_axis([0.0, 10.0, 6.0, 9.0, 0.0], [0.0, 1.0, 2.0, 3.0, 4.0])
  expect found.map(peak => (peak.position, peak.prominence)) == [(1, 10.0), (3, 3.0)]

  stronger = found[0]
  expect (stronger.location, stronger.left_edge) == (1.0, 0.5)
  expect stronger.right_edge.is_near(3.444, 0.0005) and stronger.centre.is_near(1.972, 0.0005)
}

test "a strong line that ends just past its top is crowded out, unless the sequence is complete" {
  scores = [0.0, 5.0, 0.0, 100.0, 99.0]
  expect positions(search(scores)) == [1, 3]
  expect prominences(search(scores)) == [5.0, 1.0]
  expect positions(search(scores, Options { min_distance: 3 })) == [1]

  expect prominences(search(scores, Options { ends: :complete })) == [5.0, 100.0]
  expect positions(search(scores, Options { min_distance: 3, ends: :complete })) == [3]
}

test "filling a gap with a low number makes false summits, but leaving the item out doesn't" {
  var scores = [100.0, 110.0, 100.0, 100.0, 100.0, 105.0, 100.0]
  options = Options { min_prominence: 50.0, ends: :complete }
  expect search(scores, options).is_empty()

  scores[3] = 0.0
  found = search(scores, options)
  expect positions(found) == [1, 5] and prominences(found) == [110.0, 105.0]

  coordinates = [0.0, 1.0, 2.0, 4.0, 5.0, 6.0]
  axis_options = AxisOptions { min_prominence: 50.0, ends: :complete }
  expect search_on_axis(scores[..3] + scores[4..], coordinates, axis_options).is_empty()
}

test "rounding decides a threshold that a peak is exactly on" {
  expect positions(search([1.0, 3.0, 1.0], Options { min_prominence: 2.0 })) == [1]
  expect search([0.1, 0.3, 0.1], Options { min_prominence: 0.2 }).is_empty()
  expect prominences(search([0.1, 0.3, 0.1])) == [0.19999999999999998]
}

test "rounding can break a tie in prominence" {
  options = Options { min_distance: 3 }
  expect positions(search([1.0, 3.0, 0.0, 2.0, 0.0], options)) == [1]
  expect positions(search([0.1, 0.3, 0.0, 0.2, 0.0], options)) == [3]
}
