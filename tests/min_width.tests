// Which peaks a minimum width leaves out, and that it changes nothing about the rest.
import peaks { AxisOptions, Options }
import ./helpers { positions, positions_on_axis, search, search_on_axis }

const spike_and_line = [0.0, 9.0, 0.0, 2.0, 4.0, 2.0, 0.0]

test "a narrower peak is left out, and an equal width is enough" {
  all = peaks.find_in_scores(spike_and_line)
  expect all.map(peak => (peak.position, peak.prominence, peak.width))
    == [(1, 9.0, 1.0), (4, 4.0, 2.0)]

  expect positions(search(spike_and_line, Options { min_width: each(-F64.infinity(), 1.0) }))
    == [1, 4]
  expect positions(search(spike_and_line, Options { min_width: each(1.5, 2.0) })) == [4]
  expect search(spike_and_line, Options { min_width: each(2.001, F64.infinity()) }).is_empty()
}

test "a peak has to be both wide enough and prominent enough" {
  expect positions(search(spike_and_line, Options { min_width: 2.0, min_prominence: 4.0 })) == [4]
  expect search(spike_and_line, Options { min_width: 2.0, min_prominence: 5.0 }).is_empty()
}

test "the minimum makes no allowance for rounding" {
  scores = [0.0, 0.1, 0.7, 0.3, 0.0]
  width = peaks.find_in_scores(scores)[0].width
  expect positions(search(scores, Options { min_width: width })) == [2]
  expect search(scores, Options { min_width: F64.from_bits(width.bits() + 1) }).is_empty()
}

test "a valley at an end is only as wide as the part that's there" {
  scores = [1.0, 5.0, 9.0, 3.0]
  all = peaks.find_valleys(scores, score => score, Options { ends: :complete })
  expect all.map(valley => (valley.position, valley.width)) == [(0, 1.0), (3, 0.5)]
  expect peaks.find_valleys(scores, score => score, Options { ends: :complete, min_width: 1.0 })
    == [all[0]]
}

test "a spike that's left out still shapes its neighbor" {
  scores = [0.0, 18.0, 2.0, 6.0, 6.0, 6.0, 2.0, 0.0]
  found = peaks.find_in_scores(scores, Options { min_width: 2.0 })
  expect found.map(peak => (peak.position, peak.prominence)) == [(4, 4.0)]
  expect (found[0].left_edge, found[0].right_edge, found[0].width) == (2.5, 5.5, 3.0)
}

test "a spike on a line takes its prominence, so both are lost" {
  var scores = [0.0, 2.0, 4.0, 6.0, 5.0, 4.0, 2.0, 0.0]
  expect positions(search(scores, Options { min_width: 2.0 })) == [3]
  scores[5] = 30.0
  expect search(scores, Options { min_width: 2.0 }).is_empty()
}

test "peaks that are wide enough still crowd each other" {
  scores = [0.0, 4.0, 8.0, 4.0, 0.0, 3.0, 6.0, 3.0, 0.0, 0.0, 0.0, 0.0, 9.0, 0.0]
  expect positions(search(scores, Options { min_width: 2.0 })) == [2, 6]
  expect positions(search(scores, Options { min_width: 2.0, min_distance: 5 })) == [2]
}

test "a spike that's left out crowds out no other peak" {
  expect positions(search(spike_and_line, Options { min_distance: 4 })) == [1]
  expect positions(search(spike_and_line, Options { min_distance: 4, min_width: 2.0 })) == [4]
}

test "on an axis, the minimum is in the coordinates' units" {
  coordinates = each([0.0, 4.0, 8.0, 8.5, 9.0, 9.5, 10.0], [10.0, 6.0, 2.0, 1.5, 1.0, 0.5, 0.0])
  all = peaks.find_in_scores_on_axis(spike_and_line, coordinates)
  expect all.map(peak => peak.width) == [4.0, 1.0]

  wide = search_on_axis(spike_and_line, coordinates, AxisOptions { min_width: 2.0 })
  expect positions_on_axis(wide) == [1]
}

test "valleys at the ends of an axis have to be wide enough too" {
  route = [(1.0, 0.0), (5.0, 10.0), (9.0, 30.0), (3.0, 40.0)]
  (min_width, kept) = each((5.0, [0, 3].list()), (6.0, [0].list()))
  options = AxisOptions { ends: :complete, min_width }
  found = peaks.find_valleys_on_axis(route, point => point.0, point => point.1, options)
  expect positions_on_axis(found) == kept
}

test "a peak of width 0 is only left out if the minimum is above 0" {
  scores = [0.0, 5.0, 3.0, 5.0, 0.0]
  unset = AxisOptions { min_width: each(0.0, -0.0, -1.0) }
  expect positions_on_axis(search_on_axis(scores, [7.0; 5], unset)) == [1, 3]

  positive = AxisOptions { min_width: each(F64.from_bits(1), 0.001, F64.infinity()) }
  expect search_on_axis(scores, [7.0; 5], positive).is_empty()
}

test "a spike that's left out crowds out no other peak on an axis" {
  coordinates = [0.0, 10.0, 20.0, 30.0, 40.0, 50.0, 60.0]
  (min_width, kept) = each((0.0, 1), (20.0, 4))
  options = AxisOptions { min_distance: each(40.0, F64.infinity()), min_width }
  expect positions_on_axis(search_on_axis(spike_and_line, coordinates, options)) == [kept]
}
