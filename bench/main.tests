import peaks { Ends }

// A quadratic method would take some ten billion steps on these, and run out of time.
test "a long saw is measured quickly" {
  scores = scores_of(each(:rising_saw, :falling_saw, :equal_saw, :rough_hill), 300_000)
  expect peaks.find_in_scores(scores).size == 149_999
  expect peaks.find_in_scores(scores, Options { min_distance: 300_000 }).size == 1
}

test "a saw far below zero is measured quickly, with either ends" {
  scores = List.filled_by(300_000, at => F64(at - 2_000_000_000 + 3 * (at % 2)))
  (ends, count) = each((Ends.cut_off, 149_999), (Ends.complete, 150_000))
  expect peaks.find_in_scores(scores, Options { ends }).size == count
}

test "a long saw is measured quickly when it's complete" {
  (shape, count) =
    each((Shape.rising_saw, 150_000), (Shape.falling_saw, 150_000), (Shape.equal_saw, 149_999))

  expect peaks.find_in_scores(scores_of(shape, 300_000), Options { ends: :complete }).size == count
}

test "only the first tooth of an equal saw is as prominent and as wide as the whole saw" {
  found = peaks.find_in_scores(scores_of(:equal_saw, 300_000))
  expect found[0].prominence == 103.0 and found[0].width > 299_997.0
  expect found[1..].all(peak => peak.prominence == 3.0 and peak.width <= 1.0)
}

test "spacing is quick when it keeps many peaks" {
  scores = scores_of(each(:equal_saw, :growing_saw), 300_000)
  (min_distance, kept) = each((2, 149_999), (3, 75_000), (1000, 300))
  expect peaks.find_in_scores(scores, Options { min_distance }).size == kept
}

test "ranking is quick when it has to reverse the peaks" {
  found = peaks.find_in_scores(scores_of(:growing_saw, 300_000))
  expect found.size == 149_999 and peaks.ranked(found) == found.reversed()
}

test "an edge is found quickly beyond many dips of different depths" {
  found = peaks.find_in_scores(scores_of(:arched_comb, 300_000))
  expect found.size == 149_999 and found[0].width > 299_997.0

  // Each later tooth is measured from the gap before it.
  expect found[1..].all(peak => peak.prominence == F64(1 + (peak.position - 150_001).abs()))
}

// A peak within another's width is under half as prominent, so few peaks can share an item. It
// takes a much longer sequence for a walk to each edge to run out of time.
test "edges are found quickly when many peaks are wide" {
  found = peaks.find_in_scores(scores_of(:fading_comb, 10_000_000))
  expect found.size == 1200 and found.all(peak => peak.width > 9_997_000.0)
}

test "a long flat top is found quickly" {
  found = peaks.find_in_scores(scores_of(:mesa, 300_000))
  expect found.map(peak => (peak.first, peak.last, peak.width)) == [(1, 299_998, 299_998.0)]
}

test "the calls that score items are quick too" {
  scores = scores_of(:rough_hill, 300_000)
  expect peaks.find(scores, score => score).size == 149_999
  expect peaks.find_valleys(scores, score => -score).size == 149_999
}

test "a long saw is measured quickly on an axis" {
  scores = scores_of(each(:rising_saw, :equal_saw, :rough_hill, :arched_comb), 300_000)
  coordinates = each(uneven_coordinates(300_000), List.filled(300_000, 7.0))
  (min_distance, kept) = each((0.0, 149_999), (F64.infinity(), 1))
  expect peaks.find_in_scores_on_axis(scores, coordinates, AxisOptions { min_distance }).size
    == kept
}

test "spacing on an axis is quick when it keeps many peaks, in either direction" {
  scores = scores_of(each(:equal_saw, :growing_saw), 300_000)
  direction = each(1.0, -1.0)

  // The items come in groups that share a coordinate, and each group keeps one peak.
  group = each(4, 100_000)
  coordinates = List.filled_by(300_000, at => direction * F64(at / group))
  found = peaks.find_in_scores_on_axis(scores, coordinates, AxisOptions { min_distance: 0.5 })
  expect found.size == 300_000 / group
}

test "edges are placed quickly on an axis when many peaks are wide" {
  scores = scores_of(:fading_comb, 10_000_000)
  found = peaks.find_in_scores_on_axis(scores, uneven_coordinates(scores.size))
  expect found.size == 1200 and found.all(peak => peak.width > 9_997_000.0)
}

test "the calls that score and rank items on an axis are quick too" {
  scores = scores_of(:growing_saw, 300_000)
  items = List.filled_by(scores.size, at => at)
  found = peaks.find_on_axis(items, at => scores[at], at => F64(at))
  expect found.size == 149_999 and peaks.ranked_on_axis(found) == found.reversed()
  expect peaks.find_valleys_on_axis(items, at => -scores[at], at => F64(at)) == found
}

test "a minimum width is quick, whether it keeps every peak or one" {
  scores = scores_of(each(:equal_saw, :arched_comb), 300_000)
  coordinates = List.filled_by(scores.size, at => F64(at))
  (min_width, kept) = each((0.25, 149_999), (1000.0, 1))
  expect peaks.find_in_scores(scores, Options { min_width }).size == kept
  expect peaks.find_in_scores_on_axis(scores, coordinates, AxisOptions { min_width }).size == kept
}
