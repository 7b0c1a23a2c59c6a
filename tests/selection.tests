import peaks { Ends, Options, Peak }
import ./helpers { Level, positions, search }

test "peaks may be exactly the minimum distance apart" {
  scores = [0.0, 2.0, 0.0, 0.0, 3.0, 0.0]
  expect positions(search(scores, Options { min_distance: each(Int.min_value(), 0, 1, 3) }))
    == [1, 4]
  expect positions(search(scores, Options { min_distance: each(4, Int.max_value()) })) == [4]
}

test "the more prominent peak wins, even against a higher one" {
  // The 8 is only a shoulder of the 9, but the 5 stands alone.
  scores = [0.0, 9.0, 7.0, 7.0, 7.0, 8.0, 0.0, 5.0, 0.0]
  expect positions(search(scores, Options { min_distance: 3 })) == [1, 7]
}

test "a tie goes to the earlier peak" {
  scores = [0.0, 5.0, 0.0, 5.0, 0.0, 5.0, 0.0, 5.0, 0.0]
  expect positions(search(scores, Options { min_distance: 3 })) == [1, 5]
}

test "a peak that was crowded out can't crowd out another" {
  scores = [0.0, 9.0, 0.0, 8.0, 0.0, 7.0, 0.0]
  expect positions(search(scores, Options { min_distance: 3 })) == [1, 5]
}

test "ranking goes by prominence, and then by position" {
  found = peaks.find_in_scores([0.0, 9.0, 7.0, 8.0, 0.0, 5.0, 0.0, 5.0, 0.0])
  ranking = peaks.ranked(each(found, found.reversed()))
  expect positions(ranking) == [1, 5, 7, 3]
}

test "a made-up peak whose prominence is NaN is ranked last, and the rest keep their order" {
  var found = peaks.find_in_scores([0.0, 5.0, 0.0, 9.0, 0.0, 7.0, 0.0])
  found.insert(each(0..=3), Peak { ..found[0], position: 0, prominence: F64.nan() })
  expect positions(peaks.ranked(found)) == [3, 5, 1, 0]
}

test "raising the threshold only removes peaks" (
  levels: List<Level>,
  min_distance: Level,
  ends: Ends,
) {
  scores = levels.map(level => F64(level))
  all = peaks.find_in_scores(scores, Options { min_distance, ends })
  for threshold in 0..=8 {
    min_prominence = F64(threshold)
    survivors = peaks.find_in_scores(scores, Options { min_prominence, min_distance, ends })
    expect survivors == all.filter(peak => peak.prominence >= min_prominence)
  }
}
