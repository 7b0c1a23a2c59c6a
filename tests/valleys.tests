import peaks { Ends, Options, Peak }
import ./helpers { Level }

test "a valley's prominence is its depth below the lower rim" {
  expect peaks.find_valleys([9, 1, 1, 5, 4], n => F64(n)) == [
    Peak {
      position: 1,
      first: 1,
      last: 2,
      prominence: 4.0,
      width: 1.75,
      left_edge: 0.75,
      right_edge: 2.5,
    },
  ]
}

test "valleys are the peaks of the negated scores" (
  levels: List<Level>,
  threshold: Level,
  min_distance: Level,
  ends: Ends,
) {
  options = Options { min_prominence: F64(threshold), min_distance, ends }
  negated = levels.map(level => F64(-level))
  expect peaks.find_valleys(levels, level => F64(level), options)
    == peaks.find_in_scores(negated, options)
}
