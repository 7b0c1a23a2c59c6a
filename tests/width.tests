import peaks { Ends, Options }

// Returns the left edge, right edge and width of each peak.
fn spans(scores: [F64], ends: Ends = :cut_off) -> List<(F64, F64, F64)> {
  found = peaks.find_in_scores(scores, Options { ends })
  found.map(peak => (peak.left_edge, peak.right_edge, peak.width))
}

test "edges fall between the items" {
  expect spans([0.0, 4.0, 0.0]) == [(0.5, 1.5, 1.0)]
  expect spans([0.0, 0.0, 8.0, 6.0, 2.0, 0.0]) == [(1.5, 3.5, 2.0)]
}

test "a flat top adds to the width" { expect spans([0.0, 4.0, 4.0, 4.0, 0.0]) == [(0.5, 3.5, 3.0)] }

test "a ledge that's exactly halfway down doesn't" {
  expect spans([0.0, 2.0, 2.0, 4.0, 2.0, 2.0, 0.0]) == [(2.0, 4.0, 2.0)]
}

test "a bump on a hill is part of the hill's width, and has a narrow one of its own" {
  expect spans([0.0, 16.0, 12.0, 14.0, 12.0, 4.0, 0.0]) == [(0.5, 4.5, 4.0), (2.5, 3.5, 1.0)]
}

test "a peak that hasn't fallen halfway by an end stops there" {
  expect spans([0.0, 8.0, 7.0, 6.0], :complete) == [(0.5, 3.0, 2.5)]
  expect spans([8.0, 0.0], :complete) == [(0.0, 0.5, 0.5)]
}

test "a spike is one item wide at any scale" {
  (low, high) = each((0.0, F64.from_bits(1)), (0.0, F64.max_value()), (1e16, 1e16 + 2.0))
  expect spans([low, high, low]) == [(0.5, 1.5, 1.0)]
}

test "a faint peak between a cliff and a wall has finite edges" {
  // As shares of its prominence, the cliff's depth and the wall's height both overflow.
  faint = F64.from_bits(1)
  expect spans([-1e300, faint, 0.0, 1e300]) == [(1.0, 1.5, 0.5)]
  expect spans([1e300, 0.0, faint, -1e300]) == [(1.5, 2.0, 0.5)]
}

test "a bell curve has the full width at half maximum that the textbooks give" {
  sigma = 20.0
  bell = List.filled_by(401, at => (-0.5 * (F64(at - 200) / sigma).powi(2)).exp())
  [peak] = peaks.find_in_scores(bell) else panic("a bell has one peak")
  expect (peak.width - 2.35482 * sigma).abs() < 0.01
}
