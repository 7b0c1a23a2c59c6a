// A quadratic method would take some ten billion steps on these, and run out of time.
test "a long saw is measured quickly" {
  scores = scores_of(each(:rising_saw, :falling_saw, :equal_saw, :rough_hill), 300_000)
  expect peaks.find_in_scores(scores).size == 149_999
  expect peaks.find_in_scores(scores, Options { min_distance: 300_000 }).size == 1
}

test "each tooth of an equal saw is as prominent and as wide as the whole saw" {
  found = peaks.find_in_scores(scores_of(:equal_saw, 300_000))
  expect found.all(peak => peak.prominence == 103.0 and peak.width > 299_997.0)
}
