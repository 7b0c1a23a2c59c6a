// Bad input has to be refused in the same way by all three searches.
import peaks { Ends, Options }
import ./helpers { search }

test "a NaN threshold is refused, even if there are no peaks to apply it to" {
  scores: List<F64> = each([], [1.0], [1.0, 1.0, 1.0], [0.0, 1.0, 0.0])
  options = Options { min_prominence: F64.nan(), min_distance: each(0, 3), ends: each(Ends.all) }
  expect search(scores, options) fails :threshold_is_nan
}

test "a bad score is refused wherever it is, even if no peak could meet the threshold" {
  size = each(1..=4)
  at = each(0..size)
  var scores = List.filled(size, 1.0)
  scores[at] = each(F64.nan(), F64.infinity(), -F64.infinity())
  options = Options { min_prominence: each(0.0, F64.infinity()) }
  expect search(scores, options) fails :not_finite(at)
}

test "of two bad scores, the first is named" {
  bad = each(F64.nan(), F64.infinity(), -F64.infinity())
  expect search([0.0, 1.0, bad, 0.0, bad]) fails :not_finite(2)
}

test "a range that overflows is refused, even if there are no peaks" {
  most = F64.max_value()
  scores: List<F64> = each([-most, most], [most, 0.0, -most], [-most, most, -most])
  expect search(scores) fails :range_too_wide
}

test "a NaN threshold is reported before a bad score, and a bad score before the range" {
  scores = [-F64.max_value(), F64.max_value(), F64.nan()]
  expect search(scores, Options { min_prominence: F64.nan() }) fails :threshold_is_nan
  expect search(scores) fails :not_finite(2)
}

test "a NaN minimum width is refused as a NaN threshold is, before a bad score" {
  scores: List<F64> = each([], [0.0, 1.0, 0.0], [0.0, F64.nan(), 0.0])
  expect search(scores, Options { min_width: F64.nan() }) fails :threshold_is_nan
}

test "a bad score is refused even if no peak could be wide enough" {
  options = Options { min_width: F64.infinity() }
  expect search([0.0, F64.nan(), 0.0], options) fails :not_finite(1)
}

test "each problem says what's wrong" {
  expect "{peaks.Problem.not_finite(2)}" == "the score at position 2 isn't a finite number"
  expect "{peaks.Problem.threshold_is_nan}" == "min_prominence or min_width isn't a number"
  expect "{peaks.Problem.range_too_wide}"
    == "the highest and lowest scores are too far apart to subtract"
}
