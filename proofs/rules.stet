// Facts about the slow walk that other proofs use.
part of rules

pub proof fn tops_are_prominent(scores: [F64], first: Int, last: Int, ends: Ends) {
  require are_finite(scores), differences_fit(scores)
  require is_top(scores, first, last, ends)
  claim is_positive(slow_prominence(scores, first, ends))

  height = scores[first]
  crosses_top(scores, first, last, height)
  lowest_left_is_a_score(scores, first - 1, height)
  lowest_right_is_a_score(scores, last + 1, height)
  left = walk_left(scores, first - 1, height).lowest
  right = walk_right(scores, last + 1, height).lowest
  prove first == 0 or left < height
  prove last == scores.size - 1 or right < height
  prove (height - left).is_finite() and (height - right).is_finite()
  prove if left < height { height - left > 0.0 }
  prove if right < height { height - right > 0.0 }
}

pub proof fn twin_limits_prominence(scores: [F64], twin: Int, first: Int, ends: Ends) {
  require are_finite(scores), 0 <= twin < first < scores.size
  require scores[twin] == scores[first], scores[first - 1] < scores[first]
  claim any dip in twin + 1..first {
    slow_prominence(scores, first, ends) <= scores[first] - scores[dip]
  }

  height = scores[first]
  stops_by_twin(scores, twin, first - 1, height)
  lowest_right_is_a_score(scores, first + 1, height)
  left = walk_left(scores, first - 1, height)
  prove left.lowest < height
  prove slow_prominence(scores, first, ends) <= height - left.lowest
}

// A walk to the left gets no further than a score that's level with its height.
proof fn stops_by_twin(scores: [F64], twin: Int, at: Int, height: F64) {
  require 0 <= twin <= at < scores.size, scores[twin] == height
  claim walk_left(scores, at, height).meets_higher
  claim walk_left(scores, at, height).lowest == height
    or any dip in twin + 1..=at { identical(scores[dip], walk_left(scores, at, height).lowest) }

  if twin < at { stops_by_twin(scores, twin, at - 1, height) }
}

// A walk to the right sees the same from anywhere on a flat top.
proof fn crosses_top(scores: [F64], from: Int, to: Int, height: F64) {
  require height.is_finite(), 0 <= from <= to < scores.size
  require every k in from..=to { scores[k] == height }
  decreases to - from
  claim identical(walk_right(scores, from + 1, height), walk_right(scores, to + 1, height))

  lowest_right_is_a_score(scores, from + 2, height)
  if from < to { crosses_top(scores, from + 1, to, height) }
}

proof fn lowest_left_is_a_score(scores: [F64], at: Int, height: F64) {
  require height.is_finite()
  decreases at + 1
  claim is_height_or_lower_score(walk_left(scores, at, height).lowest, scores, height)

  if 0 <= at < scores.size { lowest_left_is_a_score(scores, at - 1, height) }
}

proof fn lowest_right_is_a_score(scores: [F64], at: Int, height: F64) {
  require height.is_finite()
  decreases scores.size - at
  claim is_height_or_lower_score(walk_right(scores, at, height).lowest, scores, height)

  if 0 <= at < scores.size { lowest_right_is_a_score(scores, at + 1, height) }
}

spec fn is_height_or_lower_score(lowest: F64, scores: [F64], height: F64) -> Bool {
  identical(lowest, height)
    or (lowest < height and any score in scores { identical(score, lowest) })
}
