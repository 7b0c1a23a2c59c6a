// Facts about the slow walk that other proofs use.
part of rules

pub proof fn tops_are_prominent(scores: [F64], first: Int, last: Int, at: Int, ends: Ends) {
  require are_finite(scores), differences_fit(scores)
  require is_top(scores, first, last, ends), first <= at <= last
  claim is_positive(slow_prominence(scores, at, ends))

  height = scores[at]
  leaves_top_left(scores, first, at, height)
  leaves_top_right(scores, last, at, height)
  lowest_left_is_a_score(scores, at, height)
  lowest_right_is_a_score(scores, at, height)
  left = walk_left(scores, at, height).lowest
  right = walk_right(scores, at, height).lowest
  prove (height - left).is_finite() and (height - right).is_finite()
  prove if left < height { height - left > 0.0 }
  prove if right < height { height - right > 0.0 }
}

// A walk from a top goes down, unless the top is at that end.
proof fn leaves_top_left(scores: [F64], first: Int, at: Int, height: F64) {
  require are_finite(scores),
    0 <= first <= at < scores.size,
    every k in first..=at { scores[k] == height }
  require first == 0 or scores[first - 1] < height
  claim if first == 0 {
    not walk_left(scores, at, height).meets_higher
  } else {
    walk_left(scores, at, height).lowest < height
  }

  lowest_left_is_a_score(scores, first - 2, height)
  if first < at { leaves_top_left(scores, first, at - 1, height) }
}

proof fn leaves_top_right(scores: [F64], last: Int, at: Int, height: F64) {
  require are_finite(scores),
    0 <= at <= last < scores.size,
    every k in at..=last { scores[k] == height }
  require last == scores.size - 1 or scores[last + 1] < height
  decreases last - at
  claim if last == scores.size - 1 {
    not walk_right(scores, at, height).meets_higher
  } else {
    walk_right(scores, at, height).lowest < height
  }

  lowest_right_is_a_score(scores, last + 2, height)
  if at < last { leaves_top_right(scores, last, at + 1, height) }
}

proof fn lowest_left_is_a_score(scores: [F64], at: Int, height: F64) {
  require height.is_finite()
  decreases at + 1
  claim is_height_or_lower_score(walk_left(scores, at, height).lowest, scores, height)

  if 0 <= at < scores.size { lowest_left_is_a_score(scores, at - 1, height) }
}

proof fn lowest_right_is_a_score(scores: [F64], at: Int, height: F64) {
  require height.is_finite()
  decreases scores.size - at
  claim is_height_or_lower_score(walk_right(scores, at, height).lowest, scores, height)

  if 0 <= at < scores.size { lowest_right_is_a_score(scores, at + 1, height) }
}

spec fn is_height_or_lower_score(lowest: F64, scores: [F64], height: F64) -> Bool {
  identical(lowest, height)
    or (lowest < height and any score in scores { identical(score, lowest) })
}
