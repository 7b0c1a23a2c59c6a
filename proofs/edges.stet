// Why the slow walk's edges are numbers, and lie between the top and the ends. The danger is a walk
// that climbs above its peak, where a depth can overflow and the interpolation can give NaN. But
// the way to higher ground dips by the whole prominence, so the walk stops first.
part of rules

pub proof fn reaches_are_in_range(
  scores: [F64],
  first: Int,
  last: Int,
  peak: Int,
  prominence: F64,
  ends: Ends,
) {
  require scores.size <= max_list_size, are_finite(scores)
  require is_top(scores, first, last, ends), first <= peak <= last
  require prominence == slow_prominence(scores, first, ends), is_positive(prominence)
  claim F64(peak - first) <= slow_reach_left(scores, peak, prominence, peak) <= F64(peak)
  claim F64(last - peak)
    <= slow_reach_right(scores, peak, prominence, peak)
    <= F64(scores.size - 1 - peak)

  height = scores[first]
  crosses_top(scores, first, peak, height)
  lowest_left_is_a_score(scores, first - 1, height)
  lowest_right_is_a_score(scores, peak + 1, height)
  left = walk_left(scores, first - 1, height)
  right = walk_right(scores, peak + 1, height)
  prove if left.meets_higher { prominence <= height - left.lowest }
  prove if right.meets_higher { prominence <= height - right.lowest }
  prove dips_before_higher(left, height, prominence)
  prove dips_before_higher(right, height, prominence)
  left_reach_is_in_range(scores, first, peak, prominence, peak)
  right_reach_is_in_range(scores, last, peak, height, prominence, peak)
}

// Whether a walk gets halfway down before any higher ground that it meets.
spec fn dips_before_higher(walk: SlowWalk, height: F64, prominence: F64) -> Bool {
  not walk.meets_higher or (height - walk.lowest) / prominence >= 0.5
}

proof fn left_reach_is_in_range(scores: [F64], first: Int, peak: Int, prominence: F64, at: Int) {
  require 0 <= at <= peak < scores.size <= max_list_size,
    are_finite(scores),
    is_positive(prominence)
  require 0 <= first <= peak, every k in first..=peak { scores[k] == scores[peak] }
  require scores[at] <= scores[peak], (scores[peak] - scores[at]) / prominence < 0.5
  require dips_before_higher(
    walk_left(scores, min(at, first) - 1, scores[first]),
    scores[first],
    prominence,
  )
  claim F64(peak - min(at, first)) <= slow_reach_left(scores, peak, prominence, at) <= F64(peak)

  if at > 0 {
    here = (scores[peak] - scores[at]) / prominence
    next = (scores[peak] - scores[at - 1]) / prominence
    prove scores[at - 1] <= scores[peak]
    if next >= 0.5 {
      prove at <= first
      crossing_is_between_items(peak - at, here, next)
    } else {
      left_reach_is_in_range(scores, first, peak, prominence, at - 1)
    }
  }
}

proof fn right_reach_is_in_range(
  scores: [F64],
  last: Int,
  peak: Int,
  height: F64,
  prominence: F64,
  at: Int,
) {
  require 0 <= peak <= at < scores.size <= max_list_size,
    are_finite(scores),
    is_positive(prominence)
  require peak <= last < scores.size, every k in peak..=last { scores[k] == scores[peak] }
  require scores[at] <= scores[peak], (scores[peak] - scores[at]) / prominence < 0.5
  require height == scores[peak]
  require dips_before_higher(walk_right(scores, at + 1, height), height, prominence)
  decreases scores.size - at
  claim F64(max(at, last) - peak)
    <= slow_reach_right(scores, peak, prominence, at)
    <= F64(scores.size - 1 - peak)

  if at < scores.size - 1 {
    here = (scores[peak] - scores[at]) / prominence
    next = (scores[peak] - scores[at + 1]) / prominence
    prove scores[at + 1] <= scores[peak]
    if next >= 0.5 {
      prove last <= at
      crossing_is_between_items(at - peak, here, next)
    } else {
      right_reach_is_in_range(scores, last, peak, height, prominence, at + 1)
    }
  }
}

// This holds even if the outer depth has overflowed to infinity.
proof fn crossing_is_between_items(whole: Int, here: F64, next: F64) {
  require 0 <= whole < max_list_size, 0.0 <= here < 0.5 <= next
  claim F64(whole) <= F64(whole) + (0.5 - here) / (next - here) <= F64(whole + 1)

  prove 0.0 < 0.5 - here <= next - here
  prove 0.0 <= (0.5 - here) / (next - here) <= 1.0
  prove F64(whole) + 1.0 == F64(whole + 1)
}
