// Says what a peak and its measurements are, in the slow and obvious way. The claims are written in
// these terms. None of this is compiled, and it calls none of the code that it judges.

part proofs/rules, proofs/edges

import ./tops { Ends }

// The most items that any list in Stet can hold, so it's no limit of this package's. A list in a
// proof can be longer, so specs and lemmas require it, to know that a position is exact as an F64.
pub const max_list_size = 1 << 48

pub spec fn are_finite(scores: [F64]) -> Bool {
  every score in scores { score.is_finite() }
}

pub spec fn differences_fit(scores: [F64]) -> Bool {
  every a in scores {
    every b in scores {
      if b <= a { (a - b).is_finite() }
    }
  }
}

// Whether first..=last is a run of equal scores with lower ground on both sides. In a complete
// sequence, one of those sides may be an end.
pub spec fn is_top(scores: [F64], first: Int, last: Int, ends: Ends) -> Bool {
  0 <= first <= last < scores.size
    and (every at in first..=last { scores[at] == scores[first] })
    and (if first == 0 { ends == :complete } else { scores[first - 1] < scores[first] })
    and (if last == scores.size - 1 { ends == :complete } else { scores[last + 1] < scores[last] })
    and last - first + 1 < scores.size
}

pub spec data SlowWalk { lowest: F64, meets_higher: Bool }

// Walks from `at`, one item at a time, until it meets higher ground or the sequence ends. The
// earlier of two equal scores counts as the higher, so one that's level with the height stops this
// walk.
pub spec fn walk_left(scores: [F64], at: Int, height: F64) -> SlowWalk {
  decreases at + 1

  score = scores.get(at) else return SlowWalk { lowest: height, meets_higher: false }
  if score >= height { return SlowWalk { lowest: height, meets_higher: true } }
  passing(score, walk_left(scores, at - 1, height))
}

// A walk to the right passes over a score that's level with the height.
pub spec fn walk_right(scores: [F64], at: Int, height: F64) -> SlowWalk {
  decreases scores.size - at

  score = scores.get(at) else return SlowWalk { lowest: height, meets_higher: false }
  if score > height { return SlowWalk { lowest: height, meets_higher: true } }
  passing(score, walk_right(scores, at + 1, height))
}

// A walk that passes over a score, and then goes on as `rest` does.
pub spec fn passing(score: F64, rest: SlowWalk) -> SlowWalk {
  SlowWalk { ..rest, lowest: if score < rest.lowest { score } else { rest.lowest } }
}

// How far the top that begins at `first` is above the highest saddle that leads to higher ground.
// If there's none, it's how far it is above the lowest score. The walk to the left begins outside
// the top, so that a flat one isn't its own higher ground.
pub spec fn slow_prominence(scores: [F64], first: Int, ends: Ends) -> F64 {
  require 0 <= first < scores.size

  height = scores[first]
  left = walk_left(scores, first - 1, height)
  right = walk_right(scores, first + 1, height)
  if ends == :cut_off or (left.meets_higher and right.meets_higher) {
    return height - max(left.lowest, right.lowest)
  }

  if left.meets_higher { return height - left.lowest }
  if right.meets_higher { return height - right.lowest }
  height - min(left.lowest, right.lowest)
}

// Whether these are positions in a sequence of that size, from left to right.
pub spec fn are_ascending(positions: [Size], size: Int) -> Bool {
  every j in 0..positions.size {
    positions[j] < size and every i in 0..j { positions[i] < positions[j] }
  }
}

// How far it is from a peak to the place on its left where it has fallen by half its prominence, or
// else to the end. The walk has got as far as `at`.
pub spec fn slow_reach_left(scores: [F64], peak: Int, prominence: F64, at: Int) -> F64 {
  require 0 <= at <= peak < scores.size <= max_list_size

  if at == 0 { return F64(peak) }
  here = (scores[peak] - scores[at]) / prominence
  next = (scores[peak] - scores[at - 1]) / prominence
  if next >= 0.5 { return F64(peak - at) + (0.5 - here) / (next - here) }
  slow_reach_left(scores, peak, prominence, at - 1)
}

pub spec fn slow_reach_right(scores: [F64], peak: Int, prominence: F64, at: Int) -> F64 {
  require 0 <= peak <= at < scores.size <= max_list_size
  decreases scores.size - at

  if at == scores.size - 1 { return F64(at - peak) }
  here = (scores[peak] - scores[at]) / prominence
  next = (scores[peak] - scores[at + 1]) / prominence
  if next >= 0.5 { return F64(at - peak) + (0.5 - here) / (next - here) }
  slow_reach_right(scores, peak, prominence, at + 1)
}

pub spec fn is_positive(prominence: F64) -> Bool { prominence.is_finite() and prominence > 0.0 }

// What decides which of two peaks is the better.
pub spec data Standing { prominence: F64, position: Int }

// The more prominent peak is the better, and a tie goes to the earlier one.
pub spec fn outranks(a: Standing, b: Standing) -> Bool {
  a.prominence > b.prominence or (a.prominence == b.prominence and a.position < b.position)
}

// A caller can ask to rank a made-up peak whose prominence is NaN, which goes last.
pub spec fn is_ranked_before(a: Standing, b: Standing) -> Bool {
  outranks(a, b) or (b.prominence.is_nan() and not a.prominence.is_nan())
}

// The distance between two locations, or two edges, is the larger minus the smaller.
pub spec fn gap(a: F64, b: F64) -> F64 { max(a, b) - min(a, b) }

// The two limits are included, and may come in either order.
pub spec fn is_between(inner: F64, a: F64, b: F64) -> Bool { a <= inner <= b or b <= inner <= a }

pub spec fn never_fall(coordinates: [F64]) -> Bool {
  every j in 0..coordinates.size {
    every i in 0..=j { coordinates[i] <= coordinates[j] }
  }
}

pub spec fn never_rise(coordinates: [F64]) -> Bool {
  every j in 0..coordinates.size {
    every i in 0..=j { coordinates[i] >= coordinates[j] }
  }
}

pub spec fn are_in_order(coordinates: [F64]) -> Bool {
  are_finite(coordinates) and (never_fall(coordinates) or never_rise(coordinates))
}

pub spec fn span_fits(coordinates: [F64]) -> Bool {
  coordinates.size == 0 or gap(coordinates[0], coordinates[coordinates.size - 1]).is_finite()
}

// The weighted mean of two coordinates, which isn't allowed to round to beyond them.
pub spec fn blend(a: F64, b: F64, share: F64) -> F64 {
  ((1.0 - share) * a + share * b).clamp(min(a, b), max(a, b))
}

// The coordinate of a place that's counted in items, or NaN if it's outside the sequence.
pub spec fn coordinate_of(coordinates: [F64], place: F64) -> F64 {
  item = place.to_int() else return F64.nan()
  here = coordinates.get(item) else return F64.nan()
  if place == F64(item) { return here }
  next = coordinates.get(item + 1) else return F64.nan()
  blend(here, next, place - F64(item))
}
