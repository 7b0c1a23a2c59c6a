// Why raising the threshold only removes peaks, even with spacing, and why spacing is linear.
part of selection

pub proof fn higher_threshold_filters(
  all: [Candidate],
  many: [Candidate],
  few: [Candidate],
  low: F64,
  high: F64,
  min_distance: F64,
) {
  require is_left_to_right(all), low <= high
  require is_selection(many, all, low, min_distance), is_selection(few, all, high, min_distance)
  claim identical(few, many.filter(each => each.prominence >= high))

  survivors = many.filter(each => each.prominence >= high)

  // The two lists have the same members, and both go from left to right, so they're equal.
  prove every each in few { has(survivors, each) } by {
    same_fate(each, all, many, few, low, high, min_distance)
  }

  prove every each in survivors { has(few, each) } by {
    same_fate(each, all, many, few, low, high, min_distance)
  }

  same_members_sorted(few, survivors, (a, b) => a.top.middle() < b.top.middle())
}

// A candidate that meets both thresholds is kept under both or neither. Its fate only depends on
// those that outrank it, and they meet both thresholds too.
proof fn same_fate(
  candidate: Candidate,
  all: [Candidate],
  many: [Candidate],
  few: [Candidate],
  low: F64,
  high: F64,
  min_distance: F64,
) {
  require has(all, candidate), low <= high <= candidate.prominence
  require is_selection(many, all, low, min_distance), is_selection(few, all, high, min_distance)
  decreases rank(candidate, all)
  claim has(many, candidate) == has(few, candidate)

  nearness_is_mutual(many, min_distance)
  nearness_is_mutual(few, min_distance)
  if (many + few).first_where(each => crowds(each, candidate, min_distance)) is some(winner) {
    rank_is_better(winner, candidate, all)
    same_fate(winner, all, many, few, low, high, min_distance)
  }
}

spec fn rank(candidate: Candidate, all: [Candidate]) -> Int {
  all.count(each => outranks(each.standing(), candidate.standing()))
}

proof fn rank_is_better(winner: Candidate, loser: Candidate, all: [Candidate]) {
  require outranks(winner.standing(), loser.standing())
  claim rank(winner, all) + Int(has(all, winner)) <= rank(loser, all)

  if all.size > 0 { rank_is_better(winner, loser, all[..all.size - 1]) }
}

proof fn survivors_stay_lined_up(kept: [Candidate], all: [Candidate]) {
  require is_left_to_right(all), is_left_to_right(kept), every each in kept { has(all, each) }
  claim if are_lined_up(all) { are_lined_up(kept) }
}

spec fn is_clear_of(candidate: Candidate, winners: [Candidate], min_distance: F64) -> Bool {
  every winner in winners { not is_near(candidate, winner, min_distance) }
}

// Each candidate has two sides, and a side is covered once a winner is near on that side.
spec fn covered_sides(candidates: [Candidate], winners: [Candidate], min_distance: F64) -> Int {
  claim 0 <= result <= 2 * candidates.size

  last = candidates.last() else return 0
  below = any winner in winners { covers_below(winner, last, min_distance) }

  above = any winner in winners { covers_above(winner, last, min_distance) }

  covered_sides(candidates[..candidates.size - 1], winners, min_distance) + Int(below) + Int(above)
}

// Two winners that covered the same side would be near each other.
proof fn winner_covers_new_sides(
  candidates: [Candidate],
  winners: [Candidate],
  winner: Candidate,
  min_distance: F64,
) {
  require is_clear_of(winner, winners, min_distance)
  claim covered_sides(candidates, winners + [winner], min_distance)
    >= covered_sides(candidates, winners, min_distance)
      + crowd_size(candidates, winner, min_distance)

  if candidates.last() is some(last) {
    prove every other in winners { not share_a_side(last, winner, other, min_distance) } by {
      one_side_is_crowded(last, winner, other, min_distance)
    }

    prove is_near(last, winner, min_distance)
      == (covers_below(winner, last, min_distance) or covers_above(winner, last, min_distance))

    winner_covers_new_sides(candidates[..candidates.size - 1], winners, winner, min_distance)
  }
}

spec fn covers_below(winner: Candidate, each: Candidate, min_distance: F64) -> Bool {
  opaque
  winner.location <= each.location and is_near(each, winner, min_distance)
}

spec fn covers_above(winner: Candidate, each: Candidate, min_distance: F64) -> Bool {
  opaque
  winner.location > each.location and is_near(each, winner, min_distance)
}

spec fn share_a_side(each: Candidate, a: Candidate, b: Candidate, min_distance: F64) -> Bool {
  (covers_below(a, each, min_distance) and covers_below(b, each, min_distance))
    or (covers_above(a, each, min_distance) and covers_above(b, each, min_distance))
}

proof fn one_side_is_crowded(each: Candidate, a: Candidate, b: Candidate, min_distance: F64) {
  claim if share_a_side(each, a, b, min_distance) { is_near(a, b, min_distance) }

  // Whichever of the two is closer lies between the candidate and the other.
  if share_a_side(each, a, b, min_distance) {
    if rules.is_between(a.location, each.location, b.location) {
      between_is_near(each, a, b, min_distance)
    } else {
      between_is_near(each, b, a, min_distance)
    }
  }
}

proof fn nearness_is_mutual(candidates: [Candidate], min_distance: F64) {
  claim every a in candidates {
    every b in candidates { is_near(a, b, min_distance) == is_near(b, a, min_distance) }
  }
}

// Going outward from a winner, nothing is near after the first candidate that isn't.
proof fn crowd_is_unbroken(candidates: [Candidate], winner: Int, min_distance: F64) {
  require are_lined_up(candidates), 0 <= winner < candidates.size
  claim every outer in 0..candidates.size {
    every inner in 0..candidates.size {
      if (outer <= inner <= winner or winner <= inner <= outer)
          and is_near(candidates[outer], candidates[winner], min_distance) {
        is_near(candidates[inner], candidates[winner], min_distance)
      }
    }
  } by {
    between_is_near(candidates[outer], candidates[inner], candidates[winner], min_distance)
  }
}

// Rounding never makes a shorter gap seem longer.
proof fn between_is_near(a: Candidate, inner: Candidate, b: Candidate, min_distance: F64) {
  require rules.is_between(inner.location, a.location, b.location), is_near(a, b, min_distance)
  claim is_near(inner, b, min_distance) and is_near(b, inner, min_distance)

  (from, at, to) = (a.location, inner.location, b.location)
  prove if from < to {
    to - at <= to - from < min_distance
  } else {
    at - to <= from - to < min_distance
  }
}
