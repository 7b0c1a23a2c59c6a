// Why raising the threshold only removes peaks, even with spacing, and why spacing is linear.
part of selection

pub proof fn higher_threshold_filters(
  all: [Candidate],
  many: [Candidate],
  few: [Candidate],
  low: F64,
  high: F64,
  min_distance: F64,
) {
  require is_left_to_right(all), low <= high
  require is_selection(many, all, low, min_distance), is_selection(few, all, high, min_distance)
  claim identical(few, many.filter(each => each.prominence >= high))

  survivors = many.filter(each => each.prominence >= high)

  // The two lists have the same members, and both go from left to right, so they're equal.
  prove every each in few { has(survivors, each) } by {
    same_fate(each, all, many, few, low, high, min_distance)
  }

  prove every each in survivors { has(few, each) } by {
    same_fate(each, all, many, few, low, high, min_distance)
  }

  same_members_sorted(few, survivors, (a, b) => a.top.middle() < b.top.middle())
}

// A candidate that meets both thresholds is kept under both or neither. Its fate only depends on
// those that outrank it, and they meet both thresholds too.
proof fn same_fate(
  candidate: Candidate,
  all: [Candidate],
  many: [Candidate],
  few: [Candidate],
  low: F64,
  high: F64,
  min_distance: F64,
) {
  require has(all, candidate), low <= high <= candidate.prominence
  require is_selection(many, all, low, min_distance), is_selection(few, all, high, min_distance)
  decreases rank(candidate, all)
  claim has(many, candidate) == has(few, candidate)

  if (many + few).first_where(each => crowds(each, candidate, min_distance)) is some(winner) {
    rank_is_better(winner, candidate, all)
    same_fate(winner, all, many, few, low, high, min_distance)
  }
}

spec fn rank(candidate: Candidate, all: [Candidate]) -> Int {
  all.count(each => outranks(each, candidate))
}

proof fn rank_is_better(winner: Candidate, loser: Candidate, all: [Candidate]) {
  require outranks(winner, loser)
  claim rank(winner, all) + Int(has(all, winner)) <= rank(loser, all)

  if all.size > 0 { rank_is_better(winner, loser, all[..all.size - 1]) }
}

spec fn is_clear_of(candidate: Candidate, winners: [Candidate], min_distance: F64) -> Bool {
  every winner in winners { not is_near(candidate, winner, min_distance) }
}

// Each candidate has two sides, and a side is covered once a winner is near on that side.
spec fn covered_sides(candidates: [Candidate], winners: [Candidate], min_distance: F64) -> Int {
  claim 0 <= result <= 2 * candidates.size

  last = candidates.last() else return 0
  on_left = any winner in winners {
    winner.location <= last.location and is_near(last, winner, min_distance)
  }

  on_right = any winner in winners {
    last.location < winner.location and is_near(last, winner, min_distance)
  }

  covered_sides(candidates[..candidates.size - 1], winners, min_distance)
    + Int(on_left)
    + Int(on_right)
}

// Two winners that covered the same side would be near each other.
proof fn winner_covers_new_sides(
  candidates: [Candidate],
  winners: [Candidate],
  winner: Candidate,
  min_distance: F64,
) {
  require is_clear_of(winner, winners, min_distance)
  claim covered_sides(candidates, winners + [winner], min_distance)
    >= covered_sides(candidates, winners, min_distance)
      + crowd_size(candidates, winner, min_distance)

  if candidates.size > 0 {
    winner_covers_new_sides(candidates[..candidates.size - 1], winners, winner, min_distance)
  }
}
