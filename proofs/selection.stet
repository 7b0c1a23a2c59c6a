// Why raising the threshold only removes peaks, even with spacing.
part of selection

pub proof fn higher_threshold_filters(
  all: [Candidate],
  many: [Candidate],
  few: [Candidate],
  low: F64,
  high: F64,
  min_distance: Int,
) {
  require is_left_to_right(all), low <= high
  require is_selection(many, all, low, min_distance), is_selection(few, all, high, min_distance)
  claim identical(few, many.filter(each => each.prominence >= high))

  survivors = many.filter(each => each.prominence >= high)

  // The two lists have the same members, and both go from left to right, so they're equal.
  prove every each in few { has(survivors, each) } by {
    same_fate(each, all, many, few, low, high, min_distance)
  }

  prove every each in survivors { has(few, each) } by {
    same_fate(each, all, many, few, low, high, min_distance)
  }

  same_members_sorted(few, survivors, (a, b) => a.position < b.position)
}

// A candidate that meets both thresholds is kept under both or neither. Its fate only depends on
// those that outrank it, and they meet both thresholds too.
proof fn same_fate(
  candidate: Candidate,
  all: [Candidate],
  many: [Candidate],
  few: [Candidate],
  low: F64,
  high: F64,
  min_distance: Int,
) {
  require has(all, candidate), low <= high <= candidate.prominence
  require is_selection(many, all, low, min_distance), is_selection(few, all, high, min_distance)
  decreases rank(candidate, all)
  claim has(many, candidate) == has(few, candidate)

  if (many + few).first_where(each => crowds(each, candidate, min_distance)) is some(winner) {
    rank_is_better(winner, candidate, all)
    same_fate(winner, all, many, few, low, high, min_distance)
  }
}

spec fn rank(candidate: Candidate, all: [Candidate]) -> Int {
  all.count(each => outranks(each, candidate))
}

proof fn rank_is_better(winner: Candidate, loser: Candidate, all: [Candidate]) {
  require outranks(winner, loser)
  claim rank(winner, all) + Int(has(all, winner)) <= rank(loser, all)

  if all.size > 0 { rank_is_better(winner, loser, all[..all.size - 1]) }
}
