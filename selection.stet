// Decides which peaks to keep.

part proofs/selection

import ./rules { Standing, gap, outranks }
import ./axis
import ./tops { Top }

// A peak without its edges and width, since it may still be left out. Its location is in the units
// of the minimum distance.
pub data Candidate { top: Top, location: F64, prominence: F64 }

// The candidates come in from left to right, and those that are kept stay in that order.
internal fn select(all: [Candidate], min_prominence: F64, min_distance: F64) -> List<Candidate> {
  proved require is_left_to_right(all) and are_lined_up(all) and not min_distance.is_nan()
  claim is_selection(result, all, min_prominence, min_distance)
  claim if min_distance <= 0.0 {
    identical(result, all.filter(each => each.prominence >= min_prominence))
  }

  // Only a peak that's at least as prominent can crowd another out, so applying the threshold
  // first gives the same answer as applying it last, with less to sort.
  prominent = all.filter(candidate => candidate.prominence >= min_prominence)
  if min_distance <= 0.0 { prominent } else { spaced(prominent, min_distance) }
}

// Goes through the candidates from the most prominent down, and lets each one that still has its
// place crowd out its neighbors. At most two kept peaks are near any other, so apart from the sort
// this is linear.
fn spaced(candidates: [Candidate], min_distance: F64) -> List<Candidate> {
  proved require are_lined_up(candidates) and min_distance > 0.0
  proved require is_left_to_right(candidates)
    and every each in candidates { not each.prominence.is_nan() }
  claim is_left_to_right(result) and are_apart(result, min_distance)
  claim every each in result { has(candidates, each) }
  claim every each in candidates {
    has(result, each) or is_crowded_out(each, result, min_distance)
  }

  claim is_far.calls.size <= 4 * candidates.size

  proof nearness_is_mutual(candidates, min_distance)
  order = ranking(candidates)
  var is_kept = List.filled(candidates.size, true)
  spec var winners: [Candidate] = []
  for done, k in order {
    invariant every winner in order[..done] {
      if is_kept[winner] {
        every j in 0..candidates.size {
          if j != winner and is_near(candidates[j], candidates[winner], min_distance) {
            not is_kept[j]
          }
        }
      }
    }

    invariant every j in 0..candidates.size {
      is_kept[j] or any winner in order[..done] {
        is_kept[winner] and crowds(candidates[winner], candidates[j], min_distance)
      }
    }

    // Winners are apart, so each near candidate that one meets has a side that wasn't covered yet.
    invariant every later in done..order.size {
      if is_kept[order[later]] { is_clear_of(candidates[order[later]], winners, min_distance) }
    }

    invariant is_far.calls.size <= covered_sides(candidates, winners, min_distance) + 2 * done

    if is_kept[k] {
      proof winner_covers_new_sides(candidates, winners, candidates[k], min_distance)
      spec winners = winners + [candidates[k]]
      crowd_out(candidates, k, min_distance, edit is_kept)
    }
  }

  marked(candidates, is_kept)
}

// Returns the candidates' indexes from the most prominent down.
fn ranking(candidates: [Candidate]) -> List<Int> {
  proved require is_left_to_right(candidates)
    and every each in candidates { not each.prominence.is_nan() }
  claim every k in result { 0 <= k < candidates.size }
  claim every k in 0..candidates.size { result.has(k) }
  claim every j in 0..result.size {
    every i in 0..j {
      outranks(candidates[result[i]].standing(), candidates[result[j]].standing())
    }
  }

  // The sort is stable, so ties go to the earlier peak.
  var order = List.filled_by(candidates.size, k => k)
  order.sort_by(k => -candidates[k].prominence)
  order
}

internal fn marked(candidates: [Candidate], is_kept: [Bool]) -> List<Candidate> {
  proved require is_left_to_right(candidates) and is_kept.size == candidates.size
  claim is_left_to_right(result)
  claim if are_lined_up(candidates) { are_lined_up(result) }
  claim every each in result {
    any k in 0..candidates.size { is_kept[k] and identical(each, candidates[k]) }
  }

  claim every k in 0..candidates.size {
    if is_kept[k] { has(result, candidates[k]) }
  }

  var kept = List<Candidate>()
  for k, candidate in candidates {
    if is_kept[k] { kept.push(candidate) }
  }

  proof survivors_stay_lined_up(kept, candidates)
  kept
}

fn crowd_out(candidates: [Candidate], winner: Size, min_distance: F64, edit is_kept: [Bool]) {
  proved require are_lined_up(candidates)
    and min_distance > 0.0
    and winner < candidates.size
    and is_kept.size == candidates.size
  claim every k in 0..candidates.size {
    is_kept[k]
      == ((old is_kept)[k]
        and (k == winner or not is_near(candidates[k], candidates[winner], min_distance)))
  }

  // It only looks at the near candidates, and at one more on each side.
  claim is_far.calls.size <= crowd_size(candidates, candidates[winner], min_distance) + 2

  proof crowd_is_unbroken(candidates, winner, min_distance)
  location = candidates[winner].location
  for k in reverse 0..winner {
    invariant is_far.calls.size == winner - k
    invariant crowd_size(candidates[k..winner], candidates[winner], min_distance) == winner - k

    if is_far(candidates[k].location, location, min_distance) { break }
    is_kept[k] = false
  }

  for k in winner + 1..candidates.size {
    invariant is_far.calls.size <= crowd_size(candidates[..k], candidates[winner], min_distance) + 1

    if is_far(candidates[k].location, location, min_distance) { break }
    is_kept[k] = false
  }
}

// This is a function so that a claim can count the comparisons.
fn is_far(a: F64, b: F64, min_distance: F64) -> Bool { axis.distance(a, b) >= min_distance }

// The claims above are written in these terms.

// Whether `kept` is what the spec asks for, given all the candidates.
pub spec fn is_selection(
  kept: [Candidate],
  all: [Candidate],
  min_prominence: F64,
  min_distance: F64,
) -> Bool {
  is_left_to_right(kept)
    and are_apart(kept, min_distance)
    and (every each in kept { has(all, each) and each.prominence >= min_prominence })
    and every each in all {
      if each.prominence >= min_prominence {
        has(kept, each) or is_crowded_out(each, kept, min_distance)
      }
    }
}

pub spec fn is_left_to_right(candidates: [Candidate]) -> Bool {
  every j in 0..candidates.size {
    every i in 0..j { candidates[i].top.middle() < candidates[j].top.middle() }
  }
}

// Whether the locations are finite, and either never fall or never rise.
pub spec fn are_lined_up(candidates: [Candidate]) -> Bool {
  (every each in candidates { each.location.is_finite() })
    and (run_upward(candidates) or run_downward(candidates))
}

pub spec fn run_upward(candidates: [Candidate]) -> Bool {
  every j in 0..candidates.size {
    every i in 0..j { candidates[i].location <= candidates[j].location }
  }
}

pub spec fn run_downward(candidates: [Candidate]) -> Bool {
  every j in 0..candidates.size {
    every i in 0..j { candidates[i].location >= candidates[j].location }
  }
}

pub spec fn are_apart(candidates: [Candidate], min_distance: F64) -> Bool {
  every j in 0..candidates.size {
    every i in 0..j { not is_near(candidates[i], candidates[j], min_distance) }
  }
}

pub spec fn is_crowded_out(loser: Candidate, kept: [Candidate], min_distance: F64) -> Bool {
  any winner in kept { crowds(winner, loser, min_distance) }
}

spec fn crowds(winner: Candidate, loser: Candidate, min_distance: F64) -> Bool {
  outranks(winner.standing(), loser.standing()) and is_near(winner, loser, min_distance)
}

spec fn Candidate.standing(self) -> Standing {
  Standing { prominence: @prominence, position: @top.middle() }
}

pub spec fn is_near(a: Candidate, b: Candidate, min_distance: F64) -> Bool {
  opaque
  gap(a.location, b.location) < min_distance
}

// How many of the candidates are near the winner, which may itself be one of them.
spec fn crowd_size(candidates: [Candidate], winner: Candidate, min_distance: F64) -> Int {
  candidates.count(each => is_near(each, winner, min_distance))
}

pub spec fn has(candidates: [Candidate], candidate: Candidate) -> Bool {
  any each in candidates { identical(each, candidate) }
}
