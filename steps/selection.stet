// Decides which peaks to keep.

import ./tops { Top }

// A peak whose width hasn't been measured yet, since it may still be left out.
pub data Candidate { top: Top, position: Size, prominence: F64 }

// The candidates come in from left to right, and those that are kept stay in that order.
pub fn select(all: [Candidate], min_prominence: F64, min_distance: Int) -> List<Candidate> {
  // Only a peak that's at least as prominent can crowd another out, so applying the threshold
  // first gives the same answer as applying it last, with less to sort.
  prominent = all.filter(candidate => candidate.prominence >= min_prominence)
  if min_distance <= 1 { prominent } else { spaced(prominent, min_distance) }
}

// Goes through the candidates from the most prominent down, and lets each one that still has its
// place crowd out its neighbors. At most two kept peaks are near any other, so apart from the sort
// this is linear.
fn spaced(candidates: [Candidate], min_distance: Int) -> List<Candidate> {
  // The sort is stable, so ties go to the earlier peak.
  var order = List.filled_by(candidates.size, k => k)
  order.sort_by(k => -candidates[k].prominence)

  var is_kept = List.filled(candidates.size, true)
  for k in order {
    if is_kept[k] { crowd_out(candidates, k, min_distance, edit is_kept) }
  }

  var kept = List<Candidate>()
  for k, candidate in candidates {
    if is_kept[k] { kept.push(candidate) }
  }

  kept
}

fn crowd_out(candidates: [Candidate], winner: Size, min_distance: Int, edit is_kept: [Bool]) {
  position = candidates[winner].position
  for k in reverse 0..winner {
    if position - candidates[k].position >= min_distance { break }
    is_kept[k] = false
  }

  for k in winner + 1..candidates.size {
    if candidates[k].position - position >= min_distance { break }
    is_kept[k] = false
  }
}
