// Finds where the peaks are, before anything about them is measured.

import ./rules { are_finite, is_top }

// What lies beyond the first and the last item.
pub type Ends =
  // The sequence was cut from something longer, which may go on rising, as with a spectrum.
  | cut_off
  // The sequence is all that there is, as with a route that may finish on a summit.
  | complete

// A run of equal scores that stands above its neighbors. Both positions are part of it.
pub data Top { first: Size, last: Size }

pub fn Top.middle(self) -> Size { (@first + @last) / 2 }

// Returns the tops from left to right.
internal fn find(scores: [F64], ends: Ends) -> List<Top> {
  proved require are_finite(scores)
  claim every top in result { is_top(scores, top.first, top.last, ends) }
  claim every j in 0..result.size {
    every i in 0..j { result[i].last < result[j].first }
  }

  claim has_every_top(result, scores, scores.size, ends)

  var tops = List<Top>(), first: Size = 0
  for last, score in scores {
    invariant first <= last and (first < scores.size or first == last)
    invariant every at in first..min(last + 1, scores.size) { scores[at] == scores[first] }
    invariant first == 0 or first == scores.size or scores[first - 1] != scores[first]

    if last + 1 < scores.size and scores[last + 1] == score { continue }
    run = Top { first, last }
    if stands_out(scores, run, ends) { tops.push(run) }
    first = last + 1
  }

  tops
}

fn stands_out(scores: [F64], run: Top, ends: Ends) -> Bool {
  is_at_start = run.first == 0
  is_at_end = run.last + 1 == scores.size

  // A run that fills the whole sequence has nothing to stand above.
  if is_at_start and is_at_end { return false }
  rises = if is_at_start { ends == :complete } else { scores[run.first - 1] < scores[run.first] }
  falls = if is_at_end { ends == :complete } else { scores[run.last + 1] < scores[run.last] }
  rises and falls
}

// Whether the list has every top that ends before a position.
pub spec fn has_every_top(tops: [Top], scores: [F64], end: Int, ends: Ends) -> Bool {
  every last in 0..end {
    every first in 0..=last {
      if is_top(scores, first, last, ends) {
        any top in tops { top.first == first and top.last == last }
      }
    }
  }
}
