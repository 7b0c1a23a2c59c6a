// Says what a peak and its measurements are, in the slow and obvious way. The claims are written in
// these terms. None of this is compiled, and it calls none of the code that it judges.

import ./steps/tops { Ends }

pub spec fn are_finite(scores: [F64]) -> Bool {
  every score in scores { score.is_finite() }
}

pub spec fn differences_fit(scores: [F64]) -> Bool {
  every a in scores {
    every b in scores {
      if b <= a { (a - b).is_finite() }
    }
  }
}

// Whether first..=last is a run of equal scores with lower ground on both sides. In a complete
// sequence, one of those sides may be an end.
pub spec fn is_top(scores: [F64], first: Int, last: Int, ends: Ends) -> Bool {
  0 <= first <= last < scores.size
    and (every at in first..=last { scores[at] == scores[first] })
    and (if first == 0 { ends == :complete } else { scores[first - 1] < scores[first] })
    and (if last == scores.size - 1 { ends == :complete } else { scores[last + 1] < scores[last] })
    and last - first + 1 < scores.size
}
