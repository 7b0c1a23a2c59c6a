// Finds the peaks and valleys of any sequence whose items can be scored.

pub module

import ./steps/tops

pub type Ends = tops.Ends

pub data Options {
  // With :cut_off an end is never a peak, and with :complete it can be.
  ends: Ends = :cut_off,
}

// Positions are indexes into the items, so a peak's item is items[peak.position].
pub data Peak {
  // The middle of the top, or the earlier of its two middle items.
  position: Size,
  // The first and last items of the top. They differ only if it's flat.
  first: Size,
  last: Size,
}

pub type Problem =
  // The item at this position scored NaN or an infinity.
  | not_finite(Size)

Problem is Shown {
  fn text(self) -> Text {
    match self {
      :not_finite(position) => "the score at position {position} isn't a finite number"
    }
  }
}

// Returns the peaks from left to right. It calls score once for each item, in order.
pub fn find<T, E>(
  items: [T],
  score: fn(T) -> F64 fails E,
  options: Options = Options {},
) -> List<Peak> fails Problem | E {
  find_in_scores(items.map(score), options)
}

// The same as find, for a sequence that's already a list of scores.
pub fn find_in_scores(scores: [F64], options: Options = Options {}) -> List<Peak> fails Problem {
  // Skipping a bad score would make up a slope across the gap, and could hide a peak or a saddle.
  if scores.find_where(score => not score.is_finite()) is some(at) { fail :not_finite(at) }

  found = tops.find(scores, options.ends)
  found.map(top => Peak { position: top.middle(), first: top.first, last: top.last })
}
