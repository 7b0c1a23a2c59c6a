// Finds the peaks and valleys of any sequence whose items can be scored.

pub module

part on_axis, stages, proofs/peaks, proofs/on_axis

import ./rules {
  are_finite, are_in_order, blend, coordinate_of, differences_fit, gap, is_between, is_positive,
  is_top, slow_prominence, slow_reach_left, slow_reach_right, span_fits,
}
import ./axis
import ./prominence
import ./selection { Candidate }
import ./tops { Top }
import ./width

pub type Ends = tops.Ends

pub data Options {
  // Peaks that are less prominent than this are left out.
  min_prominence: F64 = 0.0,
  // The positions of any two peaks differ by at least this. Crowded peaks are settled from the most
  // prominent down, and a tie goes to the earlier one.
  min_distance: Int = 0,
  // With :cut_off, an end is never a peak, and counts as the way to higher ground. With :complete,
  // an end can be a peak and leads nowhere, so the highest peak is measured from the lowest score.
  ends: Ends = :cut_off,
  // Peaks that are narrower than this, in items, are left out, and crowd out no others.
  min_width: F64 = 0.0,
}

// Positions are indexes into the items, so a peak's item is items[peak.position].
pub data Peak {
  // The middle of the top, or the earlier of its two middle items.
  position: Size,
  // The first and last items of the top. They differ only if it's flat.
  first: Size,
  last: Size,
  // How far it rises above the highest saddle that leads to higher ground. It's always above 0.
  // Of two equally high peaks, the earlier one counts as the higher.
  prominence: F64,
  // The distance between its edges, in items.
  width: F64,
  // The nearest places where it has fallen by half its prominence, taking the scores to be joined
  // by straight lines. If the sequence ends first, that end is the edge.
  left_edge: F64,
  right_edge: F64,
}

pub type Problem =
  // The item at this position scored NaN or an infinity.
  | not_finite(Size)
  // The difference between the highest score and the lowest doesn't fit in an F64.
  | range_too_wide
  // Either min_prominence or min_width is NaN.
  | threshold_is_nan

Problem is Shown {
  fn text(self) -> Text {
    match self {
      :not_finite(position) => "the score at position {position} isn't a finite number"
      :range_too_wide => "the highest and lowest scores are too far apart to subtract"
      :threshold_is_nan => "min_prominence or min_width isn't a number"
    }
  }
}

// Returns the peaks from left to right. It calls score once for each item, in order.
pub fn find<T, E>(
  items: [T],
  score: fn(T) -> F64 fails E,
  options: Options = Options {},
) -> List<Peak> fails Problem | E {
  find_in_scores(items.map(score), options)
}

// Returns the peaks of the negated scores, so a valley's prominence is its depth, and is positive.
pub fn find_valleys<T, E>(
  items: [T],
  score: fn(T) -> F64 fails E,
  options: Options = Options {},
) -> List<Peak> fails Problem | E {
  find(items, item => -score(item), options)
}

// The same as find, for a sequence that's already a list of scores.
pub fn find_in_scores(scores: [F64], options: Options = Options {}) -> List<Peak> fails Problem {
  claim never panics
  claim terminates

  // It fails exactly when the input is bad, and says how.
  spec has_nan_threshold = options.min_prominence.is_nan() or options.min_width.is_nan()

  claim succeeds == (not has_nan_threshold and are_finite(scores) and differences_fit(scores))
  claim (fails :threshold_is_nan) == has_nan_threshold
  claim if fails :not_finite(at) {
    at < scores.size and are_finite(scores[..at]) and not scores[at].is_finite()
  }

  claim if fails :range_too_wide { are_finite(scores) and not differences_fit(scores) }

  // What's returned is real, correctly measured, prominent enough and far enough apart.
  claim if succeeds {
    every peak in result {
      is_true_peak(peak, scores, options.ends) and peak.prominence >= options.min_prominence
    }
  }

  claim if succeeds {
    every j in 0..result.size {
      every i in 0..j {
        result[j].position - result[i].position >= max(options.min_distance, 1)
      }
    }
  }

  // No peak is narrower than the minimum.
  claim if succeeds {
    every peak in result { peak.width >= options.min_width }
  }

  // The later of two equally high peaks is no more prominent than the drop between them.
  claim if succeeds {
    every peak in result { is_limited_by_twins(peak, scores) }
  }

  // However extreme the scores are, no measurement is NaN, infinite or outside the sequence.
  claim if succeeds {
    every peak in result { is_in_range(peak, scores.size) }
  }

  // Nothing else is left out, unless it's near a better peak that's returned.
  claim if succeeds {
    every last in 0..scores.size {
      every first in 0..=last {
        if is_top(scores, first, last, options.ends) {
          is_accounted_for(first, last, result, scores, options)
        }
      }
    }
  }

  if options.min_prominence.is_nan() or options.min_width.is_nan() { fail :threshold_is_nan }
  check_scores(scores)

  all = candidates_by_position(scores, options.ends)
  prove every each in all { is_in_range(measured(scores, each), scores.size) } by {
    true_peaks_are_in_range(measured(scores, each), scores, options.ends)
  }

  // Narrow peaks go before spacing, so that a spike can't crowd out a peak and then vanish itself.
  wide = wide_in_items(scores, all, options.min_width)
  proof gaps_count_items(wide, scores.size, options)
  found = with_widths(scores, selection.select(wide, options.min_prominence, options.spacing()))

  prove every peak in found { is_limited_by_twins(peak, scores) } by {
    true_peaks_are_limited_by_twins(peak, scores, options.ends)
  }

  // Every wide top is a candidate. Without this step, the proof needs a much longer search.
  prove every each in wide {
    is_accounted_for(each.top.first, each.top.last, found, scores, options)
  }

  found
}

// Returns the peaks from the most prominent down, in the order that settles crowded ones.
pub fn ranked(peaks: [Peak]) -> List<Peak> {
  claim never panics
  claim terminates
  claim is_permutation(result, peaks)
  claim result.sorted(
    (a, b) => a.prominence > b.prominence
      or (a.prominence == b.prominence and a.position < b.position)
      or (b.prominence.is_nan() and not a.prominence.is_nan())
  )

  peaks.sorted_by(peak => (-peak.prominence, peak.position))
}

// Whether these are all the tops and nothing else, from left to right, with their prominences.
spec fn are_the_tops(all: [Candidate], scores: [F64], ends: Ends) -> Bool {
  (every each in all {
    is_top(scores, each.top.first, each.top.last, ends)
      and each.prominence == slow_prominence(scores, each.top.first, ends)
      and is_positive(each.prominence)
  })
    and (every last in 0..scores.size {
      every first in 0..=last {
        if is_top(scores, first, last, ends) {
          any each in all { each.top.first == first and each.top.last == last }
        }
      }
    })
    and every j in 0..all.size {
      every i in 0..j { all[i].top.last < all[j].top.first }
    }
}

spec fn is_true_peak(peak: Peak, scores: [F64], ends: Ends) -> Bool {
  require scores.size <= 1 << 56

  at = peak.position
  if not is_top(scores, peak.first, peak.last, ends) or at != (peak.first + peak.last) / 2 {
    return false
  }

  left = slow_reach_left(scores, at, peak.prominence, at)
  right = slow_reach_right(scores, at, peak.prominence, at)
  peak.prominence == slow_prominence(scores, peak.first, ends)
    and is_positive(peak.prominence)
    and identical(peak.left_edge, F64(at) - left)
    and identical(peak.right_edge, F64(at) + right)
    and identical(peak.width, left + right)
}

// Whether a peak's edges and width are numbers that cover its top and stay within the sequence.
spec fn is_in_range(peak: Peak, size: Size) -> Bool {
  peak.width.is_finite()
    and peak.left_edge.is_finite()
    and peak.right_edge.is_finite()
    and 0.0 <= peak.left_edge <= F64(peak.first)
    and F64(peak.last) <= peak.right_edge <= F64(size - 1)
    and F64(peak.last - peak.first) <= peak.width <= F64(size - 1)
}

// Whether a peak is no more prominent than the deepest drop between it and any earlier score that's
// just as high. This doesn't mention the slow walk, so that it can't share a mistake in it.
spec fn is_limited_by_twins(peak: Peak, scores: [F64]) -> Bool {
  peak.first < scores.size and every twin in 0..peak.first {
    if scores[twin] == scores[peak.first] {
      any dip in twin + 1..peak.first { peak.prominence <= scores[peak.first] - scores[dip] }
    }
  }
}

// Whether a top was found, is under the threshold, is too narrow, or is too near a found peak that
// outranks it.
spec fn is_accounted_for(
  first: Int,
  last: Int,
  found: [Peak],
  scores: [F64],
  options: Options,
) -> Bool {
  require 0 <= first <= last < scores.size

  at = (first + last) / 2
  rise = slow_prominence(scores, first, options.ends)
  breadth = slow_reach_left(scores, at, rise, at) + slow_reach_right(scores, at, rise, at)
  rise < options.min_prominence
    or (options.min_width > 0.0 and breadth < options.min_width)
    or (any peak in found { peak.first == first and peak.last == last })
    or any peak in found {
      -options.min_distance < peak.position - at < options.min_distance
        and (peak.prominence > rise or (peak.prominence == rise and peak.position < at))
    }
}

// A peak's measurements depend on the scores alone, and not on which other peaks were kept.
spec fn measured(scores: [F64], candidate: Candidate) -> Peak {
  require candidate.top.middle() < scores.size <= 1 << 56

  Candidate { top, prominence: rise, .. } = candidate
  position = top.middle()
  left = slow_reach_left(scores, position, rise, position)
  right = slow_reach_right(scores, position, rise, position)
  Peak {
    position,
    first: top.first,
    last: top.last,
    prominence: rise,
    width: left + right,
    left_edge: F64(position) - left,
    right_edge: F64(position) + right,
  }
}
