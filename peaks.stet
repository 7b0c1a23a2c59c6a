// Finds the peaks and valleys of any sequence whose items can be scored.

pub module

part on_axis, stages, specs, proofs/peaks, proofs/on_axis

import ./rules {
  Standing, are_finite, are_in_order, blend, coordinate_of, differences_fit, gap, is_between,
  is_positive, is_ranked_before, is_top, max_list_size, outranks, slow_prominence, slow_reach_left,
  slow_reach_right, span_fits,
}
import ./axis
import ./prominence
import ./selection { Candidate }
import ./tops { Top }
import ./width

pub type Ends = tops.Ends

pub data Options {
  // Peaks that are less prominent than this are left out.
  min_prominence: F64 = 0.0,
  // The positions of any two peaks differ by at least this. Crowded peaks are settled from the most
  // prominent down, and a tie goes to the earlier one.
  min_distance: Int = 0,
  // With :cut_off, an end is never a peak, and counts as the way to higher ground. With :complete,
  // an end can be a peak and leads nowhere, so the highest peak is measured from the lowest score.
  ends: Ends = :cut_off,
  // Peaks that are narrower than this, in items, are left out, and crowd out no others.
  min_width: F64 = 0.0,
}

// Positions are indexes into the items, so a peak's item is items[peak.position].
pub data Peak {
  // The middle of the top, or the earlier of its two middle items.
  position: Size,
  // The first and last items of the top. They differ only if it's flat.
  first: Size,
  last: Size,
  // How far it rises above the highest saddle that leads to higher ground. It's always above 0.
  // Of two equally high peaks, the earlier one counts as the higher.
  prominence: F64,
  // The distance between its edges, in items.
  width: F64,
  // The nearest places where it has fallen by half its prominence, taking the scores to be joined
  // by straight lines. If the sequence ends first, that end is the edge.
  left_edge: F64,
  right_edge: F64,
}

pub type Problem =
  // The item at this position scored NaN or an infinity.
  | not_finite(Size)
  // The difference between the highest score and the lowest doesn't fit in an F64.
  | range_too_wide
  // Either min_prominence or min_width is NaN.
  | threshold_is_nan

Problem is Shown {
  fn text(self) -> Text {
    match self {
      :not_finite(position) => "the score at position {position} isn't a finite number"
      :range_too_wide => "the highest and lowest scores are too far apart to subtract"
      :threshold_is_nan => "min_prominence or min_width isn't a number"
    }
  }
}

// Returns the peaks from left to right. It calls score once for each item, in order.
pub fn find<T, E>(
  items: [T],
  score: fn(T) -> F64 fails E,
  options: Options = Options {},
) -> List<Peak> fails Problem | E {
  find_in_scores(items.map(score), options)
}

// Returns the peaks of the negated scores, so a valley's prominence is its depth, and is positive.
pub fn find_valleys<T, E>(
  items: [T],
  score: fn(T) -> F64 fails E,
  options: Options = Options {},
) -> List<Peak> fails Problem | E {
  find(items, item => -score(item), options)
}

// The same as find, for a sequence that's already a list of scores.
pub fn find_in_scores(scores: [F64], options: Options = Options {}) -> List<Peak> fails Problem {
  claim never panics
  claim terminates

  // It fails exactly when the input is bad, and says how.
  spec has_nan_threshold = options.min_prominence.is_nan() or options.min_width.is_nan()

  claim succeeds == (not has_nan_threshold and are_finite(scores) and differences_fit(scores))
  claim (fails :threshold_is_nan) == has_nan_threshold
  claim if fails :not_finite(at) {
    at < scores.size and are_finite(scores[..at]) and not scores[at].is_finite()
  }

  claim if fails :range_too_wide { are_finite(scores) and not differences_fit(scores) }

  // What's returned is real, correctly measured, prominent enough and far enough apart.
  claim if succeeds {
    every peak in result {
      is_true_peak(peak, scores, options.ends) and peak.prominence >= options.min_prominence
    }
  }

  claim if succeeds {
    every j in 0..result.size {
      every i in 0..j {
        result[j].position - result[i].position >= max(options.min_distance, 1)
      }
    }
  }

  // No peak is narrower than the minimum.
  claim if succeeds {
    every peak in result { peak.width >= options.min_width }
  }

  // The later of two equally high peaks is no more prominent than the drop between them.
  claim if succeeds {
    every peak in result { is_limited_by_twins(peak, scores) }
  }

  // However extreme the scores are, no measurement is NaN, infinite or outside the sequence.
  claim if succeeds {
    every peak in result { is_in_range(peak, scores.size) }
  }

  // Nothing else is left out, unless it's near a better peak that's returned.
  claim if succeeds {
    every last in 0..scores.size {
      every first in 0..=last {
        if is_top(scores, first, last, options.ends) {
          is_accounted_for(first, last, result, scores, options)
        }
      }
    }
  }

  if options.min_prominence.is_nan() or options.min_width.is_nan() { fail :threshold_is_nan }
  check_scores(scores)

  all = candidates_in_items(scores, options.ends)
  proof tops_have_widths_in_items(all, scores, options.ends)
  wide = wide_enough(scores, all, options.min_width, :items)
  proof gaps_count_items(wide, scores.size, options)
  found =
    measure_in_items(scores, selection.select(wide, options.min_prominence, options.spacing()))

  prove every peak in found { is_limited_by_twins(peak, scores) } by {
    true_peaks_are_limited_by_twins(peak, scores, options.ends)
  }

  // Each wide candidate was found, is under the threshold or was crowded out. Without this step,
  // the proof needs a much longer search.
  prove every each in wide {
    is_accounted_for(each.top.first, each.top.last, found, scores, options)
  }

  found
}

// Returns the peaks from the most prominent down, in the order that settles crowded ones.
pub fn ranked(peaks: [Peak]) -> List<Peak> {
  claim never panics
  claim terminates
  claim is_permutation(result, peaks)
  claim result.sorted((a, b) => is_ranked_before(a.standing(), b.standing()))

  peaks.sorted_by(peak => (-peak.prominence, peak.position))
}
