// The rules that compare two searches, and the lemmas that peaks.stet uses.
part of peaks

pub proof fn raising_the_threshold_only_removes_peaks(
  scores: [F64],
  options: Options,
  higher: F64,
) {
  require options.min_prominence <= higher
  claim if find_in_scores(scores, options) returns before {
    identical(
      find_in_scores(scores, Options { ..options, min_prominence: higher }),
      before.filter(peak => peak.prominence >= higher),
    )
  }

  if are_finite(scores) and differences_fit(scores) {
    all = candidates_in_items(scores, options.ends)
    tops_have_widths_in_items(all, scores, options.ends)
    wide = wide_enough(scores, all, options.min_width, :items)
    many = selection.select(wide, options.min_prominence, options.spacing())
    few = selection.select(wide, higher, options.spacing())
    selection.higher_threshold_filters(
      wide,
      many,
      few,
      options.min_prominence,
      higher,
      options.spacing(),
    )

    before = measure_in_items(scores, many)
    after = measure_in_items(scores, few)
    measuring_commutes_with_filtering(many, before, few, after, peak => peak.prominence, higher)
  }
}

// Peaks from two searches are the same peak if their tops share an item.
pub proof fn minimum_width_changes_no_measurement(scores: [F64], options: Options, min_width: F64) {
  claim if find_in_scores(scores, options) returns these {
    if find_in_scores(scores, Options { ..options, min_width }) returns those {
      every a in these {
        every b in those {
          if a.first <= b.last and b.first <= a.last { identical(a, b) }
        }
      }
    }
  }
}

// This holds for either kind of peak, since measuring a candidate keeps its prominence, and gives
// the same peak whichever list it's in.
proof fn measuring_commutes_with_filtering<Measured: Exact>(
  many: [Candidate],
  before: [Measured],
  few: [Candidate],
  after: [Measured],
  prominence_of: fn(Measured) -> F64,
  threshold: F64,
) {
  require identical(few, many.filter(each => each.prominence >= threshold))
  require before.size == many.size, after.size == few.size
  require every k, each in many { identical(prominence_of(before[k]), each.prominence) }
  require every j in 0..few.size {
    every k in 0..many.size {
      if identical(few[j], many[k]) { identical(after[j], before[k]) }
    }
  }

  claim identical(after, before.filter(peak => prominence_of(peak) >= threshold))

  if many.last() is some(last) {
    rest = many.size - 1
    kept = few.size - Int(last.prominence >= threshold)
    measuring_commutes_with_filtering(
      many[..rest],
      before[..rest],
      few[..kept],
      after[..kept],
      prominence_of,
      threshold,
    )
  }
}

// Positions are exact as F64s, so spacing by them is the same as spacing by whole numbers.
proof fn gaps_count_items(all: [Candidate], size: Int, options: Options) {
  require size <= max_list_size,
    every each in all {
      each.top.middle() < size and identical(each.location, F64(each.top.middle()))
    }

  claim every a in all {
    every b in all {
      if a.top.middle() != b.top.middle() {
        selection.is_near(a, b, options.spacing())
          == (-options.min_distance < a.top.middle() - b.top.middle() < options.min_distance)
      }
    }
  } by {
    whole_gap(a.top.middle(), b.top.middle(), options)
  }
}

proof fn wholes_keep_order(a: Int, b: Int) {
  require 0 <= a <= b <= max_list_size
  claim F64(a) <= F64(b)
}

proof fn whole_gap(a: Int, b: Int, options: Options) {
  require 0 <= a <= max_list_size, 0 <= b <= max_list_size, a != b
  claim (gap(F64(a), F64(b)) < options.spacing())
    == (-options.min_distance < a - b < options.min_distance)

  prove gap(F64(a), F64(b)) == if a < b { F64(b) - F64(a) } else { F64(a) - F64(b) }
}

proof fn difference_fits(a: F64, b: F64, lowest: F64, highest: F64) {
  require lowest <= b <= a <= highest, (highest - lowest).is_finite()
  claim (a - b).is_finite()

  prove 0.0 <= a - b <= highest - b <= highest - lowest
}

proof fn tops_have_widths_in_items(all: [Candidate], scores: [F64], ends: Ends) {
  require scores.size <= max_list_size, are_finite(scores), are_the_tops(all, scores, ends)
  claim every each in all { is_in_range(slow_peak_in_items(scores, each), scores.size) } by {
    true_peaks_are_in_range(slow_peak_in_items(scores, each), scores, ends)
  }
}

proof fn true_peaks_are_in_range(peak: Peak, scores: [F64], ends: Ends) {
  require scores.size <= max_list_size, are_finite(scores), is_true_peak(peak, scores, ends)
  claim is_in_range(peak, scores.size)

  rules.reaches_are_in_range(scores, peak.first, peak.last, peak.position, peak.prominence, ends)
  at = peak.position
  left = slow_reach_left(scores, at, peak.prominence, at)
  right = slow_reach_right(scores, at, peak.prominence, at)
  difference_is_between(at, left, at - peak.first)
  sum_is_between(F64(at), at, at, right, peak.last - at, scores.size - 1 - at)
  sum_is_between(left, at - peak.first, at, right, peak.last - at, scores.size - 1 - at)
}

proof fn true_peaks_are_limited_by_twins(peak: Peak, scores: [F64], ends: Ends) {
  require scores.size <= max_list_size, are_finite(scores), is_true_peak(peak, scores, ends)
  claim is_limited_by_twins(peak, scores)

  prove every twin in 0..peak.first {
    if scores[twin] == scores[peak.first] {
      any dip in twin + 1..peak.first { peak.prominence <= scores[peak.first] - scores[dip] }
    }
  } by {
    rules.twin_limits_prominence(scores, twin, peak.first, ends)
  }
}

// Rounding can't carry a result past a whole number, since those of this size are exact.
proof fn sum_is_between(a: F64, a_low: Int, a_high: Int, b: F64, b_low: Int, b_high: Int) {
  require 0 <= a_low <= a_high <= max_list_size, F64(a_low) <= a <= F64(a_high)
  require 0 <= b_low <= b_high <= max_list_size, F64(b_low) <= b <= F64(b_high)
  claim (a + b).is_finite() and F64(a_low + b_low) <= a + b <= F64(a_high + b_high)

  prove F64(a_low) + F64(b_low) == F64(a_low + b_low)
  prove F64(a_high) + F64(b_high) == F64(a_high + b_high)
}

proof fn difference_is_between(whole: Int, part: F64, low: Int) {
  require 0 <= low <= whole <= max_list_size, F64(low) <= part <= F64(whole)
  claim (F64(whole) - part).is_finite() and 0.0 <= F64(whole) - part <= F64(whole - low)

  prove F64(whole) - F64(low) == F64(whole - low)
}
