// The rule that compares two thresholds, and the lemmas that peaks.stet uses.
part of peaks

pub proof fn raising_the_threshold_only_removes_peaks(
  scores: [F64],
  options: Options,
  higher: F64,
) {
  require options.min_prominence <= higher
  claim if find_in_scores(scores, options) returns before {
    identical(
      find_in_scores(scores, Options { ..options, min_prominence: higher }),
      before.filter(peak => peak.prominence >= higher),
    )
  }

  if are_finite(scores) and differences_fit(scores) {
    all = candidates(scores, options.ends)
    many = selection.select(all, options.min_prominence, options.min_distance)
    few = selection.select(all, higher, options.min_distance)
    selection.higher_threshold_filters(
      all, many, few, options.min_prominence, higher, options.min_distance,
    )
    measuring_commutes_with_filtering(
      scores,
      many,
      with_widths(scores, many),
      few,
      with_widths(scores, few),
      higher,
    )
  }
}

proof fn measuring_commutes_with_filtering(
  scores: [F64],
  many: [Candidate],
  before: [Peak],
  few: [Candidate],
  after: [Peak],
  threshold: F64,
) {
  require scores.size <= 1 << 56, identical(few, many.filter(each => each.prominence >= threshold))
  require before.size == many.size, after.size == few.size
  require every k, each in many {
    each.position < scores.size and identical(before[k], measured(scores, each))
  }

  require every k, each in few {
    each.position < scores.size and identical(after[k], measured(scores, each))
  }

  claim identical(after, before.filter(peak => peak.prominence >= threshold))

  if many.last() is some(last) {
    kept = few.size - Int(last.prominence >= threshold)
    measuring_commutes_with_filtering(
      scores,
      many[..many.size - 1],
      before[..many.size - 1],
      few[..kept],
      after[..kept],
      threshold,
    )
  }
}

proof fn difference_fits(a: F64, b: F64, lowest: F64, highest: F64) {
  require lowest <= b <= a <= highest, (highest - lowest).is_finite()
  claim (a - b).is_finite()

  prove 0.0 <= a - b <= highest - b <= highest - lowest
}
