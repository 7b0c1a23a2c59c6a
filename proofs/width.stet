// Why the binary search and the mirror give the slow walk's edges.
part of width

// The slow walk doesn't stop while it's above halfway.
proof fn passes_over(scores: [F64], peak: Int, prominence: F64, inner: Int, from: Int) {
  require 0 <= inner <= from <= peak < scores.size <= max_list_size
  require every at in inner..from { not ((scores[peak] - scores[at]) / prominence >= 0.5) }
  claim identical(
    slow_reach_left(scores, peak, prominence, from),
    slow_reach_left(scores, peak, prominence, inner),
  )

  if inner < from { passes_over(scores, peak, prominence, inner, from - 1) }
}

proof fn mirrored_reach(scores: [F64], peak: Int, prominence: F64, at: Int) {
  require 0 <= peak <= at < scores.size <= max_list_size
  decreases scores.size - at
  claim identical(
    slow_reach_left(scores.reversed(), scores.size - 1 - peak, prominence, scores.size - 1 - at),
    slow_reach_right(scores, peak, prominence, at),
  )

  if at + 1 < scores.size { mirrored_reach(scores, peak, prominence, at + 1) }
}

// Rounding never makes a lower score seem less deep.
proof fn lower_is_deeper(low: F64, high: F64, height: F64, prominence: F64) {
  require low.is_finite(), high.is_finite(), height.is_finite(), is_positive(prominence)
  require low <= high
  claim depth(high, height, prominence) <= depth(low, height, prominence)

  prove height - high <= height - low
}
