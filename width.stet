// Measures how far each peak extends on either side, halfway down its prominence.

part proofs/width

import ./rules {
  are_ascending, are_finite, is_positive, max_list_size, slow_reach_left, slow_reach_right,
}
import ./mirror

// Distances from a peak's position, in items.
pub data Reach { left: F64, right: F64 }

// Returns the reach of the peak at each of the positions, which have to be in ascending order.
internal fn measure(scores: [F64], positions: [Size], prominences: [F64]) -> List<Reach> {
  proved require are_finite(scores) and are_ascending(positions, scores.size)
  proved require prominences.size == positions.size
    and every each in prominences { is_positive(each) }
  claim result.size == positions.size
  claim every k, at in positions {
    identical(result[k].left, slow_reach_left(scores, at, prominences[k], at))
      and identical(result[k].right, slow_reach_right(scores, at, prominences[k], at))
  }

  left = reaches_left(scores, positions, prominences)
  mirrored = mirror.positions(positions, scores.size)
  right = reaches_left(scores.reversed(), mirrored, prominences.reversed())
  prove every k, at in positions {
    identical(right[positions.size - 1 - k], slow_reach_right(scores, at, prominences[k], at))
  } by {
    mirrored_reach(scores, at, prominences[k], at)
  }

  List.filled_by(positions.size, k => Reach { left: left[k], right: right[positions.size - 1 - k] })
}

// How far a score lies below a peak, as a share of the peak's prominence. Comparing scores with
// `height - prominence / 2` would be simpler, but on a high baseline that rounds to the height.
fn depth(score: F64, height: F64, prominence: F64) -> F64 { (height - score) / prominence }

// Walking out from each peak would cross a hill once for every wide peak that shares it. Instead,
// `lows` lists the items that are lower than all that came after them. The nearest item that's
// halfway down has to be one of those, and their scores rise, so a binary search finds it.
fn reaches_left(scores: [F64], starts: [Size], prominences: [F64]) -> List<F64> {
  proved require are_finite(scores) and are_ascending(starts, scores.size)
  proved require prominences.size == starts.size and every each in prominences { is_positive(each) }
  claim result.size == starts.size
  claim every k, at in starts {
    identical(result[k], slow_reach_left(scores, at, prominences[k], at))
  }

  var reaches = List<F64>(), lows = List<Size>()
  for at, height in scores {
    invariant reaches.size <= starts.size
      and (reaches.size == starts.size or at <= starts[reaches.size])

    invariant are_rising(lows, scores, at)

    // No item that was dropped is missed, since a later one that's still listed is as low.
    invariant every passed in 0..at { is_undercut(passed, lows, scores) }

    if reaches.size == starts.size { break }

    while lows.last() is some(low) and scores[low] >= height {
      invariant are_rising(lows, scores, at)

      // The item that's about to be listed stands in for those that it drops.
      invariant every passed in 0..at {
        scores[passed] >= height or is_undercut(passed, lows, scores)
      }

      _ = lows.pop()
    }

    lows.push(at)
    if at == starts[reaches.size] {
      reaches.push(reach_left(scores, at, prominences[reaches.size], lows))
    }
  }

  reaches
}

fn reach_left(scores: [F64], peak: Size, prominence: F64, lows: [Size]) -> F64 {
  proved require are_finite(scores) and peak < scores.size and is_positive(prominence)
  proved require are_rising(lows, scores, peak + 1)
  proved require every passed in 0..=peak { is_undercut(passed, lows, scores) }
  claim identical(result, slow_reach_left(scores, peak, prominence, peak))

  height = scores[peak]
  count = lows.partition_point(low => depth(scores[low], height, prominence) >= 0.5)
  inner = if count == 0 { 0 } else { lows[count - 1] + 1 }
  prove every at in inner..=peak { not (depth(scores[at], height, prominence) >= 0.5) } by {
    prove count < lows.size and scores[lows[count]] <= scores[at]
    lower_is_deeper(scores[lows[count]], scores[at], height, prominence)
  }

  proof passes_over(scores, peak, prominence, inner, peak)
  if inner == 0 { return F64(peak) }

  // The edge is on the straight line between the last item above halfway and the next one out.
  inner_depth = depth(scores[inner], height, prominence)
  outer_depth = depth(scores[inner - 1], height, prominence)
  F64(peak - inner) + (0.5 - inner_depth) / (outer_depth - inner_depth)
}

// Whether these are positions before `end`, from left to right, whose scores rise.
spec fn are_rising(lows: [Size], scores: [F64], end: Int) -> Bool {
  end <= scores.size and are_ascending(lows, end) and every j in 0..lows.size {
    every i in 0..j { scores[lows[i]] < scores[lows[j]] }
  }
}

// Whether one of the lows, at this position or a later one, is at least as low as its score.
spec fn is_undercut(at: Int, lows: [Size], scores: [F64]) -> Bool {
  any low in lows { 0 <= at <= low < scores.size and scores[low] <= scores[at] }
}
