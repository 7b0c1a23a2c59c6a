// Measures how far each peak extends on either side, halfway down its prominence.

import ./mirror

// Distances from a peak's position, in items.
pub data Reach { left: F64, right: F64 }

// Returns the reach of the peak at each of the positions, which have to be in ascending order.
pub fn measure(scores: [F64], positions: [Size], prominences: [F64]) -> List<Reach> {
  left = reaches_left(scores, positions, prominences)
  mirrored = mirror.positions(positions, scores.size)
  right = reaches_left(scores.reversed(), mirrored, prominences.reversed())
  List.filled_by(positions.size, k => Reach { left: left[k], right: right[positions.size - 1 - k] })
}

// How far a score lies below a peak, as a share of the peak's prominence. Comparing scores with
// `height - prominence / 2` would be simpler, but on a high baseline that rounds to the height.
fn depth(score: F64, height: F64, prominence: F64) -> F64 { (height - score) / prominence }

// Walking out from each peak would take quadratic time when many peaks share one hill. Instead,
// `lows` lists the items that are lower than all that came after them. The nearest item that's
// halfway down has to be one of those, and their scores rise, so a binary search finds it.
fn reaches_left(scores: [F64], starts: [Size], prominences: [F64]) -> List<F64> {
  var reaches = List<F64>(), lows = List<Size>()
  for at, height in scores {
    if reaches.size == starts.size { break }

    while lows.last() is some(low) and scores[low] >= height { _ = lows.pop() }
    lows.push(at)

    if at == starts[reaches.size] {
      prominence = prominences[reaches.size]
      count = lows.partition_point(low => depth(scores[low], height, prominence) >= 0.5)
      reaches.push(
        if count == 0 { F64(at) } else { reach_to(scores, at, prominence, lows[count - 1]) }
      )
    }
  }

  reaches
}

// The distance from a peak to where the line from `outer` to the next item is halfway down.
fn reach_to(scores: [F64], peak: Size, prominence: F64, outer: Size) -> F64 {
  inner = outer + 1
  inner_depth = depth(scores[inner], scores[peak], prominence)
  outer_depth = depth(scores[outer], scores[peak], prominence)
  F64(peak - inner) + (0.5 - inner_depth) / (outer_depth - inner_depth)
}
