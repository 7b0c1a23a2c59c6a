// Measures every peak's prominence in two sweeps, one for each side.

import ./mirror
import ./tops { Ends }

// What's seen on a walk away from a peak, which stops short of the first higher score.
data Walk { lowest: F64, meets_higher: Bool }

// The items that a walk to the left covers: the score that it starts from, and the lowest one.
data Stretch { height: F64, lowest: F64 }

// Returns the prominence at each of the positions, which have to be in ascending order.
pub fn measure(scores: [F64], positions: [Size], ends: Ends) -> List<F64> {
  left = walks_left(scores, positions)
  right = walks_left(scores.reversed(), mirror.positions(positions, scores.size))
  List.filled_by(positions.size, k => {
    scores[positions[k]] - base(left[k], right[positions.size - 1 - k], ends)
  })
}

// The score that a peak's prominence is measured from.
fn base(left: Walk, right: Walk, ends: Ends) -> F64 {
  // Where the sequence was cut off, there may be higher ground just out of sight.
  left_is_saddle = left.meets_higher or ends == :cut_off
  right_is_saddle = right.meets_higher or ends == :cut_off

  match (left_is_saddle, right_is_saddle) {
    (true, true) => max(left.lowest, right.lowest)
    (true, false) => left.lowest
    (false, true) => right.lowest
    (false, false) => min(left.lowest, right.lowest)
  }
}

// The stack divides the items so far into stretches, each lower than the one before. A walk that
// can enter a stretch can cross all of it, so it takes the stretch over in one step. Each item is
// pushed once and popped at most once, which makes the sweep linear.
fn walks_left(scores: [F64], starts: [Size]) -> List<Walk> {
  var walks = List<Walk>(), stack = List<Stretch>()
  for at, height in scores {
    if walks.size == starts.size { break }

    var lowest = height
    while stack.last() is some(stretch) and stretch.height <= height {
      if stretch.lowest < lowest { lowest = stretch.lowest }
      _ = stack.pop()
    }

    if at == starts[walks.size] {
      walks.push(Walk { lowest, meets_higher: not stack.is_empty() })
    }

    stack.push(Stretch { height, lowest })
  }

  walks
}
