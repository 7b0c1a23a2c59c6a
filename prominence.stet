// Measures every peak's prominence in two sweeps, one for each side.

part proofs/prominence

import ./rules {
  SlowWalk, are_ascending, are_finite, passing, slow_prominence, walk_left, walk_right,
}
import ./mirror
import ./tops { Ends }

// What's seen on a walk away from a peak, which stops short of the first higher score.
data Walk { lowest: F64, meets_higher: Bool }

// The items that a walk to the left covers: the score that it starts from, and the lowest one.
data Stretch { height: F64, lowest: F64 }

// Returns the prominence at each of the positions, which have to be in ascending order.
internal fn measure(scores: [F64], positions: [Size], ends: Ends) -> List<F64> {
  proved require are_finite(scores) and are_ascending(positions, scores.size)
  claim result.size == positions.size
  claim every k, at in positions { result[k] == slow_prominence(scores, at, ends) }

  left = walks_left(scores, positions)
  right = walks_left(scores.reversed(), mirror.positions(positions, scores.size))
  prove every k, at in positions {
    agrees(right[positions.size - 1 - k], walk_right(scores, at, scores[at]))
  } by {
    mirrored_walk(scores, at, scores[at])
  }

  List.filled_by(positions.size, k => {
    scores[positions[k]] - base(left[k], right[positions.size - 1 - k], ends)
  })
}

// The score that a peak's prominence is measured from.
fn base(left: Walk, right: Walk, ends: Ends) -> F64 {
  // Where the sequence was cut off, there may be higher ground just out of sight.
  left_is_saddle = left.meets_higher or ends == :cut_off
  right_is_saddle = right.meets_higher or ends == :cut_off

  match (left_is_saddle, right_is_saddle) {
    (true, true) => max(left.lowest, right.lowest)
    (true, false) => left.lowest
    (false, true) => right.lowest
    (false, false) => min(left.lowest, right.lowest)
  }
}

// The stack divides the items so far into stretches, each lower than the one before. A walk that
// can enter a stretch can cross all of it, so it takes the stretch over in one step. Each item is
// pushed once and popped at most once, which makes the sweep linear.
fn walks_left(scores: [F64], starts: [Size]) -> List<Walk> {
  proved require are_finite(scores) and are_ascending(starts, scores.size)
  claim result.size == starts.size
  claim every k, at in starts { agrees(result[k], walk_left(scores, at, scores[at])) }
  claim drop_last.calls.size <= scores.size

  var walks = List<Walk>(), stack = List<Stretch>()
  for at, height in scores {
    // Each item so far has either been dropped once or is still on the stack.
    invariant drop_last.calls.size + stack.size == at
    invariant walks.size <= starts.size and (walks.size == starts.size or at <= starts[walks.size])
    invariant every k, walk in walks {
      agrees(walk, walk_left(scores, starts[k], scores[starts[k]]))
    }

    invariant every stretch in stack { stretch.height.is_finite() and stretch.lowest.is_finite() }
    invariant every limit: F64 {
      if limit.is_finite() { walk_over(stack, limit) == walk_left(scores, at - 1, limit) }
    }

    if walks.size == starts.size { break }

    var lowest = height
    while stack.last() is some(stretch) and stretch.height <= height {
      invariant lowest.is_finite() and lowest <= height
      invariant every each in stack { each.height.is_finite() and each.lowest.is_finite() }
      invariant every limit: F64 {
        if limit.is_finite() and limit >= height {
          passing(lowest, walk_over(stack, limit)) == walk_left(scores, at, limit)
        }
      }

      if stretch.lowest < lowest { lowest = stretch.lowest }
      drop_last(edit stack)
    }

    if at == starts[walks.size] {
      walks.push(Walk { lowest, meets_higher: not stack.is_empty() })
    }

    stack.push(Stretch { height, lowest })
  }

  walks
}

// This is a function so that a claim can count the passes of the inner loop. It's inline so
// that an importer can still see that the loop ends.
inline fn drop_last(edit stack: List<Stretch>) { _ = stack.pop() }

spec fn agrees(walk: Walk, slow: SlowWalk) -> Bool {
  walk.lowest == slow.lowest and walk.meets_higher == slow.meets_higher
}

// A walk to the left that takes a stretch at a time.
spec fn walk_over(stack: [Stretch], height: F64) -> SlowWalk {
  stretch = stack.last() else return SlowWalk { lowest: height, meets_higher: false }
  if stretch.height > height { return SlowWalk { lowest: height, meets_higher: true } }
  passing(stretch.lowest, walk_over(stack[..stack.size - 1], height))
}
