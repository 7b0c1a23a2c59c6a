// Measures every peak's prominence in two sweeps, one for each side.

part proofs/prominence

import ./rules {
  SlowWalk, are_ascending, are_finite, passing, slow_prominence, walk_left, walk_right,
}
import ./mirror
import ./tops { Ends }

// What's seen on a walk away from a peak, which stops short of higher ground.
data Walk { lowest: F64, meets_higher: Bool }

// What a walk does at a score that's exactly as high as its peak.
type Tie = stops | passes

// The items that a walk to the left covers: the score that it starts from, and the lowest one.
data Stretch { height: F64, lowest: F64 }

// Returns the prominence of the top that begins at each of the positions, which have to be in
// ascending order.
internal fn measure(scores: [F64], positions: [Size], ends: Ends) -> List<F64> {
  proved require are_finite(scores) and are_ascending(positions, scores.size)
  claim result.size == positions.size
  claim every k, at in positions { result[k] == slow_prominence(scores, at, ends) }

  // The earlier of two equally high peaks counts as the higher. A flat top doesn't stop its own
  // walks, since the rest of it lies to the right.
  left = walks_left(scores, positions, :stops)
  right = walks_left(scores.reversed(), mirror.positions(positions, scores.size), :passes)
  prove every k, at in positions { agrees(left[k], walk_left(scores, at - 1, scores[at])) } by {
    stopping_walk(scores, at - 1, scores[at])
  }

  prove every k, at in positions {
    agrees(right[positions.size - 1 - k], walk_right(scores, at + 1, scores[at]))
  } by {
    mirrored_walk(scores, at + 1, scores[at])
  }

  List.filled_by(positions.size, k => {
    scores[positions[k]] - base(left[k], right[positions.size - 1 - k], ends)
  })
}

// The score that a peak's prominence is measured from.
fn base(left: Walk, right: Walk, ends: Ends) -> F64 {
  // Where the sequence was cut off, there may be higher ground just out of sight.
  left_is_saddle = left.meets_higher or ends == :cut_off
  right_is_saddle = right.meets_higher or ends == :cut_off

  match (left_is_saddle, right_is_saddle) {
    (true, true) => max(left.lowest, right.lowest)
    (true, false) => left.lowest
    (false, true) => right.lowest
    (false, false) => min(left.lowest, right.lowest)
  }
}

// The stack divides the items so far into stretches, none higher than the one before. A walk that
// can enter a stretch can cross all of it, so it takes the stretch over in one step. Each item is
// pushed once and popped at most once, which makes the sweep linear.
fn walks_left(scores: [F64], starts: [Size], tie: Tie) -> List<Walk> {
  proved require are_finite(scores) and are_ascending(starts, scores.size)
  claim result.size == starts.size
  claim every k, at in starts {
    agrees(result[k], walk_back(scores, at - 1, scores[at], tie))
  }

  claim drop_last.calls.size <= scores.size

  var walks = List<Walk>(), stack = List<Stretch>()
  for at, height in scores {
    // Each item so far has either been dropped once or is still on the stack.
    invariant drop_last.calls.size + stack.size == at
    invariant walks.size <= starts.size and (walks.size == starts.size or at <= starts[walks.size])
    invariant every k, walk in walks {
      agrees(walk, walk_back(scores, starts[k] - 1, scores[starts[k]], tie))
    }

    invariant every stretch in stack { stretch.height.is_finite() and stretch.lowest.is_finite() }
    invariant every limit: F64 {
      if limit.is_finite() {
        walk_over(stack, limit, tie) == walk_back(scores, at - 1, limit, tie)
      }
    }

    if walks.size == starts.size { break }

    // Only a walk that was asked for need stop at a tie, or a level run would pile up on the stack.
    is_start = at == starts[walks.size]
    tie_here: Tie = if is_start { tie } else { :passes }

    var lowest = height
    while stack.last() is some(stretch) and not is_higher(stretch.height, height, tie_here) {
      invariant lowest.is_finite() and lowest <= height
      invariant every each in stack { each.height.is_finite() and each.lowest.is_finite() }
      invariant every limit: F64 {
        if limit.is_finite() and (limit > height or (limit == height and tie_here == tie)) {
          passing(lowest, walk_over(stack, limit, tie))
            == passing(height, walk_back(scores, at - 1, limit, tie))
        }
      }

      if stretch.lowest < lowest { lowest = stretch.lowest }
      drop_last(edit stack)
    }

    if is_start {
      walks.push(Walk { lowest, meets_higher: not stack.is_empty() })
    }

    stack.push(Stretch { height, lowest })
  }

  walks
}

// Whether a score is higher ground, for a walk from this height.
fn is_higher(score: F64, height: F64, tie: Tie) -> Bool {
  if tie == :stops { score >= height } else { score > height }
}

// This is a function so that a claim can count the passes of the inner loop. It's inline so
// that an importer can still see that the loop ends.
inline fn drop_last(edit stack: List<Stretch>) { _ = stack.pop() }

spec fn agrees(walk: Walk, slow: SlowWalk) -> Bool {
  walk.lowest == slow.lowest and walk.meets_higher == slow.meets_higher
}

// A walk to the left that takes an item at a time, and treats ties in either way.
spec fn walk_back(scores: [F64], at: Int, height: F64, tie: Tie) -> SlowWalk {
  decreases at + 1
  claim not (height < result.lowest)

  score = scores.get(at) else return SlowWalk { lowest: height, meets_higher: false }
  if is_higher(score, height, tie) { return SlowWalk { lowest: height, meets_higher: true } }
  passing(score, walk_back(scores, at - 1, height, tie))
}

// The same walk, a stretch at a time.
spec fn walk_over(stack: [Stretch], height: F64, tie: Tie) -> SlowWalk {
  stretch = stack.last() else return SlowWalk { lowest: height, meets_higher: false }
  if is_higher(stretch.height, height, tie) {
    return SlowWalk { lowest: height, meets_higher: true }
  }

  passing(stretch.lowest, walk_over(stack[..stack.size - 1], height, tie))
}
