// Why a walk to the left in the mirror is a walk to the right.
part of prominence

proof fn mirrored_walk(scores: [F64], at: Int, height: F64) {
  decreases scores.size - at
  claim identical(
    walk_left(scores.reversed(), scores.size - 1 - at, height),
    walk_right(scores, at, height),
  )

  if 0 <= at < scores.size { mirrored_walk(scores, at + 1, height) }
}
