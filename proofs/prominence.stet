// Why the two sweeps' walks are the slow walks to the left and, in the mirror, to the right.
part of prominence

proof fn stopping_walk(scores: [F64], at: Int, height: F64) {
  decreases at + 1
  claim identical(walk_back(scores, at, height, :stops), walk_left(scores, at, height))

  if 0 <= at < scores.size { stopping_walk(scores, at - 1, height) }
}

proof fn mirrored_walk(scores: [F64], at: Int, height: F64) {
  decreases scores.size - at
  claim identical(
    walk_back(scores.reversed(), scores.size - 1 - at, height, :passes),
    walk_right(scores, at, height),
  )

  if 0 <= at < scores.size { mirrored_walk(scores, at + 1, height) }
}
