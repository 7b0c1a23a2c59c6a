// Times the package on ten million scores, in shapes that make simpler methods quadratic.
import peaks { Options }
import random

type Shape =
  | noise
  | waves
  | rising_saw
  | falling_saw
  | equal_saw
  | rough_hill
  | growing_saw
  | arched_comb
  | mesa

fn scores_of(shape: Shape, size: Size) -> List<F64> {
  var rng = random.new(1)
  List.filled_by(size, at => {
    tooth = F64(at % 2) * 3.0
    match shape {
      :noise => rng.float()
      :waves => (F64(at) / 500.0).sin()
      :rising_saw => tooth + F64(at)
      :falling_saw => tooth - F64(at)
      // Every tooth is as high as the rest, so each is nearly as wide as the whole sequence.
      :equal_saw => if at == 0 or at == size - 1 { -100.0 } else { tooth }
      :rough_hill => tooth - F64((at - size / 2).abs())
      // Each tooth outranks all those before it, so ranking has to reverse them.
      :growing_saw => tooth * F64(at)
      // The gaps between these equal teeth get shallower toward the middle, and none is halfway
      // down, so the search for an edge has to get past all of them.
      :arched_comb => {
        if at == 0 or at == size - 1 {
          -2.0 * F64(size)
        } else if at % 2 == 1 {
          1.0
        } else {
          -F64((at - size / 2).abs())
        }
      }
      :mesa => if at == 0 or at == size - 1 { 0.0 } else { 1.0 }
    }
  })
}

fn main() {
  for shape in Shape.all {
    scores = scores_of(shape, 10_000_000)
    for min_distance in [0, 1000] {
      start = Clock.monotonic()
      found = peaks.find_in_scores(scores, Options { min_distance })
      elapsed = Clock.monotonic() - start
      Console.print(
        "{shape.name}, min_distance {min_distance}: {found.size} peaks in {elapsed.ms()} ms"
      )
    }
  }
}
