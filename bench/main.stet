// Times the package on ten million scores, in shapes that make simpler methods quadratic.
import peaks { AxisOptions, Options }
import random

type Shape =
  | noise
  | waves
  | rising_saw
  | falling_saw
  | equal_saw
  | rough_hill
  | growing_saw
  | arched_comb
  | fading_comb
  | mesa

fn scores_of(shape: Shape, size: Size) -> List<F64> {
  var rng = random.new(1)
  List.filled_by(size, at => {
    tooth = F64(at % 2) * 3.0
    match shape {
      :noise => rng.float()
      :waves => (F64(at) / 500.0).sin()
      :rising_saw => tooth + F64(at)
      :falling_saw => tooth - F64(at)
      // Every tooth is as high as the rest, so a walk to the right from each one runs to the end.
      :equal_saw => if at == 0 or at == size - 1 { -100.0 } else { tooth }
      :rough_hill => tooth - F64((at - size / 2).abs())
      // Each tooth outranks all those before it, so ranking has to reverse them.
      :growing_saw => tooth * F64(at)
      // The gaps between these equal teeth get shallower toward the middle, and none is halfway
      // down the first tooth, so the search for its edge has to get past all of them.
      :arched_comb => {
        if at == 0 or at == size - 1 {
          -2.0 * F64(size)
        } else if at % 2 == 1 {
          1.0
        } else {
          -F64((at - size / 2).abs())
        }
      }
      // Each gap is a third as deep as the one before, so every tooth's right edge lies beyond the
      // later teeth and a long, faint dip. An F64's range hasn't room for many more such gaps.
      :fading_comb => {
        if at == size - 1 {
          -1e300
        } else if at >= 2400 {
          -1e-300
        } else if at % 2 == 1 {
          0.0
        } else {
          -((3.0).pow(F64(600 - at / 2)))
        }
      }
      :mesa => if at == 0 or at == size - 1 { 0.0 } else { 1.0 }
    }
  })
}

// Coordinates that rise by 1 for each item on average, and often repeat.
fn uneven_coordinates(size: Size) -> List<F64> {
  List.filled_by(size, at => F64(at / 4 * 4) + [0.0, 0.0, 0.5, 3.0][at % 4])
}

fn main() {
  for shape in Shape.all {
    scores = scores_of(shape, 10_000_000)
    for min_distance in [0, 1000] {
      report("{shape.name}, min_distance {min_distance}", () => {
        peaks.find_in_scores(scores, Options { min_distance }).size
      })
    }

    report("{shape.name}, min_width 1", () => {
      peaks.find_in_scores(scores, Options { min_width: 1.0 }).size
    })

    coordinates = uneven_coordinates(scores.size)
    for min_distance in [0.0, 1000.0] {
      report("{shape.name} on an axis, min_distance {min_distance}", () => {
        peaks.find_in_scores_on_axis(scores, coordinates, AxisOptions { min_distance }).size
      })
    }

    report("{shape.name} on an axis, min_width 0.1", () => {
      peaks.find_in_scores_on_axis(scores, coordinates, AxisOptions { min_width: 0.1 }).size
    })
  }
}

fn report<E>(name: Str, count_peaks: fn() -> Int fails E) {
  start = Clock.monotonic()
  count = count_peaks()
  elapsed = Clock.monotonic() - start
  Console.print("{name}: {count} peaks in {elapsed.ms()} ms")
}
