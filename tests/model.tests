// Compares the package with a slow version that's written from the spec and shares none of its
// code.
import peaks { Ends, Options }
import random

data Found { position: Int, first: Int, last: Int, prominence: F64 }

// Returns the lowest score on a walk from a peak, and whether the walk came to higher ground. To
// the left, that includes a score that's just as high, once the walk has come down from its own
// top.
fn walk(scores: [F64], from: Int, step: Int) -> (F64, Bool) {
  var lowest = scores[from], at = from
  while scores.get(at) is some(score) {
    is_earlier_twin = step == -1 and score == scores[from] and lowest < scores[from]
    if score > scores[from] or is_earlier_twin { return (lowest, true) }
    lowest = min(lowest, score)
    at += step
  }

  (lowest, false)
}

fn slow_prominence(scores: [F64], at: Int, ends: Ends) -> F64 {
  var saddles = List<F64>()
  for step in [-1, 1] {
    (lowest, is_higher) = walk(scores, at, step)
    if is_higher or ends == :cut_off { saddles.push(lowest) }
  }

  scores[at] - (saddles.max() else scores.min() else panic("a peak has a score"))
}

fn slow_peaks(scores: [F64], options: Options) -> List<Found> {
  var found = List<Found>()
  for position, height in scores {
    var first = position, last = position
    while scores.get(first - 1) == height { first -= 1 }
    while scores.get(last + 1) == height { last += 1 }
    if position != first + (last - first) / 2 { continue }

    neighbors = [first - 1, last + 1].filter_map(at => scores.get(at))
    needed = if options.ends == :cut_off { 2 } else { 1 }
    if neighbors.size < needed or neighbors.any(score => score > height) { continue }

    prominence = slow_prominence(scores, position, options.ends)
    if prominence >= options.min_prominence {
      found.push(Found { position, first, last, prominence })
    }
  }

  found
}

// Keeps the best peak that's left and discards those near it, until none are left.
fn slow_spacing(found: [Found], min_distance: Int) -> List<Found> {
  var waiting = copy found, kept = List<Found>()
  while not waiting.is_empty() {
    var best = 0
    for k, peak in waiting {
      if peak.prominence > waiting[best].prominence { best = k }
    }

    winner = waiting.remove(best)
    kept.push(winner)
    waiting.retain(peak => (peak.position - winner.position).abs() >= min_distance)
  }

  found.filter(peak => kept.has(peak))
}

// Walks from a peak until it has fallen by half its prominence, or the sequence ends.
fn slow_edge(scores: [F64], peak: Found, step: Int) -> F64 {
  var at = peak.position
  while scores.get(at + step) is some(next) {
    fallen = (scores[peak.position] - scores[at]) / peak.prominence
    fallen_next = (scores[peak.position] - next) / peak.prominence
    if fallen_next >= 0.5 {
      return F64(at) + F64(step) * (0.5 - fallen) / (fallen_next - fallen)
    }

    at += step
  }

  F64(at)
}

fn compare(scores: [F64], options: Options) {
  fast = peaks.find_in_scores(scores, options)
  slow = slow_spacing(slow_peaks(scores, options), options.min_distance)
  expect fast.map(peak => Found {
    position: peak.position,
    first: peak.first,
    last: peak.last,
    prominence: peak.prominence,
  }) == slow

  // The two add the same distances in different orders, so their last bits can differ.
  for k, peak in fast {
    left = slow_edge(scores, slow[k], -1)
    right = slow_edge(scores, slow[k], 1)
    expect (peak.left_edge - left).abs() < 1e-11 and (peak.right_edge - right).abs() < 1e-11
    expect (peak.width - (right - left)).abs() < 1e-11
    expect 0.0 <= peak.left_edge <= F64(peak.first)
    expect F64(peak.last) <= peak.right_edge <= F64(scores.size - 1)
  }
}

test "every sequence of up to six scores on four levels agrees with the slow way" {
  options = Options { min_distance: each(0, 3), ends: each(Ends.all) }
  for size in 0..=6 {
    for code in 0..1 << (2 * size) {
      compare(List.filled_by(size, at => F64((code >> (2 * at)) & 3)), options)
    }
  }
}

test "every sequence of up to five extreme scores agrees with the slow way" {
  half = F64.max_value() / 2.0
  tiniest = F64.from_bits(1)
  levels = [-half, -1.0, -0.0, 0.0, tiniest, 2.0 * tiniest, F64.from_bits(half.bits() - 1), half]
  options = Options { ends: each(Ends.all) }
  for size in 0..=5 {
    for code in 0..1 << (3 * size) {
      compare(List.filled_by(size, at => levels[(code >> (3 * at)) & 7]), options)
    }
  }
}

// With so few levels, flat tops and ties are common.
type Level = Int where 0 <= it <= 7

test "coarse scores agree with the slow way" (
  levels: List<Level>,
  threshold: Level,
  min_distance: Level,
  ends: Ends,
) {
  compare(levels.map(level => F64(level)), Options {
    min_prominence: F64(threshold),
    min_distance,
    ends,
  })
}

test "a long random walk agrees with the slow way" {
  var rng = random.new(each(1, 2, 3)), scores = [0.0].list()
  for at in 0..1500 { scores.push(scores[at] + F64(rng.below(7) - 3)) }
  compare(scores, Options { min_distance: each(0, 5, 60), ends: each(Ends.all) })
}

type Float = ordinary(F64) | largest | most_negative | tiniest

table Float.value(self) -> F64 {
  :ordinary(value) => value
  :largest         => F64.max_value()
  :most_negative   => -F64.max_value()
  :tiniest         => F64.from_bits(1)
}

test "any floats agree with the slow way, or are refused" (
  floats: List<Float>,
  min_distance: Int,
  ends: Ends,
) {
  scores = floats.map(float => float.value())
  options = Options { min_distance, ends }
  if scores.find_where(score => not score.is_finite()) is some(at) {
    expect peaks.find_in_scores(scores, options) fails :not_finite(at)
  } else if scores.any(a => scores.any(b => not (a - b).is_finite())) {
    expect peaks.find_in_scores(scores, options) fails :range_too_wide
  } else {
    compare(scores, options)
  }
}
