// Compares the package with the slow version in slow.tests.
import peaks { AxisOptions, AxisPeak, AxisProblem, Ends, Options, Peak }
import random
import ./helpers { Level }
import ./slow { Found }

// Checks every peak's measurements, and then that the options keep the right ones unchanged.
fn compare(scores: [F64], options: Options) {
  Options { min_prominence, min_distance, ends, min_width } = options
  all = peaks.find_in_scores(scores, Options { ends })
  model = slow.find(scores, ends)
  expect all.size == model.size
  for k, peak in all { expect_measured(peak, model[k], scores) }

  kept = slow.select(model, all.map(peak => peak.width), min_width, min_prominence, (a, b) => {
    (a.position - b.position).abs() >= min_distance
  })

  expect peaks.find_in_scores(scores, options) == kept.map(k => all[k])
}

// The coordinates have to be small and in quarters, so that locations are exact.
fn compare_on_axis(scores: [F64], coordinates: [F64], options: AxisOptions) {
  AxisOptions { min_prominence, min_distance, ends, min_width } = options
  all = peaks.find_in_scores_on_axis(scores, coordinates, AxisOptions { ends })
  model = slow.find(scores, ends)
  expect all.size == model.size
  for k, peak in all { expect_measured_on_axis(peak, model[k], scores, coordinates) }

  kept = slow.select(model, all.map(peak => peak.width), min_width, min_prominence, (a, b) => {
    (slow.location(coordinates, a) - slow.location(coordinates, b)).abs() >= min_distance
  })

  expect peaks.find_in_scores_on_axis(scores, coordinates, options) == kept.map(k => all[k])
}

fn expect_measured(peak: Peak, model: Found, scores: [F64]) {
  Peak { position, first, last, prominence, .. } = peak
  expect Found { position, first, last, prominence } == model

  // The two add the same distances in different orders, so their last bits can differ.
  left = slow.edge(scores, model, -1)
  right = slow.edge(scores, model, 1)
  expect (peak.left_edge - left).abs() < 1e-11 and (peak.right_edge - right).abs() < 1e-11
  expect (peak.width - (right - left)).abs() < 1e-11
  expect 0.0 <= peak.left_edge <= F64(first)
  expect F64(last) <= peak.right_edge <= F64(scores.size - 1)
}

fn expect_measured_on_axis(peak: AxisPeak, model: Found, scores: [F64], coordinates: [F64]) {
  AxisPeak { position, first, last, prominence, .. } = peak
  expect Found { position, first, last, prominence } == model

  left = slow.coordinate_at(coordinates, slow.edge(scores, model, -1))
  right = slow.coordinate_at(coordinates, slow.edge(scores, model, 1))
  expect peak.location == slow.location(coordinates, model)
  expect peak.left_edge.is_near(left, 1e-11) and peak.right_edge.is_near(right, 1e-11)
  expect peak.width.is_near((right - left).abs(), 1e-11)
  expect peak.centre.is_near((left + right) / 2.0, 1e-11)
}

// Expects the coordinates to be refused if they're bad, and otherwise to do no harm.
fn try_coordinates(scores: [F64], coordinates: [F64], ends: Ends) {
  found = peaks.find_in_scores_on_axis(scores, coordinates, AxisOptions {
    ends,
  }) catch AxisProblem(problem) {
    expect slow.problem_with(coordinates) == problem
    return
  }

  expect slow.problem_with(coordinates) is none
  plain = peaks.find_in_scores(scores, Options { ends })
  expect found.map(peak => (peak.position, peak.first, peak.last, peak.prominence))
    == plain.map(peak => (peak.position, peak.first, peak.last, peak.prominence))

  for peak in found {
    expect peak.width.is_finite() and peak.width >= 0.0
    for inner in [peak.location, peak.centre] {
      row = [coordinates[0], peak.left_edge, inner, peak.right_edge, coordinates[scores.size - 1]]
      expect row.all(place => place.is_finite()) and (row.is_sorted() or row.reversed().is_sorted())
    }
  }

  best_only = AxisOptions { min_distance: F64.infinity(), ends }
  expect peaks.find_in_scores_on_axis(scores, coordinates, best_only)
    == peaks.ranked_on_axis(found).first_items(1)
}

test "every sequence of up to six scores on four levels agrees with the slow way" {
  options = Options {
    min_distance: each(0, 3),
    ends: each(Ends.all),
    min_width: each(0.0, 1.0, 1.5),
  }

  for size in 0..=6 {
    for code in 0..1 << (2 * size) {
      compare(List.filled_by(size, at => F64((code >> (2 * at)) & 3)), options)
    }
  }
}

test "every sequence of up to five extreme scores agrees with the slow way" {
  half = F64.max_value() / 2.0
  tiniest = F64.from_bits(1)
  levels = [-half, -1.0, -0.0, 0.0, tiniest, 2.0 * tiniest, F64.from_bits(half.bits() - 1), half]
  options = Options { ends: each(Ends.all) }
  for size in 0..=5 {
    for code in 0..1 << (3 * size) {
      compare(List.filled_by(size, at => levels[(code >> (3 * at)) & 7]), options)
    }
  }
}

test "coarse scores agree with the slow way" (
  levels: List<Level>,
  threshold: Level,
  min_distance: Level,
  ends: Ends,
  half_items: Level,
) {
  compare(levels.map(level => F64(level)), Options {
    min_prominence: F64(threshold),
    min_distance,
    ends,
    min_width: each(0.0, F64(half_items) / 2.0),
  })
}

test "a long random walk agrees with the slow way" {
  var rng = random.new(each(1, 2, 3)), scores = [0.0].list()
  for at in 0..1500 { scores.push(scores[at] + F64(rng.below(7) - 3)) }
  compare(scores, Options {
    min_distance: each(0, 5, 60),
    ends: each(Ends.all),
    min_width: each(0.0, 2.5),
  })
}

type Float = ordinary(F64) | largest | most_negative | tiniest

table Float.value(self) -> F64 {
  :ordinary(value) => value
  :largest         => F64.max_value()
  :most_negative   => -F64.max_value()
  :tiniest         => F64.from_bits(1)
}

test "any floats agree with the slow way, or are refused" (
  floats: List<Float>,
  min_distance: Int,
  ends: Ends,
) {
  scores = floats.map(float => float.value())
  options = Options { min_distance, ends }
  if scores.find_where(score => not score.is_finite()) is some(at) {
    expect peaks.find_in_scores(scores, options) fails :not_finite(at)
  } else if scores.any(a => scores.any(b => not (a - b).is_finite())) {
    expect peaks.find_in_scores(scores, options) fails :range_too_wide
  } else {
    compare(scores, options)
  }
}

test "every five scores on three levels, with every three sizes of step, agree with the slow way" {
  options = AxisOptions { min_distance: each(0.0, 0.25, 1.25), ends: each(Ends.all) }
  direction = each(1.0, -1.0)
  for steps in 0..81 {
    var coordinates = [-0.5].list()
    for at in 0..4 {
      coordinates.push(coordinates[at] + direction * [0.0, 0.25, 1.0][steps / (3).pow(at) % 3])
    }

    for code in 0..243 {
      compare_on_axis(List.filled_by(5, at => F64(code / (3).pow(at) % 3)), coordinates, options)
    }
  }
}

test "coarse scores and steps agree with the slow way, with a minimum width" (
  items: List<(Level, Level)>,
  threshold: Level,
  min_distance: Level,
  quarters: Level,
  ends: Ends,
) {
  direction = each(1.0, -1.0)
  scores = items.map(item => F64(item.0))
  steps = items.map(item => direction * F64(item.1) / 4.0)
  compare_on_axis(scores, List.filled_by(steps.size, at => steps[..at].sum()), AxisOptions {
    min_prominence: F64(threshold),
    min_distance: F64(min_distance),
    ends,
    min_width: F64(quarters) / 4.0,
  })
}

test "a long random walk with uneven steps agrees with the slow way" {
  direction = each(1.0, -1.0)
  var rng = random.new(each(1, 2, 3)), scores = [0.0].list(), coordinates = [-100.0].list()
  for at in 0..800 {
    scores.push(scores[at] + F64(rng.below(7) - 3))
    coordinates.push(coordinates[at] + direction * F64(rng.below(3) * rng.below(8)) / 4.0)
  }

  compare_on_axis(scores, coordinates, AxisOptions {
    min_prominence: each(0.0, 3.0),
    min_distance: each(0.0, 0.5, 5.0, 60.0, F64.infinity()),
    ends: each(Ends.all),
    min_width: each(0.0, 2.0),
  })
}

test "every four extreme coordinates give measurements that are in range, or are refused" {
  most = F64.max_value()
  tiniest = F64.from_bits(1)
  levels = [-most, -most / 2.0, -0.0, 0.0, tiniest, 3.0 * tiniest, most / 2.0, most]
  scores = each([0.0, 3.0, 3.0, 1.0], [5.0, 0.0, 7.0, -4.0], [0.0, 9.0, 6.0, 7.0])
  ends = each(Ends.all)
  for code in 0..1 << 12 {
    try_coordinates(scores, List.filled_by(4, at => levels[(code >> (3 * at)) & 7]), ends)
  }
}

test "any coordinates give measurements that are in range, or are refused" (
  items: List<(Level, Float)>,
  ends: Ends,
) {
  scores = items.map(item => F64(item.0))
  coordinates = items.map(item => item.1.value())
  try_coordinates(scores, coordinates, ends)

  rising = coordinates.filter(coordinate => coordinate.is_finite()).sorted()
  try_coordinates(scores[..rising.size], rising, ends)
  try_coordinates(scores[..rising.size], rising.reversed(), ends)
}
