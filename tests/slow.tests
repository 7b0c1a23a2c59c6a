// A slow version of the package, which model.tests compares it with. It's written from the spec,
// and shares nothing but types with the package or with its spec functions.
import peaks { AxisProblem, Ends }

pub data Found { position: Int, first: Int, last: Int, prominence: F64 }

// Returns every peak, from left to right.
pub fn find(scores: [F64], ends: Ends) -> List<Found> {
  var found = List<Found>()
  for position, height in scores {
    var first = position, last = position
    while scores.get(first - 1) == height { first -= 1 }
    while scores.get(last + 1) == height { last += 1 }
    if position != first + (last - first) / 2 { continue }

    neighbors = [first - 1, last + 1].filter_map(at => scores.get(at))
    needed = if ends == :cut_off { 2 } else { 1 }
    if neighbors.size < needed or neighbors.any(score => score > height) { continue }

    found.push(Found { position, first, last, prominence: prominence_at(scores, position, ends) })
  }

  found
}

fn prominence_at(scores: [F64], at: Int, ends: Ends) -> F64 {
  var saddles = List<F64>()
  for step in [-1, 1] {
    (lowest, is_higher) = walk(scores, at, step)
    if is_higher or ends == :cut_off { saddles.push(lowest) }
  }

  scores[at] - (saddles.max() else scores.min() else panic("a peak has a score"))
}

// Returns the lowest score on a walk from a peak, and whether the walk came to higher ground. To
// the left, that includes a score that's just as high, once the walk has come down from its own
// top.
fn walk(scores: [F64], from: Int, step: Int) -> (F64, Bool) {
  var lowest = scores[from], at = from
  while scores.get(at) is some(score) {
    is_earlier_twin = step == -1 and score == scores[from] and lowest < scores[from]
    if score > scores[from] or is_earlier_twin { return (lowest, true) }
    lowest = min(lowest, score)
    at += step
  }

  (lowest, false)
}

// Returns the indexes of the peaks that a search keeps. A minimum width goes by the reported width
// to the last bit, where the slow edges may differ, so the caller supplies the widths.
pub fn select(
  all: [Found],
  widths: [F64],
  min_width: F64,
  min_prominence: F64,
  are_apart: fn(Found, Found) -> Bool,
) -> List<Int> {
  wide = List.filled_by(all.size, k => k).filter(k => not (widths[k] < min_width))
  winners = spaced(wide.map(k => all[k]), are_apart)

  // The threshold comes last here, so this also tests that raising it only removes peaks.
  wide.filter(k => winners.has(all[k]) and all[k].prominence >= min_prominence)
}

// Keeps the best peak that's left and discards those near it, until none are left.
fn spaced(found: [Found], are_apart: fn(Found, Found) -> Bool) -> List<Found> {
  var waiting = copy found, kept = List<Found>()
  while not waiting.is_empty() {
    var best = 0
    for k, peak in waiting {
      if peak.prominence > waiting[best].prominence { best = k }
    }

    winner = waiting.remove(best)
    kept.push(winner)
    waiting.retain(peak => are_apart(peak, winner))
  }

  kept
}

// Walks from a peak until it has fallen by half its prominence, or the sequence ends.
pub fn edge(scores: [F64], peak: Found, step: Int) -> F64 {
  var at = peak.position
  while scores.get(at + step) is some(next) {
    fallen = (scores[peak.position] - scores[at]) / peak.prominence
    fallen_next = (scores[peak.position] - next) / peak.prominence
    if fallen_next >= 0.5 {
      return F64(at) + F64(step) * (0.5 - fallen) / (fallen_next - fallen)
    }

    at += step
  }

  F64(at)
}

pub fn location(coordinates: [F64], peak: Found) -> F64 {
  (coordinates[peak.first] + coordinates[peak.last]) / 2.0
}

// Adds up as much of each step as lies before a place.
pub fn coordinate_at(coordinates: [F64], place: F64) -> F64 {
  var total = coordinates[0]
  for at in 1..coordinates.size {
    total += (place - F64(at - 1)).clamp(0.0, 1.0) * (coordinates[at] - coordinates[at - 1])
  }

  total
}

pub fn problem_with(coordinates: [F64]) -> AxisProblem? {
  for at, coordinate in coordinates {
    if not coordinate.is_finite() { return :coordinate_not_finite(at) }
    so_far = coordinates[..at + 1]
    if not so_far.is_sorted() and not so_far.reversed().is_sorted() {
      return :coordinate_turns_back(at)
    }
  }

  overflows = coordinates.any(a => coordinates.any(b => not (a - b).is_finite()))
  if overflows { :coordinates_too_far_apart } else { none }
}
