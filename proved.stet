// This file is only here for its proofs. A generic function is proved for the types and closures
// that it's called with, so these call the generic ones.
import ./peaks { AxisOptions, AxisPeak, Options, Peak }

pub data Sample { label: Text, value: F64 }

pub proof fn items_only_matter_by_their_scores(samples: [Sample], options: Options) {
  claim if peaks.find_in_scores(samples.map(sample => sample.value), options) returns found {
    identical(peaks.find(samples, sample => sample.value, options), found)
  }

  claim if peaks.find_in_scores(samples.map(sample => sample.value), options) fails problem {
    peaks.find(samples, sample => sample.value, options) fails problem
  }
}

pub proof fn valleys_are_the_peaks_of_negated_scores(samples: [Sample], options: Options) {
  claim if peaks.find(samples, sample => -sample.value, options) returns found {
    identical(peaks.find_valleys(samples, sample => sample.value, options), found)
  }

  claim if peaks.find(samples, sample => -sample.value, options) fails problem {
    peaks.find_valleys(samples, sample => sample.value, options) fails problem
  }
}

pub type Search = for_peaks | for_valleys

// An item that the scoring function may fail on.
pub data Reading { id: Int, value: F64? }
pub data Unreadable { id: Int }

// Runs a search, and lists the ids of the readings that it scores.
pub fn scores_each_item_once(
  search: Search,
  readings: [Reading],
  options: Options,
  edit scored: List<Int>,
) -> List<Peak> {
  require scored.is_empty()
  claim never panics
  claim terminates

  spec ids = readings.map(reading => reading.id)

  // Scoring goes in order and stops at its first failure, which comes before any other problem.
  claim if readings.find_where(reading => reading.value is none) is some(at) {
    scored == ids[..at + 1] and fails Unreadable { id } and id == ids[at]
  } else {
    scored == ids and not fails Unreadable { .. }
  }

  match search {
    :for_peaks => peaks.find(readings, reading => score(reading, edit scored), options)
    :for_valleys => peaks.find_valleys(readings, reading => score(reading, edit scored), options)
  }
}

fn score(reading: Reading, edit scored: List<Int>) -> F64 {
  scored.push(reading.id)
  reading.value else fail Unreadable { id: reading.id }
}

pub data Point { label: Text, value: F64, metres: F64 }

// A search of items gives what a search of their scores and coordinates does. For valleys, those
// are the negated scores.
pub fn items_only_matter_by_their_two_numbers(
  search: Search,
  points: [Point],
  options: AxisOptions,
) -> List<AxisPeak> {
  spec scores = points.map(point => if search == :for_peaks { point.value } else { -point.value })
  spec coordinates = points.map(point => point.metres)

  claim if peaks.find_in_scores_on_axis(scores, coordinates, options) returns found {
    succeeds and identical(result, found)
  }

  claim if peaks.find_in_scores_on_axis(scores, coordinates, options) fails problem {
    fails problem
  }

  match search {
    :for_peaks => peaks.find_on_axis(points, at => at.value, at => at.metres, options)
    :for_valleys => peaks.find_valleys_on_axis(points, at => at.value, at => at.metres, options)
  }
}

// An item that either function may fail on.
pub data Fix { id: Int, value: F64?, metres: F64? }
pub data Unplaced { id: Int }

// Runs a search on an axis, and lists the ids of the fixes that it scores and that it locates.
pub fn locates_each_item_once(
  search: Search,
  fixes: [Fix],
  options: AxisOptions,
  edit scored: List<Int>,
  edit located: List<Int>,
) -> List<AxisPeak> {
  require scored.is_empty(), located.is_empty()
  claim never panics
  claim terminates

  spec ids = fixes.map(fix => fix.id)

  // The first failure ends the search, so where each list stops shows that the calls alternate.
  claim if fixes.find_where(fix => fix.value is none or fix.metres is none) is some(at) {
    scored == ids[..at + 1]
      and if fixes[at].value is none {
        located == ids[..at] and fails Unreadable { id } and id == ids[at]
      } else {
        located == ids[..at + 1] and fails Unplaced { id } and id == ids[at]
      }
  } else {
    scored == ids
      and located == ids
      and not (fails Unreadable { .. })
      and not (fails Unplaced { .. })
  }

  match search {
    :for_peaks => peaks.find_on_axis(
      fixes,
      fix => score_fix(fix, edit scored),
      fix => locate(fix, edit located),
      options,
    )
    :for_valleys => peaks.find_valleys_on_axis(
      fixes,
      fix => score_fix(fix, edit scored),
      fix => locate(fix, edit located),
      options,
    )
  }
}

fn score_fix(fix: Fix, edit scored: List<Int>) -> F64 {
  score(Reading { id: fix.id, value: fix.value }, edit scored)
}

fn locate(fix: Fix, edit located: List<Int>) -> F64 {
  located.push(fix.id)
  fix.metres else fail Unplaced { id: fix.id }
}
