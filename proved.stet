// This file is only here for its proofs. A generic function is proved for the types and closures
// that it's called with, so these call the generic ones.
import ./peaks { Options, Peak }

pub data Sample { label: Text, value: F64 }

pub proof fn items_only_matter_by_their_scores(samples: [Sample], options: Options) {
  claim if peaks.find_in_scores(samples.map(sample => sample.value), options) returns found {
    identical(peaks.find(samples, sample => sample.value, options), found)
  }

  claim if peaks.find_in_scores(samples.map(sample => sample.value), options) fails problem {
    peaks.find(samples, sample => sample.value, options) fails problem
  }
}

pub proof fn valleys_are_the_peaks_of_negated_scores(samples: [Sample], options: Options) {
  claim if peaks.find(samples, sample => -sample.value, options) returns found {
    identical(peaks.find_valleys(samples, sample => sample.value, options), found)
  }

  claim if peaks.find(samples, sample => -sample.value, options) fails problem {
    peaks.find_valleys(samples, sample => sample.value, options) fails problem
  }
}

pub type Search = for_peaks | for_valleys

// An item that the scoring function may fail on.
pub data Reading { id: Int, value: F64? }
pub data Unreadable { id: Int }

// Runs a search, and lists the ids of the readings that it scores.
pub fn scores_each_item_once(
  search: Search,
  readings: [Reading],
  options: Options,
  edit scored: List<Int>,
) -> List<Peak> {
  require scored.is_empty()
  claim never panics
  claim terminates

  spec ids = readings.map(reading => reading.id)

  // Scoring goes in order and stops at its first failure, which comes before any other problem.
  claim if readings.find_where(reading => reading.value is none) is some(at) {
    scored == ids[..at + 1] and fails Unreadable { id } and id == ids[at]
  } else {
    scored == ids and not fails Unreadable { .. }
  }

  match search {
    :for_peaks => peaks.find(readings, reading => score(reading, edit scored), options)
    :for_valleys => peaks.find_valleys(readings, reading => score(reading, edit scored), options)
  }
}

fn score(reading: Reading, edit scored: List<Int>) -> F64 {
  scored.push(reading.id)
  reading.value else fail Unreadable { id: reading.id }
}
