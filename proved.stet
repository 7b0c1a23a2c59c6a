// This file is only here for its proofs. A generic function is proved for the types and closures
// that it's called with, so these call the generic ones.
import ./peaks { AxisOptions, AxisPeak, Options, Peak }

pub type Search = for_peaks | for_valleys

// An item that can always be scored and located.
pub data Sample { label: Text, value: F64, metres: F64 }

// An item that either function may fail on, and their failures.
pub data Reading { id: Int, value: F64?, metres: F64? }
pub data Unreadable { id: Int }
pub data Unplaced { id: Int }

// A search of items gives what a search of their scores does. For valleys, those are the negated
// scores.
pub fn items_only_matter_by_their_scores(
  search: Search,
  samples: [Sample],
  options: Options,
) -> List<Peak> {
  spec scores = samples.map(sample => sample.height_for(search))

  claim if peaks.find_in_scores(scores, options) returns found {
    succeeds and identical(result, found)
  }

  claim if peaks.find_in_scores(scores, options) fails problem { fails problem }

  match search {
    :for_peaks => peaks.find(samples, sample => sample.value, options)
    :for_valleys => peaks.find_valleys(samples, sample => sample.value, options)
  }
}

// The same on an axis, where an item also has a coordinate.
pub fn items_only_matter_by_their_two_numbers(
  search: Search,
  samples: [Sample],
  options: AxisOptions,
) -> List<AxisPeak> {
  spec scores = samples.map(sample => sample.height_for(search))
  spec coordinates = samples.map(sample => sample.metres)

  claim if peaks.find_in_scores_on_axis(scores, coordinates, options) returns found {
    succeeds and identical(result, found)
  }

  claim if peaks.find_in_scores_on_axis(scores, coordinates, options) fails problem {
    fails problem
  }

  match search {
    :for_peaks =>
      peaks.find_on_axis(samples, sample => sample.value, sample => sample.metres, options)
    :for_valleys =>
      peaks.find_valleys_on_axis(samples, sample => sample.value, sample => sample.metres, options)
  }
}

// Runs a search, and lists the ids of the readings that it scores.
pub fn scores_each_item_once(
  search: Search,
  readings: [Reading],
  options: Options,
  edit scored: List<Int>,
) -> List<Peak> {
  require scored.is_empty()
  claim never panics
  claim terminates

  spec ids = readings.map(reading => reading.id)

  // Scoring goes in order and stops at its first failure, which comes before any other problem.
  claim if readings.find_where(reading => reading.value is none) is some(at) {
    scored == ids[..at + 1] and fails Unreadable { id } and id == ids[at]
  } else {
    scored == ids and not fails Unreadable { .. }
  }

  match search {
    :for_peaks => peaks.find(readings, reading => score(reading, edit scored), options)
    :for_valleys => peaks.find_valleys(readings, reading => score(reading, edit scored), options)
  }
}

// Runs a search on an axis, and lists the ids of the readings that it scores and that it locates.
pub fn locates_each_item_once(
  search: Search,
  readings: [Reading],
  options: AxisOptions,
  edit scored: List<Int>,
  edit located: List<Int>,
) -> List<AxisPeak> {
  require scored.is_empty(), located.is_empty()
  claim never panics
  claim terminates

  spec ids = readings.map(reading => reading.id)

  // The first failure ends the search, so where each list stops shows that the calls alternate.
  claim if readings.find_where(reading => reading.value is none or reading.metres is none)
      is some(at) {
    scored == ids[..at + 1]
      and if readings[at].value is none {
        located == ids[..at] and fails Unreadable { id } and id == ids[at]
      } else {
        located == ids[..at + 1] and fails Unplaced { id } and id == ids[at]
      }
  } else {
    scored == ids
      and located == ids
      and not (fails Unreadable { .. })
      and not (fails Unplaced { .. })
  }

  match search {
    :for_peaks => peaks.find_on_axis(
      readings,
      reading => score(reading, edit scored),
      reading => locate(reading, edit located),
      options,
    )
    :for_valleys => peaks.find_valleys_on_axis(
      readings,
      reading => score(reading, edit scored),
      reading => locate(reading, edit located),
      options,
    )
  }
}

fn score(reading: Reading, edit scored: List<Int>) -> F64 {
  scored.push(reading.id)
  reading.value else fail Unreadable { id: reading.id }
}

fn locate(reading: Reading, edit located: List<Int>) -> F64 {
  located.push(reading.id)
  reading.metres else fail Unplaced { id: reading.id }
}

spec fn Sample.height_for(self, search: Search) -> F64 {
  if search == :for_peaks { @value } else { -@value }
}
