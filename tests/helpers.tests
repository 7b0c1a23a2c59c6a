// What several files of tests share.
import peaks { AxisOptions, AxisPeak, Options, Peak }

// With so few levels, flat tops and ties are common.
pub type Level = Int where 0 <= it <= 7

// The two searches that call a scoring function.
pub type Search = for_peaks | for_valleys

// The three ways to ask for the same peaks.
type Call = in_scores | of_items | of_valleys

// Runs the test once with each of the three searches, which have to give the same peaks. So each
// use triples a test's runs, and a loop should call the package directly instead.
pub fn search(scores: [F64], options: Options = Options {}) -> List<Peak> {
  found = match each(Call.all) {
    :in_scores => peaks.find_in_scores(scores, options)
    :of_items => peaks.find(scores, score => score, options)
    :of_valleys => peaks.find_valleys(scores, score => -score, options)
  }

  expect found == peaks.find_in_scores(scores, options)
  found
}

// The same for the three searches on an axis. The lists have to be equally long.
pub fn search_on_axis(
  scores: [F64],
  coordinates: [F64],
  options: AxisOptions = AxisOptions {},
) -> List<AxisPeak> {
  items = List.filled_by(scores.size, at => (scores[at], coordinates[at]))
  found = match each(Call.all) {
    :in_scores => peaks.find_in_scores_on_axis(scores, coordinates, options)
    :of_items => peaks.find_on_axis(items, item => item.0, item => item.1, options)
    :of_valleys => peaks.find_valleys_on_axis(items, item => -item.0, item => item.1, options)
  }

  expect found == peaks.find_in_scores_on_axis(scores, coordinates, options)
  found
}

pub fn positions(found: [Peak]) -> List<Int> { found.map(peak => Int(peak.position)) }

pub fn positions_on_axis(found: [AxisPeak]) -> List<Int> { found.map(peak => Int(peak.position)) }

pub fn prominences(found: [Peak]) -> List<F64> { found.map(peak => peak.prominence) }
