// This file is only here for its proofs. A generic function is proved for the types and closures
// that it's called with, so these call the generic ones.
import ./peaks { Options, Peak }

pub data Sample { label: Text, value: F64 }

pub proof fn items_only_matter_by_their_scores(samples: [Sample], options: Options) {
  claim if peaks.find_in_scores(samples.map(sample => sample.value), options) returns found {
    identical(peaks.find(samples, sample => sample.value, options), found)
  }

  claim if peaks.find_in_scores(samples.map(sample => sample.value), options) fails problem {
    peaks.find(samples, sample => sample.value, options) fails problem
  }
}

pub proof fn valleys_are_the_peaks_of_negated_scores(samples: [Sample], options: Options) {
  claim if peaks.find(samples, sample => -sample.value, options) returns found {
    identical(peaks.find_valleys(samples, sample => sample.value, options), found)
  }

  claim if peaks.find(samples, sample => -sample.value, options) fails problem {
    peaks.find_valleys(samples, sample => sample.value, options) fails problem
  }
}
