#!/bin/sh
# Adds the package to a new program, as a user would. Such a program doesn't take the package's
# claims on trust, so only this shows whether it can make the same promises about itself.
set -eu

# This covers every loop in the package, even one that the program below doesn't reach.
report=$(stet check -v peaks.stet 2>&1)
if echo "$report" | grep may-not-terminate; then exit 1; fi

package=$PWD
program=$(mktemp -d)
trap 'rm -rf "$program"' EXIT
cd "$program"
stet new . tool empty
stet add "$package" lab/peaks

cat > src/main.stet <<'END'
must terminate
must only panic explicitly

import lab/peaks { AxisOptions, Options, Peak, Problem }

// These stop compiling if Problem gains a case, or Peak a field.
pub table code_of(problem: Problem) -> Int {
  :not_finite(_)    => 1
  :range_too_wide   => 2
  :threshold_is_nan => 3
}

pub fn made_up() -> Peak {
  Peak { position: 1, first: 1, last: 1, prominence: 1.0, width: 1.0, left_edge: 0.5, right_edge: 1.5 }
}

fn main() {
  words = ["a", "mountain", "of", "words", "here"]
  summits = peaks.find(words, word => F64(word.size), Options { min_distance: 2 })
  valleys = peaks.find_valleys(words, word => F64(word.size))
  spikes = peaks.find_in_scores([0.0, 1.0, 0.0, 2.0, 0.0])
  wide = peaks.find_in_scores([0.0, 9.0, 0.0, 2.0, 4.0, 2.0, 0.0], Options { min_width: 1.5 })
  for found in [summits, valleys, peaks.ranked(spikes), wide] {
    Console.print("{found.map(peak => peak.position)}")
  }

  route = [(0.0, 0.0), (1.0, 1.0), (0.0, 1.5), (2.0, 4.0), (0.0, 8.0)]
  hills = peaks.find_on_axis(route, at => at.0, at => at.1, AxisOptions { min_distance: 3.5 })
  dips = peaks.find_valleys_on_axis(route, at => at.0, at => at.1)
  lines = peaks.find_in_scores_on_axis(route.map(at => at.0), route.map(at => at.1))
  for found in [hills, dips, peaks.ranked_on_axis(lines)] {
    Console.print("{found.map(peak => peak.location)}")
  }

  _ = peaks.find_in_scores_on_axis([0.0; 3], [0.0, 2.0, 1.0]) catch peaks.AxisProblem(problem) {
    Console.print("{problem}")
  }
}
END

stet prove
test "$(stet run src/main.stet)" = "[1, 3]
[2]
[3, 1]
[4]
[4]
[1.5]
[4, 1]
the coordinates turn back at position 2"
