#!/bin/sh
# Adds the package to a new program, as a user would. Such a program doesn't take the package's
# claims on trust, so only this shows whether it can make the same promises about itself.
set -eu

# This covers every loop in the package, even one that the program below doesn't reach.
report=$(stet check -v peaks.stet 2>&1)
if echo "$report" | grep may-not-terminate; then exit 1; fi

package=$PWD
program=$(mktemp -d)
trap 'rm -rf "$program"' EXIT
cd "$program"
stet new . tool empty
stet add "$package" lab/peaks

cat > src/main.stet <<'END'
must terminate
must only panic explicitly

import lab/peaks { Options }

fn main() {
  words = ["a", "mountain", "of", "words", "here"]
  summits = peaks.find(words, word => F64(word.size), Options { min_distance: 2 })
  valleys = peaks.find_valleys(words, word => F64(word.size))
  spikes = peaks.find_in_scores([0.0, 1.0, 0.0, 2.0, 0.0])
  for found in [summits, valleys, peaks.ranked(spikes)] {
    Console.print("{found.map(peak => peak.position)}")
  }
}
END

stet prove
test "$(stet run src/main.stet)" = "[1, 3]
[2]
[3, 1]"
