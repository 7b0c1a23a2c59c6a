#!/bin/sh
# Runs each program in README.md as a user would, and compares its output with the text below it.
set -eu

package=$PWD
program=$(mktemp -d)
trap 'rm -rf "$program"' EXIT
cd "$program"
stet new . tool empty
stet add "$package" lab/peaks

# Prints a fenced block, given its language and its number among the blocks in that language.
block() {
  awk -v fence='```'"$1" -v wanted="$2" '
    /^```/ { is_inside = $0 == fence && ++seen == wanted; next }
    is_inside
  ' "$package/README.md"
}

count=$(grep -c '^```stet$' "$package/README.md")
for number in $(seq "$count"); do
  block stet "$number" > src/main.stet
  stet run src/main.stet > printed
  block text "$number" | diff - printed
done
