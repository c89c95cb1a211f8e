#!/bin/sh
# Runs README.md's examples on the built program, $PROGRAM, and expects the files that it shows.
set -eu
project=$(dirname "$0")/..

# Expects a block of README.md to be the file $1. The block ends at the line $2, or at a blank one.
expect_in_readme() {
  test -s "$1"
  block=$(sed -n "/^    $(head -n 1 "$1")\$/,/^${2:-}\$/p" "$project/README.md")
  printf '%s\n' "$block" | sed 's/^    //' | diff - "$1"
}

"$PROGRAM" write "$project/examples/measles.csv" --disease Measles --out measles
"$PROGRAM" snapshot measles --as-of 2026-01-15 > snapshot.csv
"$PROGRAM" delays measles > delays.csv
head -n 3 "$project/examples/measles.csv" > counts.csv
expect_in_readme snapshot.csv
expect_in_readme delays.csv
expect_in_readme counts.csv
expect_in_readme measles/2026-W03.txt "    END"
