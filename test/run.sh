#!/bin/sh
# Runs README.md's examples on the built program, $PROGRAM, and expects the tables that it shows.
set -eu
project=$(dirname "$0")/..

expect_readme_table() {
  sed -n "/^    $(head -n 1 "$1")\$/,/^\$/s/^    //p" "$project/README.md" | diff - "$1"
}

"$PROGRAM" write "$project/examples/measles.csv" --disease Measles --out measles
"$PROGRAM" snapshot measles --as-of 2026-01-15 > snapshot.csv
"$PROGRAM" delays measles > delays.csv
test -s snapshot.csv
test -s delays.csv
expect_readme_table snapshot.csv
expect_readme_table delays.csv
