#!/bin/sh
# Runs the built program, $PROGRAM, on real files.
set -eu

mkdir in
cat > in/first.txt <<'BULLETIN'
WEEKLY DISEASE BULLETIN
Disease: Measles
Week: 2026-W01
Published: 2026-01-08
District  Total  Notes
Ashford       3
Footnotes
END
BULLETIN

"$PROGRAM" totals in > totals.csv
grep -qx '2026-W01,2026-01-08,Ashford,reported,3' totals.csv
