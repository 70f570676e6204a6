#!/bin/sh
# Runs the built program, $PROGRAM, on a small survey. It starts in an empty folder.
set -eu

printf 'from,to,rise_m\nA,B,1.0000\nB,C,0.5000\nA,C,1.4960\n' > in.csv
"$PROGRAM" in.csv > printed.svg 2> err
grep -q '3 measurements are suspect' err
grep -q '</svg>' printed.svg
"$PROGRAM" --out saved.svg < in.csv 2> err
cmp printed.svg saved.svg

"$PROGRAM" --help > out
grep -q usage out
