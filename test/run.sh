#!/bin/sh
# Runs the built program, $PROGRAM, on a small survey. It starts in an empty folder.
set -eu

printf 'from,to,rise_m\nA,B,1.0000\nB,C,0.5000\nA,C,1.4960\n' > in.csv
"$PROGRAM" in.csv > out
grep -q '3 measurements are suspect' out

"$PROGRAM" --help > out
grep -q usage out
