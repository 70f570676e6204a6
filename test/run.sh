#!/bin/sh
# Runs the built program, $PROGRAM, on a small survey. It starts in an empty folder.
set -eu

printf 'from,to,rise_m\nA,B,1.0000\nB,C,0.5000\nA,C,1.4960\n' > in.csv
"$PROGRAM" in.csv > printed.svg 2> err
grep -q '3 measurements are suspect' err
grep -q '</svg>' printed.svg
"$PROGRAM" --out saved.svg < in.csv 2> err
cmp printed.svg saved.svg

# The measurements survive, by whichever route they're read and whichever name --out gives them.
cp in.csv kept.csv
ln in.csv hard.csv
ln -s in.csv soft.csv
for out in in.csv hard.csv soft.csv; do
  for route in '"$PROGRAM" in.csv' '"$PROGRAM" < in.csv' 'cat in.csv | "$PROGRAM"'; do
    code=0
    eval "$route -o $out" 2> err || code=$?
    [ "$code" -eq 2 ]
    cmp "$out" kept.csv
  done
done

# An output that isn't a file is only written to.
"$PROGRAM" -o /dev/stdout < in.csv 2> err | cmp - printed.svg

# A sheet that can't be written is reported, like a picture.
if [ -w /dev/full ]; then
  code=0
  "$PROGRAM" in.csv --sheet > /dev/full 2> err || code=$?
  [ "$code" -eq 3 ]
fi

"$PROGRAM" --help > out
grep -q usage out
