#!/bin/sh
# Runs the built program, $PROGRAM, on surveys that are far larger than a harbor's.
set -eu

# A mesh of 70 by 70 marks, with one measurement in the middle that's 20 mm out.
awk 'BEGIN {
  print "from,to,rise_m"
  for (x = 0; x < 70; x++) for (y = 0; y < 69; y++) {
    print x "-" y "," x "-" y + 1 "," (x == 35 && y == 35 ? "0.27" : "0.25")
    print y "-" x "," y + 1 "-" x ",-0.5"
  }
}' > mesh.csv
"$PROGRAM" mesh.csv -o mesh.svg 2> err
grep -qx '2 of 4,761 loops are outside ±3.0 mm. 1 measurement is suspect.' err
grep -q "35-35 → 35-36, +0.2700 m</title><path class='run suspect'" mesh.svg

# A mesh of about 10,000 measurements that are from 1 m to 50 km long, with one that's 1 m out.
awk 'function km() { seed = seed * 16807 % 2147483647; return lengths[1 + seed % 6] }
BEGIN {
  split("0.001 0.02 0.245 1.5 12 50", lengths); seed = 1
  print "from,to,rise_m,length_km"
  for (x = 0; x < 71; x++) for (y = 0; y < 70; y++) {
    print x "-" y "," x "-" y + 1 "," (x == 35 && y == 35 ? "1.25" : "0.25") "," km()
    print y "-" x "," y + 1 "-" x ",-0.5," km()
  }
}' > mixed.csv
"$PROGRAM" mixed.csv --per-root-km 4 --sheet -o mixed.svg > sheet.csv 2> err
failing=$(grep -c '^L[0-9]*,out,-*1000\.0,' sheet.csv)
grep -qx "$failing of 4,900 loops .* outside ±4.0 mm per root km. 1 measurement is suspect." err
grep -qx 'S1,suspect,,,[0-9.]*,4972,35-35 > 35-36' sheet.csv
[ "$(grep -c '^L[0-9]*,ok,0\.0,' sheet.csv)" -eq $((4900 - failing)) ]
[ "$(grep -c "<path class='loop failing'" mixed.svg)" -eq $((failing + 1)) ]  # One is in the key.

# One loop of 20,000 runs, whose sum would drift if it weren't exact.
awk 'BEGIN {
  print "from,to,rise_m"
  for (i = 1; i < 20000; i++) print "M" i - 1 ",M" i ",0.1001"
  print "M0,M19999,2001.8999"
}' > ring.csv
"$PROGRAM" ring.csv --tolerance 0 -o ring.svg 2> err
grep -qx 'Every loop closes within ±0.0 mm.' err

# The same loop a tenth of a millimeter out, so that all of its runs are one group of suspects.
sed 's/2001\.8999/2001.9000/' ring.csv | "$PROGRAM" --tolerance 0 -o ring.svg 2> err
grep -qx '1 of 1 loop is outside ±0.0 mm. 20,000 measurements are suspect.' err
[ "$(grep -c '>S1</text>' ring.svg)" -eq 20001 ]

# That group is larger than any limit, so it's counted and not listed. The chart still badges it all.
sed 's/2001\.8999/2001.9000/' ring.csv |
  "$PROGRAM" --tolerance 0 --max-suspects 1000 --sheet -o ring.svg > sheet.csv 2> err
grep -qx '1 of 1 loop is outside ±0.0 mm. 20,000 measurements are suspect.' err
[ "$(tail -n +3 sheet.csv)" = ',unlisted,,,,,"20,000 more suspects"' ]
grep -q '>20,000 more suspects</text>' ring.svg
[ "$(grep -c '>S1</text>' ring.svg)" -eq 20000 ]
