#!/bin/sh
# Runs the built program, $PROGRAM, on descriptions far larger than any real building's.
set -eu

# Checks the first feeder's totals: A, B, C and the whole, raw and then reduced.
expect_totals() {
  found=$(grep -m 1 -A 1 'ALL LOADS' out | tr -d ',\n' | tr -s ' ')
  [ "$found" = " ALL LOADS raw $1 reduced $2" ] || { echo "wrong totals: $found"; exit 1; }
}

# 20,000 panels of 10 loads each.
awk 'BEGIN {
  print "category c {\n first 10 kVA at 100%\n rest at 50%\n}\npanel Main {"
  for (panel = 0; panel < 20000; panel++) {
    print "panel P" panel " {"
    for (load = 0; load < 10; load++) print "load c 3 * 100 VA on A B"
    print "}"
  }
  print "}"
}' > wide
"$PROGRAM" wide > out
expect_totals '30000000 30000000 0 60000000' '15002500 15002500 0 30005000'
test "$(grep -c '^Feeder' out)" = 20001

# The deepest nesting, with the largest total at the largest percentage.
awk 'BEGIN {
  print "category c at 10000%"
  for (level = 0; level < 1000; level++) print "panel P" level " { load c 1000 MVA on C"
  for (level = 0; level < 1000; level++) print "}"
}' > deep
"$PROGRAM" deep > out
expect_totals '0 0 1000000000000 1000000000000' '0 0 100000000000000 100000000000000'

# A cycle that's much longer than the deepest nesting.
awk 'BEGIN {
  for (panel = 0; panel < 100000; panel++) print "panel P" panel " { feed P" (panel + 1) % 100000 " }"
}' > ring
code=0
"$PROGRAM" ring > out 2> err || code=$?
test "$code" = 1
grep -q "^ring:100000: panel 'P0' contains itself" err
