#!/bin/sh
# Runs the built program, $PROGRAM, on descriptions far larger than any real building's.
set -eu

# Checks the first feeder's totals: A, B, C and the whole, raw and then reduced.
expect_totals() {
  found=$(grep -m 1 -A 1 'ALL LOADS' out | tr -d ',\n' | tr -s ' ')
  [ "$found" = " ALL LOADS raw $1 reduced $2" ] || { echo "wrong totals: $found"; exit 1; }
}

# The same, for a description's report in kVA.
expect_kva_totals() {
  "$PROGRAM" --kva "$1" > out
  expect_totals "$2" "$3"
}

# Runs a description with more statements and --amps. Checks the exit code and the first feeder.
expect_schedule() {
  code=0
  printf '%b\n' "$2" | cat - "$1" | "$PROGRAM" --amps > out || code=$?
  found="$code: $(sed -n 2p out | tr -d , | tr -s ' ')"
  [ "$found" = "$3" ] || { echo "wrong schedule: $found"; exit 1; }
}

# 20,000 panels of 10 loads each.
awk 'BEGIN {
  print "category c {\n first 10 kVA at 100%\n rest at 50%\n}\npanel Main {"
  for (panel = 0; panel < 20000; panel++) {
    print "panel P" panel " {"
    for (load = 0; load < 10; load++) print "load c 3 * 100 VA on A B"
    print "}"
  }
  print "}"
}' > wide
"$PROGRAM" wide > out
expect_totals '30000000 30000000 0 60000000' '15002500 15002500 0 30005000'
test "$(grep -c '^Feeder' out)" = 20001
expect_kva_totals wide '30000.0 30000.0 0.0 60000.0' '15002.5 15002.5 0.0 30005.0'
expect_schedule wide 'supply Main at 208/120 V\nbreakers 15 100000 A' \
  '4: Main the supply 208/120 144254.9 144254.9 0.0 144254.9 100000 TOO SMALL'
test "$(grep -c ' 15  chosen$' out)" = 20000

# The deepest nesting, with the largest total at the largest percentage.
awk 'BEGIN {
  print "category c at 10000%"
  for (level = 0; level < 1000; level++) print "panel P" level " { load c 1000 MVA on C"
  for (level = 0; level < 1000; level++) print "}"
}' > deep
"$PROGRAM" deep > out
expect_totals '0 0 1000000000000 1000000000000' '0 0 100000000000000 100000000000000'
expect_kva_totals deep '0.0 0.0 1000000000.0 1000000000.0' '0.0 0.0 100000000000.0 100000000000.0'
expect_schedule deep 'supply P0 at 2/1 V' \
  '0: P0 the supply 2/1 0.0 0.0 100000000000000.0 100000000000000.0 - unrated'

# 5,001 categories with different totals, each reduced to 1 kVA. Each draws 8 1/3 A, so any rounding
# before they're all added would show.
awk 'BEGIN {
  for (at = 0; at < 5001; at++) print "category c" at " {\n first 1 kVA at 100%\n rest at 0%\n}"
  print "panel Main {\n rating 41675 A"
  for (at = 0; at < 5001; at++) print "load c" at " " (1000000 + at) " VA on B"
  print "}"
}' > varied
expect_schedule varied 'supply Main at 208/120 V' \
  '0: Main the supply 208/120 0.0 41675.0 0.0 41675.0 41675 ok'

# In kVA, ALL LOADS adds up all their roundings, so the raw total is above its 5,013,502.5 kVA.
expect_kva_totals varied '0.0 5013750.0 0.0 5013750.0' '0.0 5001.0 0.0 5001.0'

# 10,000 panels with right-to-left names, each of which reaches all of 10,000 tiers at two thirds.
# The rest counts at a percentage that's so small that it has 1,000 digits, and still adds a VA.
awk 'BEGIN {
  print "category c {"
  for (tier = 1; tier <= 10000; tier++) print "up to " 3 * tier " VA at 2 / 3 * 100%"
  printf "rest at 1%% / 1"
  for (digit = 0; digit < 1000; digit++) printf "0"
  print "\n}\npanel Main {"
  for (panel = 0; panel < 10000; panel++) print "panel \327\220" panel " { load c 30 kVA on A }"
  print "}"
}' > tiered
"$PROGRAM" tiered > out
expect_totals '300000000 0 0 300000000' '20001 0 0 20001'
test "$(grep -c 'reduced  *20,000 ' out)" = 20000
test "$(grep -c "$(printf '\342\200\216'), from Main" out)" = 10000

# A cycle that's much longer than the deepest nesting.
awk 'BEGIN {
  for (panel = 0; panel < 100000; panel++) print "panel P" panel " { feed P" (panel + 1) % 100000 " }"
}' > ring
code=0
"$PROGRAM" ring > out 2> err || code=$?
test "$code" = 1
grep -q "^ring:100000: panel 'P0' contains itself" err
