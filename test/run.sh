#!/bin/sh
# Tests the output and exit codes of the built program, $PROGRAM. It runs in an empty folder.
set -eu

# Runs a command, saves what it prints in the files out and err, and checks its exit code.
expect_exit() {
  expected_code=$1
  shift
  code=0
  "$@" > out 2> err || code=$?
  if [ "$code" != "$expected_code" ]; then
    echo "$*: expected exit code $expected_code, but got $code: $(cat err)"
    exit 1
  fi
}

expect_text() {
  grep -qF -- "$2" "$1" || { echo "expected '$2' in $1, but got: $(cat "$1")"; exit 1; }
}

examples=$(dirname "$0")/../examples
for example in flats office; do
  expect_exit 0 "$PROGRAM" "$examples/$example.panels"
  diff "$examples/$example.report" out
done

expect_exit 0 "$PROGRAM" --amps "$examples/office.panels"
diff "$examples/office.schedule" out

printf 'panel Main {\n  load heat 1 kVA on A\n}\n' > undefined
expect_exit 1 "$PROGRAM" undefined
expect_text err "undefined:2: category 'heat' isn't defined"
test ! -s out

expect_exit 2 "$PROGRAM" missing
expect_text err 'no such file or folder'

expect_exit 0 "$PROGRAM" --help
expect_text out usage

printf 'supply Main at 208/120 V\ncategory heat at 100%%\n' > small
printf 'panel Main {\n  rating 20 A\n  load heat 2401 VA on A\n}\n' >> small
expect_exit 0 "$PROGRAM" small
expect_exit 4 "$PROGRAM" --amps small
expect_text out 'TOO SMALL'

# A report that's cut short mustn't look like a finished one.
if [ -w /dev/full ]; then
  expect_exit 3 sh -c '"$0" "$1" > /dev/full' "$PROGRAM" "$examples/flats.panels"
  expect_text err 'the report is incomplete'
  expect_exit 3 sh -c '"$0" --amps small > /dev/full' "$PROGRAM"
fi
