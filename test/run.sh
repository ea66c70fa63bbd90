#!/bin/sh
# Tests the output and exit codes of the built program, $PROGRAM. It runs in an empty folder.
set -eu

# Runs a command, saves what it prints in the files out and err, and checks its exit code.
expect_exit() {
  expected_code=$1
  shift
  code=0
  "$@" > out 2> err || code=$?
  if [ "$code" != "$expected_code" ]; then
    echo "$*: expected exit code $expected_code, but got $code: $(cat err)"
    exit 1
  fi
}

expect_text() {
  grep -qF -- "$2" "$1" || { echo "expected '$2' in $1, but got: $(cat "$1")"; exit 1; }
}

examples=$(dirname "$0")/../examples

expect_exit 0 "$PROGRAM" wire "$examples/drip.design"
expect_text out '56 shapes on 4 rows and 14 columns, using 18 pins'

expect_exit 1 "$PROGRAM" wire "$examples/drip.design" --pins 14
expect_text err '56 shapes are too many for 14 pins'

expect_exit 0 "$PROGRAM" play "$examples/drip.design" "$examples/drip.presses"
expect_text out '25 catches and 3 misses in 21000 ms'

# A person could make those presses, since no two are less than 120 ms apart.
awk '/^[0-9]+ (left|right)/ { if (presses++ && $1 - last < 120) exit 1; last = $1 }' \
  "$examples/drip.presses" || { echo 'two presses are too close'; exit 1; }

expect_exit 0 "$PROGRAM" --help
expect_text out usage
