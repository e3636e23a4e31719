#!/bin/sh
# Tests the output and exit codes of the built program, $PROGRAM. It runs in an empty folder.
set -eu

# Runs a command, saves what it prints in the files out and err, and checks its exit code.
expect_exit() {
  expected_code=$1
  shift
  code=0
  "$@" > out 2> err || code=$?
  if [ "$code" != "$expected_code" ]; then
    echo "$*: expected exit code $expected_code, but got $code: $(cat err)"
    exit 1
  fi
}

expect_text() {
  grep -qF -- "$2" "$1" || { echo "expected '$2' in $1, but got: $(cat "$1")"; exit 1; }
}

header=light_current,saturation_current,voltage_scale,series_resistance,shunt_resistance,bypass_drop

# A current source across a resistor: V = 40 - 10 I.
printf '%s\n' $header 4,1e-300,1e6,0,10,0 > line.csv
expect_exit 0 "$PROGRAM" line.csv
expect_text out 'Highest power point: 40 W at 2 A and 20 V'
expect_text out 'none of the 10,001 scanned points beats the answer'

expect_exit 0 "$PROGRAM" --steps 1000000 line.csv
expect_text out 'Highest power point: 40 W at 2 A and 20 V'
expect_text out 'steps of 4e-06 A'

expect_exit 0 "$PROGRAM" --steps 1000000 --min-voltage 25 --max-current 3 line.csv
expect_text out 'Within the limits: 37.5 W at 1.5 A and 25 V'
expect_text out 'Held by: minimum voltage'
expect_text out 'Highest power point: 40 W at 2 A and 20 V'

expect_exit 4 "$PROGRAM" --min-voltage 41 line.csv
expect_text err 'no point is within the limits; the open-circuit voltage is 40 V'

printf '%s\n' $header 9,1e-10,1e308,0.3,1e308,0.5 > unsolvable.csv
expect_exit 1 "$PROGRAM" unsolvable.csv
expect_text err 'module 1: no bracket was found'

expect_exit 2 "$PROGRAM" missing.csv
expect_text err 'no such file or folder'

expect_exit 3 sh -c '"$PROGRAM" line.csv > /dev/full'
expect_text err 'the report is incomplete'

expect_exit 0 "$PROGRAM" --help
expect_text out light_current
expect_text out 'is a note'
expect_text out '--min-voltage V'
expect_text out '--max-voltage V'
expect_text out '--max-current A'
