#!/bin/sh
# Tests the output and exit codes of the built program, $PROGRAM. It runs in an empty folder.
set -eu

# Runs a command, saves what it prints in the files out and err, and checks its exit code.
expect_exit() {
  expected_code=$1
  shift
  code=0
  "$@" > out 2> err || code=$?
  if [ "$code" != "$expected_code" ]; then
    echo "$*: expected exit code $expected_code, but got $code: $(cat err)"
    exit 1
  fi
}

expect_text() {
  grep -qF -- "$2" "$1" || { echo "expected '$2' in $1, but got: $(cat "$1")"; exit 1; }
}

expect_exit 0 "$PROGRAM" sample
expect_text out 'wheel,D12,'

expect_exit 0 "$PROGRAM" --help
expect_text out usage

# Side by side, 96 readings of 50 to 150 ms take about a second. One at a time they'd take ten.
"$PROGRAM" sample --spread 0 > batch.csv
expect_exit 1 timeout 6 "$PROGRAM" pair batch.csv --order 49 --tolerance 200 --quick 12 --quick-time 100ms
expect_text out 'short by 1: 48 pairs'

expect_exit 0 "$PROGRAM" pair batch.csv --order 2 --tolerance 200
expect_text out 'The order is filled: 2 pairs'
expect_text out 'not measured'

expect_exit 130 timeout --preserve-status -s INT 1 "$PROGRAM" pair batch.csv --order 2 --quick-time 1h
expect_text out 'The run was stopped early'

expect_exit 2 "$PROGRAM" pair missing --order 1
expect_text err 'no such file or folder'
