#!/bin/sh
# Tests the output and exit codes of the built program.
set -eu
. "$(dirname "$0")/helpers.sh"

expect_exit 0 "$PROGRAM" sample > out
expect_text out 'wheel,D12,'

expect_exit 0 "$PROGRAM" --help > out
expect_text out usage

# Side by side, 96 readings of 50 to 150 ms take about a second. One at a time they'd take ten.
"$PROGRAM" sample --spread 0 > batch.csv
expect_exit 1 timeout 6 "$PROGRAM" pair batch.csv \
  --order 49 --tolerance 200 --quick 12 --quick-time 100ms > out
expect_text out 'short by 1: 48 pairs'

expect_exit 0 "$PROGRAM" pair batch.csv --order 2 --tolerance 200 > out
expect_text out 'The order is filled: 2 pairs'
expect_text out 'not measured'

expect_exit 130 timeout --preserve-status -s INT 1 \
  "$PROGRAM" pair batch.csv --order 2 --quick-time 1h > out
expect_text out 'The run was stopped early'

expect_exit 2 "$PROGRAM" pair missing --order 1 2> err
expect_text err 'no such file or folder'
