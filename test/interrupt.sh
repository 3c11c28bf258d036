#!/bin/sh
# Stops large runs by real signals. The first has a huge number of leftovers, and has to list them all.
set -eu
. "$(dirname "$0")/helpers.sh"

# Only the last pair has a chance, and it has to wait for a fine reading.
"$PROGRAM" sample --springs 50000 --wheels 50000 |
  awk -F, -v OFS=, '$1 == "wheel" { $3 = sprintf("%.4f", $3 + 10) } 1' > batch.csv
printf 'spring,last,200\nwheel,last,200.28\n' >> batch.csv

expect_exit 130 timeout --preserve-status -s INT 3 \
  "$PROGRAM" pair batch.csv --order 1 --quick 5000 --quick-time 1ms --fine-time 1h > out
grep -q 'The run was stopped early' out
expect_each_part_once

# Sends a signal once the pipe `slow` has shown a line that matches, and only then reads the rest.
# The pipe is too small for the rest, so the run can't have got far.
signal_at() {
  running=$!
  { sed "/$2/q"; kill -s "$1" $running; cat; } < slow > /dev/null
}

"$PROGRAM" sample --springs 10000 --wheels 10000 > batch.csv
mkfifo slow

# All the results come back at once, and the signal comes while they're being paired.
for hold in 9000 0; do
  rm -f record.csv
  "$PROGRAM" pair batch.csv -n 9000 --quick 20000 --quick-time 0s --hold $hold --record record.csv -v \
    > out 2> slow &
  signal_at TERM '^tentative'
  expect_exit 143 wait $running
  grep -q '^The run was stopped early: 0 pairs' out
  [ "$(grep -c ',quick,.*,$' record.csv)" = 20000 ]
done

# Without a record, the signal comes while the pairs are being printed.
"$PROGRAM" pair batch.csv -n 9000 --quick 20000 --quick-time 0s -v > out 2> slow &
signal_at HUP '^released'
expect_exit 129 wait $running
printed=$(grep -c '^pair ' out)
[ "$printed" -lt 9000 ]
tr -d , < out | grep -q "^The run was stopped early: $printed pair"

# A script's background job starts with Ctrl-C ignored, and it has to stay so.
"$PROGRAM" pair batch.csv -n 9000 --quick 20000 --quick-time 0s -v > out 2> slow &
signal_at INT '^tentative'
expect_exit 0 wait $running
