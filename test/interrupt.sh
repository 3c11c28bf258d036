#!/bin/sh
# Stops a run that has a huge number of leftovers, and checks that it still lists them all.
set -eu

# Only the last pair has a chance, and it has to wait for a fine reading.
"$PROGRAM" sample --springs 50000 --wheels 50000 |
  awk -F, -v OFS=, '$1 == "wheel" { $3 = sprintf("%.4f", $3 + 10) } 1' > batch.csv
printf 'spring,last,200\nwheel,last,200.28\n' >> batch.csv

code=0
timeout --preserve-status -s INT 3 \
  "$PROGRAM" pair batch.csv --order 1 --quick 5000 --quick-time 1ms --fine-time 1h > out || code=$?
[ "$code" = 130 ]
grep -q 'The run was stopped early' out
[ "$(awk '/^    / { count += $3 == "to" ? 1 : NF } END { print count }' out)" = 100002 ]
