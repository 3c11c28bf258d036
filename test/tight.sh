#!/bin/sh
# Pairs a tight batch whose springs are a little too stiff, so that nearly every pair is borderline.
set -eu
. "$(dirname "$0")/helpers.sh"

"$PROGRAM" sample --springs 4000 --wheels 4000 --spread 0.02 |
  awk -F, -v OFS=, '$1 == "spring" { $3 = sprintf("%.4f", $3 + 0.15) } 1' > batch.csv

# It takes a few seconds.
expect_exit 1 timeout 40 "$PROGRAM" pair batch.csv --order 4000 --quick-time 0s --fine-time 0s > out
grep -q 'The order is short' out
