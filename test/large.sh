#!/bin/sh
# Pairs a batch of 5,000 springs and 5,000 wheels, and checks the output against the real values.
set -eu
. "$(dirname "$0")/helpers.sh"

"$PROGRAM" sample --springs 5000 --wheels 5000 --seed 7 > batch.csv

# Prints the most pairs that the real values allow, if they may differ by the given ratio. Taking
# the softest spring and the lightest wheel first is best when the values are known.
most_pairs() {
  sort -t, -k3,3n batch.csv | awk -F, -v ratio="$1" '
    $1 == "spring" { spring[++springs] = $3 }
    $1 == "wheel" { wheel[++wheels] = $3 }
    END {
      for (s = w = 1; s <= springs && w <= wheels; ) {
        if (spring[s] * ratio < wheel[w]) s++
        else if (wheel[w] * ratio < spring[s]) w++
        else { pairs++; s++; w++ }
      }
      print pairs
    }'
}

# Checks that each pair keeps time, and prints the number of pairs.
check_pairs() {
  awk -F'[ ,:]+' '
    function refuse(why) { print why > "/dev/stderr"; failed = 1 }
    FNR == NR { if (FNR > 1) actual[$1 " " $2] = $3; next }
    $1 == "pair" {
      pairs++
      gain = 86400 * (sqrt(actual["spring " $3] / actual["wheel " $6]) - 1)
      if (gain < -60 || gain > 60 || gain < $7 - 0.051 || gain > $9 + 0.051) refuse($0 " gains " gain)
    }
    END { print pairs; exit failed }' batch.csv out
}

# No batch has this many pairs, so every part is measured, and the run ends with 1.
expect_exit 1 pair_instantly batch.csv --order 5001 > out
expect_each_part_once

# 60 s/day is a ratio of about 1.00139, and two fine ranges can use up 0.0002 of that.
made=$(check_pairs)
[ "$made" -ge "$(most_pairs 1.00118)" ]
[ "$made" -le "$(most_pairs 1.00140)" ]

expect_exit 1 pair_instantly batch.csv --order 5001 --hold 50 > out
expect_each_part_once
made=$(check_pairs)
[ "$made" -ge 4900 ]
