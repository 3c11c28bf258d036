#!/bin/sh
# Pairs a batch of 5,000 springs and 5,000 wheels, and checks the output against the real values.
set -eu

"$PROGRAM" sample --springs 5000 --wheels 5000 --seed 7 > batch.csv

# Prints the most pairs that the real values allow, if they may differ by the given ratio. Taking
# the softest spring and the lightest wheel first is best when the values are known.
most_pairs() {
  sort -t, -k3,3n batch.csv | awk -F, -v ratio="$1" '
    $1 == "spring" { spring[++springs] = $3 }
    $1 == "wheel" { wheel[++wheels] = $3 }
    END {
      for (s = w = 1; s <= springs && w <= wheels; ) {
        if (spring[s] * ratio < wheel[w]) s++
        else if (wheel[w] * ratio < spring[s]) w++
        else { pairs++; s++; w++ }
      }
      print pairs
    }'
}

# Checks that each pair keeps time and each part is named once, and prints the number of pairs.
check_output() {
  awk -F'[ ,:]+' '
    function refuse(why) { print why > "/dev/stderr"; failed = 1 }
    FNR == NR { if (FNR > 1) actual[$1 " " $2] = $3; next }
    $1 == "pair" {
      pairs++; named["spring " $3]++; named["wheel " $6]++
      gain = 86400 * (sqrt(actual["spring " $3] / actual["wheel " $6]) - 1)
      if (gain < -60 || gain > 60 || gain < $7 - 0.051 || gain > $9 + 0.051) refuse($0 " gains " gain)
    }
    $1 == "Leftover" { kind = substr($2, 1, length($2) - 1) }
    /^    / { named[kind " " $2]++ }
    END {
      for (part in actual) if (named[part] != 1) refuse(part " is named " named[part] + 0 " times")
      print pairs
      exit failed
    }' batch.csv out
}

# No batch has this many pairs, so every part is measured, and the run ends with 1.
pair() {
  code=0
  "$PROGRAM" pair batch.csv --order 5001 --quick-time 0s --fine-time 0s "$@" > out || code=$?
  [ "$code" = 1 ]
}

# 60 s/day is a ratio of about 1.00139, and two fine ranges can use up 0.0002 of that.
pair
made=$(check_output)
[ "$made" -ge "$(most_pairs 1.00118)" ]
[ "$made" -le "$(most_pairs 1.00140)" ]

pair --hold 50
made=$(check_output)
[ "$made" -ge 4900 ]
