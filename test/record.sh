#!/bin/sh
# Fills orders from one record on the real disk, with runs that overlap, are killed, or are large.
set -eu
. "$(dirname "$0")/helpers.sh"

# Checks that no part was printed in two pairs, and that the record has each printed pair.
check_pairs() {
  cat out.* | awk -F'[ ,:]' '
    FNR == NR { partner[$1 " " $2] = $6; next }
    $1 == "pair" && (springs[$3]++ || wheels[$6]++ || partner["spring " $3] != $6) { print; bad = 1 }
    END { exit bad }' record.csv -
}

# While a run saves again and again, the others are refused, even through a link.
"$PROGRAM" sample --springs 3000 --wheels 3000 > batch.csv
ln -s record.csv link.csv
for round in 1 2 3; do
  "$PROGRAM" pair batch.csv -n 3000 --hold 0 --quick-time 50ms --record record.csv > "out.$round" &
  holder=$!
  trap 'kill -9 $holder' EXIT
  while [ ! -s "out.$round" ]; do kill -0 $holder; sleep 0.05; done
  for _ in $(seq 25); do
    expect_exit 2 pair_instantly batch.csv -n 1 --record link.csv 2> err
    grep -q 'link.csv: another run is using it' err
  done

  # The next round shows that a kill leaves the record valid and free.
  kill -9 $holder
  expect_exit 137 wait $holder
  trap - EXIT
  check_pairs
done

expect_exit 0 pair_instantly batch.csv -n 100 --hold 0 --record link.csv > out.4
check_pairs
[ -L link.csv ]

# A hard link is refused, and a line that's added during a run stops it.
ln record.csv hard.csv
expect_exit 2 pair_instantly batch.csv -n 1 --record link.csv 2> err
grep -q 'hard link' err
rm hard.csv

"$PROGRAM" pair batch.csv -n 3000 --hold 0 --quick-time 50ms --record record.csv > out.5 2> err &
holder=$!
trap 'kill -9 $holder' EXIT
while [ ! -s out.5 ]; do kill -0 $holder; sleep 0.05; done

# A write during a save can be lost, so it's repeated until the run has noticed one.
while [ ! -s err ]; do echo "wheel,extra$((round += 1)),quick,99,101," >> record.csv; sleep 0.1; done
expect_exit 3 wait $holder
trap - EXIT
grep -q 'it has changed' err
grep -q extra record.csv
check_pairs

# Each tray is measured by itself, so the third order has 20,000 recorded parts to pair at once.
rm out.* record.csv
"$PROGRAM" sample --springs 10000 --wheels 10000 > batch.csv
grep -v '^wheel' batch.csv > springs.csv
grep -v '^spring' batch.csv > wheels.csv
expect_exit 1 pair_instantly springs.csv -n 1 --record record.csv > out.1
expect_exit 1 pair_instantly wheels.csv -n 1 --record record.csv > out.2
expect_exit 0 pair_instantly batch.csv -n 9000 --record record.csv > out.3
grep -q 'New readings: 0 quick, 0 fine' out.3
expect_exit 0 pair_instantly batch.csv -n 100 --tolerance 600 --record record.csv > out.4
check_pairs
[ "$(grep -c ',$' record.csv)" = 1800 ]
