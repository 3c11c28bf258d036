#!/bin/sh
# Runs out of time on a batch of 10,000 of each part, by the real clock.
set -eu
. "$(dirname "$0")/helpers.sh"

"$PROGRAM" sample --springs 10000 --wheels 10000 > batch.csv

# Checks that the time ran out, and that the output names each part once.
check_output() {
  grep -q '^Time ran out with the order short by ' out
  expect_each_part_once
}

# No batch has this many pairs.
order_too_many() {
  expect_exit 1 timeout 40 "$PROGRAM" pair batch.csv --order 10001 "$@"
}

# The fine readings would take an hour, and the record gets just the pairs that are printed.
order_too_many --quick 100 --fine-time 1h --time-limit 2s --record record.csv > out
check_output
[ "$(grep -c '^spring.*[^,]$' record.csv)" = "$(grep -c '^pair ' out)" ]

# With instant instruments, the time runs out while the planner is busy.
order_too_many --quick-time 0s --fine-time 0s --time-limit 500ms > out
check_output

# A reader that stalls until long after the limit still gets all of the output.
mkfifo stalled
{ sleep 9; cat > out; } < stalled &
order_too_many --quick 100 --fine-time 1h --hold 0 --time-limit 2s > stalled
wait $!
check_output

# Wherever a short limit falls, the log has a line for each reading that's kept or isn't back.
"$PROGRAM" sample --springs 200 --wheels 200 > batch.csv
for limit in 1us 100us 300us 500us 1ms 1500us 2ms 3ms 5ms 10ms; do
  for time in 0s 1ms; do
    rm record.csv
    order_too_many --quick 400 --quick-time $time --time-limit $limit --record record.csv -v \
      > out 2> log
    check_output
    started=$(awk '/^New readings/ { n += $3 + $5 } /not back from/ { n += $1 } END { print n }' out)
    logged=$(grep -c ' takes ' log) || [ $? = 1 ]
    [ "$logged" = "$started" ] || { echo "$limit: $logged of $started readings logged"; exit 1; }
  done
done

# A microsecond is up before the first part has been chosen.
order_too_many --quick 400 --quick-time 0s --time-limit 1us > out
grep -q '^Measured 0 of 400 parts' out
