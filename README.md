# pairer

Measures a batch of watch springs and balance wheels on shared, simulated instruments, and pairs
them as the results arrive. It rearranges tentative pairs to make more, and sends a part for a slow,
fine reading only if that could settle a borderline pair that the order needs. It prints the pairs
by tray position, and then describes the leftovers for the metallurgists.

## Running it

    stet build
    tmp/main sample --springs 6 --wheels 6 --spread 0.15 > tmp/batch.csv
    tmp/main pair tmp/batch.csv --order 5

That prints something like this. The readings repeat, but the order in which they arrive may not.

    pair spring A1 with wheel A6: -53.9 to -45.3 s/day
    pair spring A2 with wheel A2: -4.4 to +43.1 s/day
    …
    The order is filled: 5 pairs within 60 s/day.
    Measured 12 of 12 parts, 5 of them finely.

    Leftover springs: 1 of 6, with stiffness in percent of nominal
      all measured: mean 99.980, standard deviation 0.130
      left over: mean 99.708, standard deviation 0.000
      1 too soft for every measured wheel:
        A6     99.6582 to  99.7582
    …

A batch is a CSV file, or `-` for standard input. `actual` is the part's real stiffness or inertia,
in percent of nominal, and only the simulated instruments read it. A nominal spring on a nominal
wheel keeps perfect time, and a pair gains 86,400 × (√(stiffness / inertia) − 1) seconds a day.

    kind,position,actual
    spring,A1,100.25
    wheel,A1,100.31

- `--tolerance 30` sets how many seconds a day a watch may gain or lose.
- `--hold 10` keeps only ten pairs tentative, and releases the rest to assembly while measuring goes
  on. That can cost pairs. In 100 samples of 200 of each part, it cost from 2 to 11%, and typically
  6%, and another batch could lose more. Without it, all wait for the end.
- `--verbose` shows each measurement and rearrangement.
- `pair --help` lists the options for the instruments' number, error and speed.

It exits with 0 if the order is filled, 1 if it's short, 2 for bad input and 3 if output was lost.
Planning for 10,000 of each part takes 15 to 35 seconds of processor time.

## What's proved, checked and tested

Every move goes through the ledger in src/ledger.stet, which **checks each request as it runs**, and
stops the program at a bad one. Given those checks, it's **proved** that in the ledger:

- A released pair meets the tolerance for all values in both parts' ranges, and a range only changes
  by that part's own readings.
- No part is in two pairs, in two instruments, or both in an instrument and released.
- A released pair never changes, and no more are released than were ordered.

It's also proved that a pair is only called hopeless if no fine readings could make it fit.

These are **only tested**:

- The planner's requests pass the ledger's checks, and the instruments and the output follow the
  ledger. That's simulated with lost and late answers, and checked against the real values of 10,000
  parts.
- Without `--hold`, an order gets as many pairs as measuring every part finely would give it, and a
  part is only measured again if it's in a borderline pair that could add one. Both are compared
  with an exhaustive search on small batches.
- Reading the batch, the printed rates, the leftovers' report and Ctrl-C.
