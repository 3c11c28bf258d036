# pairer

Measures a batch of watch springs and balance wheels on shared, simulated instruments, and pairs
them as the results arrive. It rearranges tentative pairs to make more, and sends a part for a slow,
fine reading only if that could settle a borderline pair that the order needs. It prints the pairs
by tray position, and then describes the leftovers for the metallurgists.

## Running it

    stet build
    tmp/main sample --springs 6 --wheels 6 --spread 0.15 > tmp/batch.csv
    tmp/main pair tmp/batch.csv --order 5

That prints something like this. The readings repeat, but the order in which they arrive may not.

    pair spring A1 with wheel A6: -53.9 to -45.3 s/day
    pair spring A2 with wheel A2: -4.4 to +43.1 s/day
    …
    The order is filled: 5 pairs within 60 s/day.
    Measured 12 of 12 parts, 5 of them finely.

    Leftover springs: 1 of 6, with stiffness in percent of nominal
      all measured: mean 99.980, standard deviation 0.130
      left over: mean 99.708, standard deviation 0.000
      1 too soft for every measured wheel:
        A6     99.6582 to  99.7582
    …

A batch is a CSV file, or `-` for standard input. `actual` is the part's real stiffness or inertia,
in percent of nominal, and only the simulated instruments read it. A nominal spring on a nominal
wheel keeps perfect time, and a pair gains 86,400 × (√(stiffness / inertia) − 1) seconds a day.

    kind,position,actual
    spring,A1,100.25
    wheel,A1,100.31

- `--tolerance 30` sets how many seconds a day a watch may gain or lose.
- `--hold 10` keeps only ten pairs tentative, and releases the rest to assembly while measuring goes
  on. That can cost pairs. In 100 samples of 200 of each part, it cost from 2 to 11%, and typically
  6%, and another batch could lose more. Without it, all wait for the end.
- `--verbose` shows each measurement and rearrangement.
- `pair --help` lists the options for the instruments' number, error and speed.

It exits with 0 if the order is filled, 1 if it's short, 2 for bad input and 3 if output was lost.
Planning for 10,000 of each part takes about 10 to 40 seconds of processor time, and that grows with
the square of the batch.

## What's proved, checked and tested

These are **proved**, for any batch, any instruments and any order of results. The numbers are those
of the rules in NOTES.md.

- **Tolerance (1).** A released pair meets the tolerance for all values in both parts' ranges. A
  range only changes by that part's own readings, and a simulated reading holds the real value.
- **One place (2, 3).** In the ledger, no part is in two pairs, in two instruments, or both in an
  instrument and released.
- **Release (4, 6).** A released pair never changes, and no more are released than were ordered. The
  planner announces just those pairs, each once. Without `--hold`, they all wait for the end.
- **Measuring again (5).** No reading starts once the order can be filled. A part is only measured
  again on a fine instrument, after a quick reading, and when it's in a borderline pair of a chain
  of swaps that fine readings could confirm, and that would add a pair. That reading only starts if
  fewer fine ones are under way than the order would lack pairs, were all the unmeasured parts to
  pair off.
- **A short order (6).** If a run ends short, no fine readings could make a pair of two leftovers.
  Without `--hold`, no other way of measuring further and pairing the batch could give more pairs.
- **No stop midway.** Each time that the planner decides what to do next, it finishes without a
  panic, so its requests pass all of the ledger's checks.

Where those proofs stop:

- "Could" supposes that a fine reading may be as narrow as a single value, since the planner doesn't
  know the instruments' errors. So a part may be measured again for a pair that the real instrument
  is too coarse to confirm.
- The proof about a short order leaves out parts that an instrument kept or whose readings disagreed,
  and runs in which every fine instrument has failed. It's proved that no other part is set aside.
- They cover the ledger and the planner, and not the tasks and the printing around them. They take
  the standard library's claims on trust, and say nothing of time or memory.

This is **checked at run time**: each result is for the part that its instrument holds. If it isn't,
the program stops.

These are **only tested**:

- The instruments get the jobs that the ledger records, their results come back, the run ends, and
  the output follows the ledger. That's simulated with lost and late answers, and checked against
  the real values of 10,000 parts. Whole runs of the planner are also compared with a model, on up
  to 120 parts.
- How many pairs `--hold` releases and which, and which borderline part is measured first.
- That each option reaches the run, and that the simulated noise is spread across a reading's range.
- Reading the batch, the printed rates, the leftovers' report and Ctrl-C. The leftovers' reasons are
  compared with a model.
- That the search and the report stay quick on large, tight batches.

The claims are in src/ledger.stet, and on `record`, `advance` and `send` in src/planner.stet.
