# pairer

Measures a batch of watch springs and balance wheels on shared, simulated instruments, and pairs
them as the results arrive. It rearranges tentative pairs to make more, and sends a part for a slow,
fine reading only if that could settle a borderline pair that the order needs. It prints the pairs
by tray position, and then describes the leftovers for the metallurgists.

## Running it

    stet build
    tmp/main sample --springs 6 --wheels 6 --spread 0.15 > tmp/batch.csv
    tmp/main pair tmp/batch.csv --order 5

That prints something like this. The readings repeat, but the order in which they arrive may not.

    pair spring A1 with wheel A6: -53.9 to -45.3 s/day
    pair spring A2 with wheel A2: -4.4 to +43.1 s/day
    …
    The order is filled: 5 pairs within 60 s/day.
    Measured 12 of 12 parts, 5 of them finely.

    Leftover springs: 1 of 6, with stiffness in percent of nominal
      all measured: mean 99.980, standard deviation 0.130
      left over: mean 99.708, standard deviation 0.000
      1 too soft for every measured wheel:
        A6     99.6582 to  99.7582
    …

A batch is a CSV file, or `-` for standard input. `actual` is the part's real stiffness or inertia,
in percent of nominal, and only the simulated instruments read it. A nominal spring on a nominal
wheel keeps perfect time, and a pair gains 86,400 × (√(stiffness / inertia) − 1) seconds a day.

    kind,position,actual
    spring,A1,100.25
    wheel,A1,100.31

- `--tolerance 30` sets how many seconds a day a watch may gain or lose.
- `--hold 10` keeps only ten pairs tentative, and releases the rest to assembly while measuring goes
  on. That can cost pairs. In 100 samples of 200 of each part, it cost from 2 to 11%, and typically
  6%, and another batch could lose more. Without it, all wait for the end.
- `--time-limit 5s` stops measuring after five seconds, and releases what's ready, as shown below.
- `--record FILE` goes on from earlier orders, as shown below.
- `--verbose` shows each reading as it starts, and each rearrangement.
- `pair --help` lists the options for the instruments' number, error and speed.

It exits with 0 if the order is filled, 1 if it's short, 2 for bad input or a record that it can't
use, and 3 if output was lost or a save failed. Planning for 10,000 of each part takes about 10 to
40 seconds of processor time, and that grows with the square of the batch.

## Stopping with Ctrl-C

Ctrl-C, SIGTERM and SIGHUP stop a run early. It keeps the readings that are back, releases nothing
more, and lists the leftovers. Only a release that had begun is finished: with a record, that's all
the pairs of a save that was under way, and without one, the pair that was being printed. A part is
only "not back from an instrument" if one really took it.

## Stopping at a set time

    tmp/main sample --springs 200 --wheels 200 > tmp/trays.csv
    tmp/main pair tmp/trays.csv --order 200 --time-limit 5s

The limit has to be above zero, and counts from when measuring can start, so recorded parts are
always paired first. A run that ends by itself in time doesn't wait for it. Otherwise no more
readings start, and those under way aren't waited for. The results that are back are paired, and the
tentative pairs are released in their springs' order, and saved if there's a record. If that fills
the order, the run exits with 0 as usual. If not, it exits with 1, and its summary is like this:

    Time ran out with the order short by 10: 190 pairs within 60 s/day.

- Such an order may be short although more measuring would have helped.
- A part that's still in an instrument is a leftover, and a tentative pair that it was in is broken
  up. The parts on the trays are rearranged to make up for it, if they can.
- Pairing, saving and printing aren't cut short. With 10,000 of each part, that usually takes a
  fraction of a second more, but took 3.5 seconds more when all the results came back at once.
- Ctrl-C still releases nothing more.

## Several orders from the same trays

Give each order the same record. A missing or empty file starts a new one.

    tmp/main sample --springs 200 --wheels 200 > tmp/trays.csv
    tmp/main pair tmp/trays.csv --order 100 --record tmp/record.csv
    tmp/main pair tmp/trays.csv --order 50 --record tmp/record.csv

The second order leaves out the first one's pairs, and repeats none of its readings. It pairs the
recorded parts before it measures anything, and its summary is something like this:

    The order is filled: 50 pairs within 60 s/day.
    Measured 162 of 200 parts, 0 of them finely.
    New readings: 129 quick, 0 fine.

The record has a line for each measured part. `reading` is its latest, or `disputed` if its fine
reading disagreed with its quick one. `partner` is filled in once the pair is released.

    kind,position,reading,low,high,partner
    spring,A1,fine,99.9950,100.0050,B7
    wheel,B7,quick,99.9500,100.0500,A1
    wheel,B8,disputed,100.2000,100.3000,

**To put new parts in used positions, delete the old parts' lines** between runs. For a released
pair, delete both lines, and take a position that stays empty out of the batch, or it will be
measured as a new part.

- One run at a time can use a record. Another is refused, as is a record that's damaged.
- A record with more than one hard link is refused too, by any of its names. Symbolic links are fine.
- **A copy is a separate record,** and its orders can release the same parts as the original's.
- If anything else changes, replaces, removes or hard-links the record during a run, the next save
  fails. The run exits with 3, prints nothing more, and leaves the file as the other writer left it.
  Reading the record does no harm.
- **A write that lands during a save can still be lost.** A save compares the file's bytes with its
  own, and then renames a new file over it. It can't see a write that comes between the two, or a
  later one by a program that still has the old file open. A hard link that's made just then ends up
  as a copy. So only edit the record between runs.
- A pair is saved before it's printed. So after a kill or lost output, the record may have released
  pairs that weren't printed. Look for those in its `partner` column.
- With `--hold`, the whole file is saved at each release. For 10,000 of each part, that adds about
  25 seconds, or more on a slow disk.

## What's proved, checked and tested

The *planner* decides what to measure, pair and release, and keeps a *ledger* of where each part is.
These are **proved** of those two, within one run, for any batch, any instruments and any order of
results. The numbers are those of the rules in NOTES.md.

- **Tolerance (1).** A released pair meets the tolerance for all values in both parts' ranges. A
  range only changes by that part's own readings, and a simulated reading holds the real value. A
  recorded range is taken on trust.
- **One place (2, 3).** No part is in two pairs, in two instruments, or both in an instrument and
  released.
- **Release (4, 6).** A released pair never changes, and no more are released than were ordered. The
  planner announces just those pairs, in order, unless saving or printing fails. Without `--hold`,
  they all wait for the end.
- **Stopping (14).** The planner asks whether it may go on before each release, and doesn't begin one
  if the answer is no. It only stops early when it's told to. That the answer is no after a signal is
  only tested.
- **Enough pairs (5).** No part is chosen for a reading while the tentative and released pairs fill
  the order.
- **Measuring again (5).** A part is only measured again if it has had just a quick reading, and then
  on a fine instrument. It has to be in a borderline pair that fine readings could confirm, as part
  of a rearrangement that would add a pair. The order also has to need that pair, even if all the
  unmeasured parts pair off and each fine reading under way adds a pair.
- **A short order (6).** If a run ends short by itself, and a fine instrument still works, no fine
  readings could make a pair of two leftovers. Without `--hold`, no other way of measuring further
  and pairing the run's parts could give more pairs.
- **Out of time (6, 9).** When the planner is told to finish, it chooses no more readings and waits
  for none. It releases every tentative pair that it's left with, after breaking up any that has a
  part in an instrument. If the order is then short, no two measured leftovers on the trays fit as
  they are. Without `--hold`, no other way of pairing the measured parts that are back could give
  more pairs. All that supposes that Ctrl-C doesn't stop it. Telling it at the right time is only
  tested.
- **Recorded parts (8).** A part's line in the record gives it that range and reading, and no range
  widens in a run. All of the above holds whatever readings the parts start with. Finding the line,
  and starting the planner from it, are only tested.
- **No stop midway.** Each time that the planner decides what to do next, it comes to a decision
  without crashing, wherever it's told to stop.

This is proved of the code that runs the instruments:

- **Starting a reading (9, 13).** A reading is only started after a new look at the clock has found
  time left. Each one is passed to the log first, and the log gets no others. Working out the
  deadline, comparing the clock with it, and writing the line are only tested.

Where those proofs stop:

- "Could" supposes that a fine reading may be as narrow as a single value, since the planner doesn't
  know the instruments' errors. So a part may be measured again for a pair that the real instrument
  is too coarse to confirm.
- "Could" also takes a part's fine reading as final, even one that was recorded with a larger
  `--fine-error`. So an order may be short although today's instruments would have filled it.
- The proofs about short orders leave out parts that an instrument kept, or still had when the time
  was up, or whose readings disagreed. It's proved that no other part is set aside.
- They don't cover the rest of running the instruments, or saving or printing. They take the standard
  library's claims on trust, and say nothing of time or memory.

These are **checked at run time**, and the program stops if one is broken:

- Each result is for the part that its instrument holds.
- In a record, partners name each other, so no part is in two of its pairs. No update loses a line,
  widens a range, or changes a released or disputed part (7, 8). It's proved that these checks are
  enough for the record as the run read it. They can't tell that the file had already lost both
  lines of a pair.

These are **only tested**:

- The instruments get the jobs that the ledger records, their results come back, the run ends, and
  the output follows the ledger. That's simulated with lost and late answers, and checked against
  the real values of 10,000 parts. Whole runs of the planner are also compared with a model, on up
  to 120 parts.
- That a run leaves out the parts released earlier, and that its results and pairs reach the record,
  each pair before it's printed. The file's format, locking and saving are tested too, with
  simulated kills, power cuts, full disks and overlapping runs, and with real kills and overlaps.
- That a save wipes out no earlier change (12), and that hard links are refused. That's tried with
  generated changes, and with a write or a link before each of a run's file operations.
- That the instruments stop at the time limit (9), that a limit that isn't reached changes nothing
  (10), and that the output names each part once (11). That's tried with slow saves, a stalled
  reader, simulated faults and Ctrl-C, and by the real clock on 20,000 parts.
- That a signal releases nothing more (14), and that each reading that started is kept or has its part
  listed as not back (13). That's tried at many moments of simulated runs, and with real signals on
  20,000 parts.
- How many pairs `--hold` releases and which, and which borderline part is measured first.
- That each option reaches the run, and that the simulated noise is spread across a reading's range.
- Reading the batch, the printed rates and the leftovers' report. The leftovers' reasons are
  compared with a model.
- That the search and the report stay quick on large, tight batches.

The claims are in src/ledger.stet and src/record.stet, and on `receive`, `call_off`, `advance`,
`stop_waiting`, `finish`, `release` and `send` in src/planner.stet, `planning_comes_to_an_end` in
src/proofs/planner.stet, and `operate` in src/workshop.stet.
