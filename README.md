# pairer

A mechanical watch keeps time when its spring's stiffness suits the inertia of its balance wheel,
and both vary in manufacture. This command fills an order for such pairs from a batch of springs and
wheels. It prints the pairs by tray position, and then describes the leftovers for the
metallurgists.

It measures the parts on shared, simulated instruments, and pairs them as the results arrive. A
reading gives a range that holds the part's real value. Quick instruments give a wide range, and a
part only goes to a slow, fine one if that could settle a borderline pair that the order needs. A
pair is *tentative*, and may be rearranged to make more pairs, until it's *released* for assembly.

## Running it

These commands build the program, make up a small batch, and order three pairs from it.

    stet build
    tmp/main sample --springs 4 --wheels 4 --spread 0.15 --seed 8 > tmp/batch.csv
    tmp/main pair tmp/batch.csv --order 3

The last one prints this. Each pair's line gives the least and the most that its watch could gain.

    pair spring A1 with wheel A4: -11.8 to +35.7 s/day
    pair spring A2 with wheel A1: +46.4 to +55.1 s/day
    pair spring A3 with wheel A3: +48.6 to +57.2 s/day

    The order is filled: 3 pairs within 60 s/day.
    Measured 8 of 8 parts, 5 of them finely.

    Leftover springs: 1 of 4, with stiffness in percent of nominal
      all measured: mean 100.178, standard deviation 0.154
      left over: mean 100.444, standard deviation 0.000
      1 too stiff for every measured wheel:
        A4    100.3940 to 100.4940

    Leftover wheels: 1 of 4, with inertia in percent of nominal
      all measured: mean 99.969, standard deviation 0.072
      left over: mean 99.875, standard deviation 0.000
      1 may suit a used spring, but no measured leftover:
        A2     99.8254 to  99.9254

The readings are the same on every run. The order in which they arrive may not be, so another batch
can give different pairs each time.

A batch is a CSV file, or `-` for standard input. `actual` is the part's real stiffness or inertia,
in percent of nominal, and only the simulated instruments read it. A nominal spring on a nominal
wheel keeps perfect time, and a pair gains 86,400 × (√(stiffness / inertia) − 1) seconds a day.

    kind,position,actual
    spring,A1,100.25
    wheel,A1,100.31

- `--tolerance 30` sets how many seconds a day a watch may gain or lose.
- `--hold 10` keeps only ten pairs tentative, and releases the rest while measuring goes on. Without
  it, they all wait for the end. Releasing early can cost pairs. In 100 samples of 200 of each part,
  it cost from 2 to 11%, and typically 6%, and another batch could lose more.
- `--time-limit 5s` stops measuring after five seconds, and releases what's ready, as shown below.
- `--record FILE` goes on from earlier orders, as shown below.
- `--verbose` logs each reading as it starts, and each pairing, rearrangement and release.
- `pair --help` lists the options for the instruments' number, error and speed.

The program exits with 0 if the order is filled, 1 if it's short, 2 for bad input or a record that
it can't use, and 3 if output was lost or a save failed.

Planning for 10,000 of each part takes about 10 to 40 seconds of processor time, and that grows with
the square of the batch. A batch far below nominal, such as one in the wrong units, can get fine
readings on nearly every part, and make no pair.

## Stopping with Ctrl-C

Ctrl-C, SIGTERM and SIGHUP stop a run early. It keeps the readings that are back, releases nothing
more, and lists the leftovers. Only a release that had begun is finished. With a record, that's all
the pairs of a save that was under way, and without one, it's the pair that was being printed. A
part is only listed as "not back from an instrument" if one really took it.

A second Ctrl-C ends the run at once, as a kill does. A kill loses the readings since the record's
last save, which without `--hold` is all of the run's.

## Stopping at a set time

    tmp/main sample --springs 200 --wheels 200 > tmp/trays.csv
    tmp/main pair tmp/trays.csv --order 200 --time-limit 5s

The limit has to be above zero, and counts from when measuring can start, so recorded parts are
always paired first. A run that ends by itself in time doesn't wait for it. Otherwise no more
readings start, and those under way aren't waited for. The results that are back are paired, and the
tentative pairs are released in their springs' order, and saved if there's a record. If that fills
the order, the run exits with 0 as usual. If not, it exits with 1, and its summary is like this:

    Time ran out with the order short by 10: 190 pairs within 60 s/day.

- Such an order may be short although more measuring would have helped.
- A part that's still in an instrument is a leftover, and a tentative pair that it was in is broken
  up. The parts on the trays are rearranged to make up for it, if they can.
- Pairing, saving and printing aren't cut short. With 10,000 of each part, that usually takes a
  fraction of a second more, but took 3.5 seconds more when all the results came back at once.
- With thousands of fine instruments, a run can pass its limit by seconds, having measured nothing.
- Ctrl-C still releases nothing more.

## Several orders from the same trays

A *record* is a file that keeps the readings and the released pairs. Give each order the same one. A
missing or empty file starts a new record.

    tmp/main sample --springs 200 --wheels 200 > tmp/trays.csv
    tmp/main pair tmp/trays.csv --order 100 --record tmp/record.csv
    tmp/main pair tmp/trays.csv --order 50 --record tmp/record.csv

The second order leaves out the first one's pairs, and repeats none of its readings. It pairs the
recorded parts before it measures anything, and its summary is like this:

    The order is filled: 50 pairs within 60 s/day.
    Measured 162 of 200 parts, 0 of them finely.
    New readings: 129 quick, 0 fine.

The record has a line for each measured part. `reading` is its latest, or `disputed` if its fine
reading disagreed with its quick one. `partner` is filled in once the pair is released.

    kind,position,reading,low,high,partner
    spring,A1,fine,99.9950,100.0050,B7
    wheel,B7,quick,99.9500,100.0500,A1
    wheel,B8,disputed,100.2000,100.3000,

**To put new parts in used positions, delete the old parts' lines** between runs. For a released
pair, delete both lines, and take a position that stays empty out of the batch, or it will be
measured as a new part.

- The next run takes a part that was "not back from an instrument" to be on its tray.
- A pair is saved before it's printed. So a kill or lost output can leave pairs released but never
  printed, and so can reading the output through `head`. Look for them in the `partner` column,
  since no later run names them.
- One run at a time can use a record. Another is refused, as is a record that's damaged. But a
  record that has lost both lines of a pair is accepted, and those parts can be released again.
- A record with more than one hard link is refused by any of its names. Symbolic links are fine.
- **A copy is a separate record,** and its orders can release the same parts as the original's.
- If anything else changes, replaces, removes or hard-links the record during a run, the next save
  fails. The run exits with 3, prints nothing more, and leaves the file as the other writer left it.
  Reading the record does no harm.
- **A write that lands during a save can still be lost.** A save compares the file's bytes with its
  own, and then renames a new file over it. It can't see a write that comes between the two, or a
  later one by a program that still has the old file open. A hard link that's made just then ends up
  as a copy. So only edit the record between runs.
- With `--hold`, the whole file is saved at each release. For 10,000 of each part, that adds about
  25 seconds, or more on a slow disk.

## What's proved, and what's only tested

The *planner* is the code that decides what to measure, pair and release. `stet prove` **proves**
these things of it, within one run, for any batch and any order of results:

- A released pair meets the tolerance wherever in their ranges its parts really are, and only a
  part's own readings change its range.
- No part is in two pairs, in two instruments, or both in an instrument and released.
- A released pair never changes, and no more are released than were ordered. The planner hands over
  just those pairs, once each and in the order of their release, unless saving or printing fails.
- No reading is chosen while the pairs so far fill the order. A part is only measured again where
  fine readings could add a pair that the order needs.
- If a run ends short by itself, and a fine instrument still works, no further readings could pair
  two leftovers. If it ends short at the time limit, no two measured leftovers fit as they are.
  Without `--hold`, no rearrangement would do better in either case. This leaves out the parts that
  aren't back from an instrument, and those whose readings disagreed.
- The planner asks whether it may go on before each release, and doesn't begin one if it may not.
- Each time that it decides what to do next, it comes to a decision without crashing.

It's also proved that a release prints nothing until its call to save has succeeded, and that each
reading starts only after the clock has been checked and the log has been told.

The proofs trust the standard library and the recorded ranges. They suppose that a fine reading may
be as narrow as one value, so a part can be measured again in vain. They also take a fine reading as
final, so a coarse one in the record can leave an order short that today's instruments would fill.

Two things are **checked as the program runs**, and it stops if one fails. Each result has to be for
the part that its instrument holds. No update of the record may widen a range, change a released
part or put a part in two pairs.

Everything else is **only tested**, by `stet test --scripts`. That includes:

- The instruments do the planner's jobs, the run ends, and the output names each part once.
- A signal or the time limit stops the run at the right moment, and no reading goes unaccounted for.
- A save really keeps the readings and pairs through kills, power cuts, full disks and overlapping
  runs, and the next run starts from them.
- The batch and the options are read correctly, and the rates and the leftovers' reasons are right.
- `--hold` releases the right pairs, and large batches stay quick.

Most of the claims are in src/ledger.stet and src/planner.stet. The tests of the whole command are
in src/end_to_end/, and NOTES.md has the rules that this page leaves out.
