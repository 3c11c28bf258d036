# Reviews

## 2027-01-09, of 3b7f8f5

I checked about 4,000 random orders, four to a record, against an independent model of the pairs,
rates, record, leftovers and largest matching. They had odd positions, extreme values, `--hold` and
time limits. I also tried limits from 1us to centuries, 10,000 of each part, stalled and full
outputs, signals, overlapping runs, and records that were linked, replaced or cut at every byte.
No pair broke the tolerance on its ranges, each part was named once, and nothing panicked.

The examples use these trays:

    tmp/main sample --springs 200 --wheels 200 > t.csv

### Bugs, worst first

**1. A record that's copied into place during a run is lost without warning.** With no records yet:

    tmp/main pair t.csv -n 40 --record other.csv > first
    tmp/main pair t.csv -n 20 --quick-time 100ms --record r.csv > second &
    sleep 0.3; cp other.csv r.csv; wait $!

- **Right:** exit 3, with no pair printed and the copy left alone. NOTES.md says that a save fails
  "if something else has replaced or removed the record during the run". It does after `mv`.
- **Seen, 3 times of 3:** exit 0. r.csv has lost the 40 released pairs, and has only the run's own
  20, all of whose springs were among those 40. A line added by `>>` during a run is lost likewise.

**2. Two runs can use one record at once through a hard link, and release the same parts.**

    : > r.csv; ln r.csv link.csv
    tmp/main pair t.csv -n 50 --record r.csv > first &
    sleep 0.3; tmp/main pair t.csv -n 50 --record link.csv > second; wait

- **Right:** a run is refused with exit 2, as it is through a symbolic link. README.md says that one
  run at a time can use a record, and rule 7 that no part is in two pairs, however runs overlap.
- **Seen:** both exit 0 with no warning, and both release the same 50 springs. The names are separate
  files afterwards, so runs that take turns by the two names release parts twice as well.

**3. Readings can start just after the time is up, and `--verbose` doesn't show them.**

    tmp/main pair t.csv -n 200 --quick 400 --quick-time 0s --time-limit 100us -v

- **Right:** no reading starts once the time is up (the ticket, and rule 9), and `--verbose` shows
  each one that does start (README.md).
- **Seen, in 99 runs of 100:** parts are measured with no "takes" line. One run logged no reading at
  all, yet said "Measured 349 of 400 parts" and released 152 pairs. The program leaves out that line
  only when its own clock says that the time is up.
- An ordinary limit does it too, but rarely. With `sample --springs 10000 --wheels 10000` and
  `-n 10000 --quick 50 --time-limit 1s -v`, three at a time, 3 runs of 120 listed up to three parts
  as "not back from an instrument" that no instrument was logged as taking.
- The harm is small. No reading started after a stall that ran seconds past the limit.

### For the owner to decide

I saw each of these. They look deliberate, but could hurt a user.

- **The time limit breaks up good pairs** (the open question in NOTES.md), so more fine instruments
  can mean fewer pairs. `-n 200 --fine 20 --fine-time 10s --time-limit 5s` made 181 tentative pairs,
  and released 164. With `--fine 2 --fine-time 1h --time-limit 4s`, it was 176 and 174.
- **A part that was "not back from an instrument" can be released by the next run,** with no warning,
  since the record doesn't say where it is. With a time limit, most runs leave such parts.
- **A fine reading is final, even if a better instrument comes later.** A spring of 100 and a wheel
  of 100.11 don't pair with `--fine-error 0.03 --record r.csv`. A second run on that record with the
  usual error measures nothing and is short too. Without the record, they pair.
- **A new part in an old position gets the old part's range,** unless its line is deleted. A spring
  of 100 and a wheel of 105, both recorded near 100, were released as "-4.3 to +4.3 s/day".
- **A record that's cut short is accepted if no half of a pair is left,** as when only its header
  survives. The lost pairs' parts are then released again. Other cuts were refused.
- **Pairs that were saved but not printed are never named again.** A run with `--time-limit 1s` and a
  full standard output exited with 3, and left 56 such pairs. The ticket settles this.
- **With thousands of fine instruments, a run can pass its limit having measured nothing.** With
  10,000 of each part recorded as quick, `-n 10000 --tolerance 20 --time-limit 1s` took 1.9 seconds
  with `--fine 1000` and 12 with `--fine 10000`, and made no reading. `--fine 100` made 335 in time.

## 2027-01-09, a second review, of 2a4d666

The code is the same as above, so I looked elsewhere, and didn't try those three bugs again. I tried
odd CSV and option values, records that were pipes, folders, dangling links or too large to save,
closed outputs, a 65-second pause, `nohup`, and Ctrl-C at many moments of busy runs. Fifteen runs on
10,000 of each part, with sorted, tight and offset trays, took at most 48 seconds each. For 3,000
random orders, whose trays and instruments changed between runs on one record, I replayed the
`--verbose` log and checked the counts, statistics and record. Only Ctrl-C showed any bug.

The examples use these trays. Their timing is for four cores, so the delays may need adjusting.

    tmp/main sample --springs 200 --wheels 200 > t.csv
    tmp/main sample --springs 5000 --wheels 5000 > 5k.csv
    tmp/main sample --springs 10000 --wheels 10000 > 10k.csv

### Bugs, worst first

**4. Ctrl-C can be followed by the release of the whole order.** With no record yet:

    timeout --preserve-status -s INT 0.3 tmp/main pair 5k.csv -n 4500 --quick 10000 --record r.csv

- **Right:** "The run was stopped early: 0 pairs", and no partner in the record. NOTES.md says that
  "Ctrl-C leaves tentative pairs unreleased", and the ticket that it "releases nothing more".
- **Seen, in 8 runs of 20:** "The order is filled: 4,500 pairs", with exit 130. All are saved as
  released, so no later order can use their parts. The other 12 runs were right. SIGTERM does it too.
- With `10k.csv -n 9000 --quick 20000 --quick-time 100ms` and Ctrl-C at 1.5 or 2 seconds, nothing
  had been printed at the signal. The run went on for 1.3 seconds, and released 9,000 pairs.
- I only saw it with thousands of instruments.

**5. After Ctrl-C, parts that never left their trays are "not back from an instrument".** With no
record yet:

    timeout -s INT 1 tmp/main pair 5k.csv -n 4500 --quick 50 --hold 0 --record r.csv -v > out 2> log

- **Right:** a part that no instrument took is "not measured", as NOTES.md has it for a time limit.
  The report is what tells people where to look for a part.
- **Seen, in 19 runs of 20:** up to 10 of the 50 or so parts listed as not back have no "takes" line
  in the log. There's no time limit here, so it isn't bug 3.
- With the usual instruments, `t.csv -n 200 --hold 0 --record r.csv -v` did it to one or two parts
  in 5 runs of 120. With `5k.csv -n 4500 --quick 5000 -v` and Ctrl-C at 0.3 seconds, it was up to
  3,220 parts, in 12 runs of 20.

### For the owner to decide

I saw each of these. They look deliberate, but could hurt a user.

- **Ctrl-C can lose every reading of a run, even with no stalled reader.** With `10k.csv -n 10000
  --tolerance 20 --quick 20000 --fine 10000 --record r.csv` and Ctrl-C at one second, the program
  was killed five seconds later, 5 times of 5. It printed no report, and the record had only its
  header. In another busy run, a second Ctrl-C after half a second did the same at once, which
  neither README.md nor NOTES.md mentions.
- **Without `--hold`, a kill loses all of a run's readings,** since nothing is saved until the end.
  `t.csv -n 200 --record r.csv`, killed after eight seconds, left only the header.
- **Looking at the output through `head` or a pager can use up parts that are never named.** An order
  for 1,900 with `--record`, piped to `head -1`, released them all and exited with 3. Ctrl-C with a
  stalled reader left 4,500 pairs released and 1,225 printed. The ticket settles the rule, but the
  messages don't say that the record has pairs that weren't printed.
- **A batch in the wrong units gets nearly every part measured finely, for no pair.** With 95 taken
  off each `actual` in t.csv, `-n 10` made 392 fine readings and no pair. The check on
  `--fine-error` only looks at nominal parts.
