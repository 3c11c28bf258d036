# Notes

## Rules that must always hold
1. Every pair keeps time within the tolerance, wherever in their measured ranges its parts really are.
2. No part belongs to two pairs.
3. No part is sent to two instruments at once, or to assembly while it's in an instrument.
4. A pair that has been released for assembly is never rearranged.
5. A part is only measured again where that could lead to one more pair.
6. We never get more pairs than we ordered, and only get fewer if no measuring or rearranging of the
   parts that are left could make another. If time runs out, more measuring might have, but no
   rearranging of the parts on the trays could.
7. Over all the runs on one record, however they end or overlap, no part is in two pairs, and a
   released pair never changes. A pair is saved before its line is printed.
8. A recorded reading is never taken again, and a recorded range never widens.
9. No reading starts once the time is up, and the run then ends without waiting for an instrument.
10. A time limit that isn't reached changes nothing.
11. Each part of the run is named once, in a pair or as a leftover.
12. A save never wipes out a change that was made to the record before that save began.
13. However a run stops, each reading that started is logged, and is either kept or has its part
    listed as not back. No other part is listed so. That report is owed only when one can be
    printed, so not after a failed save, lost output or a kill.
14. After Ctrl-C, SIGTERM or SIGHUP, no release begins.

Rules 1, 5 and 6 hold for recorded parts too, with the tolerance and the order of the present run.

## Other rules
- Every instrument takes both springs and wheels, one part at a time.
- A reading starts when its instrument takes the part, and `--verbose` writes its line then. If the
  log's reader has stalled, that holds up the reading, and the rest of the run.
- A long shot gets a fine reading, if any reading could help, however lucky.
- The program is killed five seconds after Ctrl-C, and says so. The rest of the output is then lost,
  and so are unsaved readings, as after any kill. A reader that has stalled can cause that.
- A pair that's exactly on the tolerance is accepted.
- Springs and wheels are measured in turn, in the file's order. Measuring stops once the order can
  be filled, so some leftovers may be unmeasured.
- A part gets at most one quick and one fine reading, and its range is what both allow.
- No part is measured again while the unmeasured parts could fill the order by pairing off. Nor
  does a second reading start while there's a fine one under way for each pair that's lacking then.
- A pair isn't borderline if one part's fine range is too wide to fit any partner.
- Of the parts in a chain's borderline pairs, the one with the widest range is measured again first.
- `--hold` releases only the pairs beyond its limit, starting with those whose ranges have the
  closest middles, and passes over a pair while one of its parts is in an instrument. The pairs that
  are left at the end come in their springs' order.
- An instrument that hasn't answered after a minute plus ten times the slower reading time may still
  hold its part, so neither is used again. If all the quick ones fail, the fine ones take over.
- A simulated part's real value is equally likely to be anywhere in a reading's range.
- A part whose two readings don't overlap is set aside. Without a record, the simulated instruments
  never cause this. They always answer.
- A leftover is only called too soft, stiff, light or heavy, or suited to nothing, if that's so
  wherever in their ranges the parts really are. Otherwise the report says what it may suit.
- After Ctrl-C, the parts of tentative pairs are listed with the leftovers. If the last release had
  already begun, the summary is that of a run that ended by itself, but the exit is by the signal.
- `--verbose` says that a pair is released just after its line is printed.
- A part that was chosen for a reading, but not yet taken at Ctrl-C or the time limit, stays on its
  tray. It's reported by its earlier reading, or as not measured.
- A position is one word of ASCII, and can't be on a tray twice, even in another case.
- `actual` has at most four decimal places, and is above 0 and at most 1000.
- `--fine-error` has to be below `--quick-error`, and small enough for two nominal parts to pass.

With `--record`:
- Parts that were released earlier appear nowhere in the output or its counts, and their pairs aren't
  judged again. Nor do parts that are only in the record, which stay there unchanged.
- A recorded range is trusted whatever `actual` says, so a fine reading may disagree with it. The
  part is then `disputed` for good, keeps its quick range, and counts as finely measured.
- Recorded parts are paired before anything is measured.
- A part that wasn't back from an instrument keeps its earlier reading, if any, and the next run
  takes it to be on its tray.
- The record's header has to be just its six columns, in order, since a save would lose any other.
- Pairs that are due at one time share a save. Those beyond `--hold` have theirs before the rest.
- The record is saved when pairs are released and when the run ends, so a kill can lose the readings
  since then. No more output follows a save that fails.
- A run saves the record once before it measures anything. If that fails, for any reason, the record
  is refused with exit 2.
- A seed gives a part the same readings, whichever other parts were released earlier.
- A later run doesn't name a pair that was saved but never printed.
