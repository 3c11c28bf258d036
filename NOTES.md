# Notes

## Rules that must always hold
1. Every pair keeps time within its run's tolerance, wherever in their measured or recorded ranges
   its parts really are.
2. No part belongs to two pairs, and a released pair never changes. That holds over all the runs on
   one record, however they end or overlap. A pair is saved before its line is printed.
3. No part is sent to two instruments at once, or to assembly while it's in an instrument.
4. A part is only measured again where that could lead to one more pair for the present order. A
   recorded reading is never taken again, and a recorded range never widens.
5. We never get more pairs than we ordered, and only get fewer if no measuring or rearranging of the
   parts that are left, recorded or not, could make another. If time runs out, more measuring might
   have, but no rearranging of the parts on the trays could.
6. No reading starts once the time is up, and the run then ends without waiting for an instrument.
   Until then, the limit changes nothing.
7. However a run stops, each reading that started is logged, and the report accounts for every part.
   It names each once, in a pair or as a leftover. Each reading that started is either kept or has
   its part listed as not back, and no other part is listed so. The report is owed only when one can
   be printed, so not after a failed save, lost output or a kill.
8. A save never wipes out a change that was made to the record before that save began.
9. After Ctrl-C, SIGTERM or SIGHUP, no release begins.

## Other rules
Input:
- A position is one word of ASCII, and can't be on a tray twice, even in another case.
- `actual` has at most four decimal places, and is above 0 and at most 1000.
- `--fine-error` has to be below `--quick-error`, and small enough for two nominal parts to pass.

Measuring:
- Every instrument takes both springs and wheels, one part at a time.
- Springs and wheels are measured in turn, in the file's order. Measuring stops once the order can
  be filled, so some leftovers may be unmeasured.
- A part gets at most one quick and one fine reading, and its range is what both allow. If they
  don't overlap, it's set aside. Only a recorded range can cause that, as it's trusted whatever
  `actual` says. The part is then `disputed` for good, keeps its quick range, and counts as finely
  measured.
- A pair is borderline if any fine readings could confirm it, however lucky. It isn't if one part's
  fine range is too wide to fit any partner.
- No part is measured again while the unmeasured parts could fill the order by pairing off. Nor
  does a second reading start while there's a fine one under way for each pair that's lacking then.
- Of the parts in a chain's borderline pairs, the one with the widest range is measured again first.
- An instrument that hasn't answered after a minute plus ten times the slower reading time may still
  hold its part, so neither is used again. If all the quick ones fail, the fine ones take over.
- The simulated instruments always answer, and a part's real value is equally likely to be anywhere
  in a reading's range. A seed gives a part the same readings, whichever others were released
  earlier.

Releasing and reporting:
- A pair that's exactly on the tolerance is accepted.
- `--hold` releases only the pairs beyond its limit, starting with those whose ranges have the
  closest middles, and passes over a pair while one of its parts is in an instrument. The pairs that
  are left at the end come in their springs' order.
- A leftover is only called too soft, stiff, light or heavy, or suited to nothing, if that's so
  wherever in their ranges the parts really are. Otherwise the report says what it may suit.
- `--verbose` logs a reading as its instrument takes the part, and a release just after its pair's
  line is printed. If the log's reader has stalled, that holds up the reading, and the rest of the
  run.

Stopping early:
- After Ctrl-C, the parts of tentative pairs are listed with the leftovers. If the last release had
  already begun, the summary is that of a run that ended by itself, but the exit is by the signal.
- The program is killed five seconds after Ctrl-C, and says so. The rest of the output is then lost.
  A reader that has stalled can cause that.
- A part that was chosen for a reading, but not yet taken at Ctrl-C or the time limit, stays on its
  tray. It keeps its earlier reading, if any, and so does a part that isn't back from an instrument.

With `--record`:
- Parts that were released earlier appear nowhere in the output or its counts, and their pairs
  aren't judged again. Nor do parts that are only in the record, which stay there unchanged.
- The record's header has to be just its six columns, in order, since a save would lose any other.
- A run saves the record once before it measures anything. If that fails, for any reason, the record
  is refused with exit 2. It saves again at each release and at its end, and no more output follows
  a save that fails.
- Pairs that are due at one time share a save. Those beyond `--hold` have theirs before the rest.
