# Notes

## Open questions
- **When should a pair be released?** The spec doesn't say. A pair that leaves early can take the
  only partner of another part, and so leave short an order that the batch could have filled. So
  pairs stay tentative until measuring ends, unless the user chooses that risk with `--hold`.
- **What is shared?** The spec says "shared instruments". Here, every instrument takes both springs
  and wheels, one part at a time.
- **Should a long shot get a fine reading?** Here it does, if any reading could help, however lucky.
  That wastes readings on parts far below nominal, where the fine instruments are too coarse: 100 of
  each at 3% of nominal took 199 fine readings, and made no pair. Telling the planner the fine
  instruments' error would let it skip those, but would give up the few pairs that luck confirms.
- **How long may it take to stop?** Here, it's killed five seconds after Ctrl-C, and says so. If
  nobody is reading its output then, or it's planning for thousands of instruments, the rest of the
  output is lost. It could instead wait until a second Ctrl-C, but SIGTERM might then never end it.

## Rules that must always hold
1. Every pair keeps time within the tolerance, wherever in their measured ranges its parts really are.
2. No part belongs to two pairs.
3. No part is sent to two instruments at once, or to assembly while it's in an instrument.
4. A pair that has been released for assembly is never rearranged.
5. A part is only measured again where that could lead to one more pair.
6. We never get more pairs than we ordered, and only get fewer if no measuring or rearranging of the
   parts that are left could make another.

## Other rules
- A pair that's exactly on the tolerance is accepted.
- Springs and wheels are measured in turn, in the file's order. Measuring stops once the order can
  be filled, so some leftovers may be unmeasured.
- A part gets at most one quick and one fine reading, and its range is what both allow.
- No part is measured again while the unmeasured parts could fill the order by pairing off. Nor
  does a second reading start while there's a fine one under way for each pair that's lacking then.
- A pair isn't borderline if one part's fine range is too wide to fit any partner.
- Of the parts in a chain's borderline pairs, the one with the widest range is measured again first.
- `--hold` releases only the pairs beyond its limit, starting with those whose ranges have the
  closest middles, and passes over a pair while one of its parts is in an instrument. The pairs that
  are left at the end come in their springs' order.
- An instrument that hasn't answered after a minute plus ten times the slower reading time may still
  hold its part, so neither is used again. If all the quick ones fail, the fine ones take over.
- A simulated part's real value is equally likely to be anywhere in a reading's range.
- A part whose two readings don't overlap is set aside. The simulated instruments never cause this,
  and always answer.
- A leftover is only called too soft, stiff, light or heavy, or suited to nothing, if that's so
  wherever in their ranges the parts really are. Otherwise the report says what it may suit.
- Ctrl-C leaves tentative pairs unreleased, and lists their parts with the leftovers.
- A position is one word of ASCII, and can't be on a tray twice, even in another case.
- `actual` has at most four decimal places, and is above 0 and at most 1000.
- `--fine-error` has to be below `--quick-error`, and small enough for two nominal parts to pass.
