# Notes

## Open questions
- **When should a pair be released?** The spec doesn't say. A pair that leaves early can take the
  only partner of another part, and so leave short an order that the batch could have filled. So
  pairs stay tentative until measuring ends, unless the user chooses that risk with `--hold`.
- **What is shared?** The spec says "shared instruments". Here, every instrument takes both springs
  and wheels, one part at a time.

## Rules that must always hold
1. Every pair keeps time within the tolerance, wherever in their measured ranges its parts really are.
2. No part belongs to two pairs.
3. No part is sent to two instruments at once, or to assembly while it's in an instrument.
4. A pair that has been released for assembly is never rearranged.
5. A slow, fine measurement is only spent on a part where it could lead to one more pair.
6. We never get more pairs than we ordered, and only get fewer if no measuring or rearranging of the
   parts that are left could make another.
