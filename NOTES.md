# Notes

## Open questions
SPEC.md leaves these open. Each has the answer that the program gives today.

- **What follows a rejected uncross price?** The symbol uncrosses at the price that the rules choose,
  and the replay goes on from there. Leaving it halted would reject the rest of its day for one fault.
- **Which transitions are declared?** Those that the reviewer proposes with the upload, or else a
  standard set. A set that would let continuous trading skip the halt or pre-open is refused.
- **Do trades move the reference price?** No. Only a `reference` message does.
- **What is the price when nothing can match inside the collar?** The same tie-breaks choose one, and
  its volume is 0.
- **What if the collar leaves the book crossed?** Those orders match once continuous trading begins.
  The collar applies only to the uncross.
- **Do reviewers share reviews?** No. Anyone who can reach the server may join, and sees only their own.

## What must always hold
1. A symbol only moves along the declared transitions.
2. Continuous trading never reaches the uncross without a halt or a pre-open in between.
3. The uncross price is inside the collar, and no price there matches more. Ties go to the smaller
   imbalance, and then to the price nearest the reference. Any other recorded price is rejected.
4. An uncross never matches more than either side offers at its price.
5. The same upload always gives the same report, and an accepted upload gets all of it, even if the
   server crashes on the way.
6. A large upload doesn't hold up a small one.
7. Nobody sees or changes another reviewer's sessions or reports.
