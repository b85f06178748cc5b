# Notes

## Open questions
None.

## What must always hold
1. A symbol only moves along the declared transitions.
2. Continuous trading never reaches the uncross without a halt or a pre-open in between, even by way of
   an imbalance period.
3. The uncross price is inside the collar, and no price there matches more. Ties go to the smaller
   imbalance, and then to the price nearest the reference. Any other recorded price is rejected, and
   "nothing traded" is accepted exactly when no price in the collar matches any shares.
4. An uncross never matches more than either side offers at its price. It takes the same volume from
   each side, and only from orders whose limit allows that price.
5. A cancel never takes off more shares than it names, never changes another order, and never costs an
   order its place.
6. No shares trade during an imbalance period, and once continuous trading resumes, no bid meets an ask.
7. Adding `continuous>imbalance` or `imbalance>continuous` changes nothing in the report of a symbol that
   never tries either move.
8. The same file, name and rules always give one review and the same report, whatever the order of the
   transitions. An accepted upload gets all of that report, even if the server crashes on the way, so the
   server doesn't start with too little memory for the largest sessions.
9. Every rule that's sent is used or refused, and a rerun gives the report that an upload under its rules would.
10. Each symbol of a review is either waiting or reported, and the review's counts agree with its symbols'
    reports. A report is saved whole, and nothing changes it until its review is deleted.
11. A comparison lists a line exactly when the two reports differ on it, and its totals are theirs.
    Swapping the reviews lists the same lines, with the sides swapped.
12. The largest sessions can be uploaded, rerun, compared and exported, even if nearly every line differs.
    None of that holds up another reviewer's small upload, even when many arrive together.
13. Nobody sees or changes another reviewer's sessions or reports, even through a rerun or a comparison.

## Other rules

### States and transitions
- A set of transitions with `continuous>uncross` is refused. So is one with `continuous>imbalance` and
  `imbalance>uncross`, unless it also has `pre_open>imbalance` or `halt>imbalance`, as the standard set does.
- A move to the state that a symbol is already in is an undeclared transition.
- When an uncross is rejected for want of a halt or a pre-open, the symbol stays in its imbalance period.
  That rule comes after the declared transitions, and before the need for a reference price.
- `imbalance>continuous` ends any imbalance period, since the reviewer declared that move. So it also lets
  a symbol open, or reopen after a halt, with no uncross.

### The uncross
- Only a `reference` message moves the reference price. Trades don't.
- An uncross with no reference price is rejected, and doesn't move the symbol. So under the standard
  transitions, its move to continuous trading is rejected too.
- Any tick in the collar can be the uncross price, even one that no order names. Both ends of the
  collar are inside it.
- When nothing can match inside the collar, the same tie-breaks choose a price, and its volume is 0. With
  a lone bid at the reference, that's one tick above it, so a print of 0 at the reference is rejected.
- Orders that the collar leaves crossed match once continuous trading begins.
- A rejected message changes nothing, except for a misprinted uncross. That gets one rejection, for
  the first of these that it breaks: collar, volume, imbalance, nearness, printed quantity. The symbol then
  uncrosses at the price that the rules choose, and the replay goes on from there.
- A printed quantity has to be all that matches at the price, and no less.
- A wrong "nothing traded" is rejected as a print of 0 at the chosen price would be. Like any uncross, it
  needs a declared transition and a reference price.

### Orders and cancels
- Orders fill by price and then by arrival, with market orders first. They're accepted in every state,
  and match only in an uncross or in continuous trading.
- What's left of a market order expires in continuous trading.
- A cancel works in any state. Under other rules than the venue's, more of its order may have filled. So
  one for at least what's left removes the order, and is only rejected if nothing is left.

### A session's file
- A line that can't be read, or a price that's off the tick, refuses the whole upload with its line
  number. One tick size covers every symbol in a review.
- A line has at most 1,000 bytes. A symbol has 1 to 32 printable ASCII characters, and its case matters.
  A price is at most 10^12 ticks, and an order at most 10^12 shares.
- An uncross with no price and any quantity but 0 refuses the upload.
- A cancel's quantity is blank or a whole number from 1 to 10^12. Any other refuses the upload.

### Uploads and reruns
- An upload with any other field than the form's, or with a rule that's sent as a file, is refused.
- An upload or a rerun whose address has any query field gets a 400, which says to send the rules in the form.
- A rerun has an upload's refusals and limits. Its file counts toward the 1 GiB again, as an upload's
  would. A field that's blank, unknown, sent twice or sent as a file is refused.
- Of several faults, an upload is told of the first in this order: the tick, the collar, the transitions,
  a missing file, a stray field and a bad line. A rerun is told of a stray field first.
- A review's name is the first 200 bytes of its file's name.
- A repeated upload or rerun leads to the review that's already there, which goes on showing its transitions
  in the order that they were first sent. One that's deleted and sent again as it was gets the same address.

### Comparisons and exports
- Two reviews can be compared if their files have the same bytes, whatever their names. Different files
  get a 400, but a review that's missing or someone else's gets a 404 first.
- An uncross of 0 has shares but no price. How a rule was broken isn't compared.
- Continuous trading belongs to no line, so its totals can differ where no line does.
- A comparison counts only the symbols that have finished on both sides, in its totals too. It lists the
  rules that either side broke, and the order of the transitions isn't a change.
- The symbol whose shares uncrossed changed most, up or down, comes first, and ties go by symbol.
- The export is a 409 until both reviews have finished, and breaks off if one is deleted while it's being
  downloaded. Its rows are by symbol in byte order and then by line, and end in LF.

### Pages
- The list of reviews has the newest first. A results page lists its comparisons oldest first.
- If an unfinished results page or comparison is refused its event stream, it reads itself again every
  half second. It does the same while its reads fail, or something other than the server answers them.

### Reviewers
- Anyone who can reach the server may join, and has reviews of their own. Nothing limits how many join,
  and each gets their own share of the workers and of the disk.
- `DELETE /me` removes a reviewer, with all of their reviews.

### Taking turns
- Uploads and reruns wait their turn to be saved, with reviewers taking turns. The server saves one file of over
  1 MB at a time, one smaller file of over 64 KiB, and four of the rest. So a small one waits for about one
  large save.
- An upload gets a 503 if there's no room for its body within 30 s. So does an upload or a rerun that has
  then waited four minutes for memory, or for its turn. Bodies may use an eighth of the memory.
- A symbol is large if it has over 25,000 messages or 1 MB. At most three are replayed at once, and their reports
  take turns with the large files. The server works on one large symbol or file for each whole GiB of its memory.
- There are eight workers. A reviewer uses at most three and a review two, and a free one goes to the
  reviewer who has fewest. A replay isn't interrupted, so if they're all busy, a newcomer waits for one
  symbol that isn't large. The slowest large one takes 4 to 12 s, depending on the machine.
- A reviewer's own reviews take turns, so a new one waits for about two symbols of each that's running.
  With hundreds of reviews running on the server, that can be 20 symbols of each. So a small upload may
  wait behind its own reviewer's slow ones.

### What earlier versions saved
- A review that's too old to be rerun gets its 409 even if no rule changes, or its prices are off the new
  tick. A query, a body that isn't a form and bad rules get their own refusals first.
- In an upload that an earlier version accepted, a cancel whose quantity can't be read removes the whole order.
- If an earlier version saved two reviews that differ only in the order of their transitions, both stay,
  and a repeated upload may lead to either.
- If a version from before large symbols took turns left a review unfinished, its large symbols are replayed
  without waiting for room. Only their reports take turns.
