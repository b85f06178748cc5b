# Reviews

## 2027-01-07, of commit c1b9f5c
One bug, which is a delay. I saw no wrong report and no lost data.

### Bug: large uploads that arrive together hold up another reviewer's small one
**Input.** Ann sends 20 uploads of this 19 MB file at the same time, each under its own name, as a script
that loads a month of sessions might. That's within all of her limits, and each is accepted.

    print("symbol,type,order,price,quantity")
    for i in range(500_000): print(f"S{i % 500},buy,order{i:013},10.00,100")

While they're in progress, Bob uploads the header and the one message `A,halt,,,`, waits for its report,
deletes it, and repeats.

**The right answer.** Bob gets each report about as soon as he would beside one large upload, however many
Ann sends. SPEC.md says that "a large upload must not hold up a small one", and so does rule 6 of NOTES.md.
The waits that NOTES.md allows are for a busy worker, or behind one's own reviews.

**What it did.** Bob's wait grew with the number of Ann's uploads. Most of it was before his
`POST /reviews` was answered. These times are from the built server on four cores.

| Ann's uploads | Bob's longest wait for a report |
|-|-|
| None | 0.01 s |
| 1 | 0.4 s |
| 20, one after another | 0.6 s |
| 5 at once | 1.1 s |
| 20 at once, in three runs | 6.4, 6.7 and 6.1 s |
| 20 at once of test/run.py's full-size `busy_day`, in two runs | 12 and 8 s |

With that last file, he also waited 3.2 s when six reviewers sent one each, and 3.3 s when Ann sent 20
reruns at once. With `STET_MEMORY=2G`, 50 uploads at once got 17 reviews, 18 replies of 503 and 15 of 500
("low on memory right now: it may have been done"). All 17 finished, and none of Bob's was refused.

### For the owner to decide
README.md or NOTES.md allows each of these, but each could mislead or hold up a reviewer.
1. **The wider set lets a symbol skip its auction, with no rejection.** `A,reference,,10.00,`
   `A,buy,b,20.00,100` `A,sell,s,20.00,100` `A,imbalance,,,` `A,continuous,,,` opens by trading 100 shares
   at twice the reference, under a collar of 5%. So does a reopening after a halt. A reviewer who adds the
   two moves for mid-day periods stops being told of these. It's the open question in NOTES.md.
2. **A comparison can blame the rules for a change of version.** I uploaded `A,reference,,10.00,`
   `A,buy,b,10.00,100` `A,sell,s,10.00,100` `A,cancel,b,,40` `A,uncross,,10.00,60` to the build of fbb6299,
   from before partial cancels. On this build its rerun gets the 409, so I did as that says, and uploaded it
   with a collar of 501. The comparison says "The collar goes from 500 to 501 bp", and that shares uncrossed
   go from 0 to 60. The collar has no part in that, and the page gives no warning.
3. **An auction with no trade can be rejected for its price.** After `A,reference,,10.00,` and
   `A,buy,b,10.00,100`, the print `A,uncross,,10.00,0` is rejected in favor of 0 shares at 10.01.
4. **A small upload waits behind its own reviewer's slow ones.** It took 9 s behind ten of test/run.py's
   `deepest_book`, while another reviewer's took 0.01 s.
5. **Anyone who can reach the server may join,** and each new name gets its own share of the workers and
   1 GiB of files, besides their copies and reports.

### What I tried, on the built server
- 120 random sessions, each under two random sets of rules, against a model that I wrote in Python. Every
  rejection, final state, total and exported line agreed, across page breaks too.
- Odd files: a BOM, CRs, blank lines, quotes, repeated columns, one session inside another, and numbers at
  and past each limit. Odd symbols and file names, through their links, the download and the export.
- Eight shapes of session at the limits, each uploaded, rerun, compared, exported and deleted. No page took
  over half a second.
- A stranger and another reviewer on a review's routes, another site's form, 40 copies of one upload from
  20 callers, 130 reruns racing for the 100 reviews, repeats at the 1 GiB limit, and 60 stalled uploads.
- Three kills and three stops during large replays, leaving during one and joining again under the same
  name, and the data of two earlier versions.

There's no browser here, so I ran the live pages only through test/live.sh, which passes.
