# Reviews

## 2027-01-07, of commit c1b9f5c
One bug, which is a delay. I saw no wrong report and no lost data.

### Bug: large uploads that arrive together hold up another reviewer's small one
**Input.** Ann sends 20 uploads of this 19 MB file at the same time, each under its own name, as a script
that loads a month of sessions might. That's within all of her limits, and each is accepted.

    print("symbol,type,order,price,quantity")
    for i in range(500_000): print(f"S{i % 500},buy,order{i:013},10.00,100")

While they're in progress, Bob uploads the header and the one message `A,halt,,,`, waits for its report,
deletes it, and repeats.

**The right answer.** Bob gets each report about as soon as he would beside one large upload, however many
Ann sends. SPEC.md says that "a large upload must not hold up a small one", and so does rule 6 of NOTES.md.
The waits that NOTES.md allows are for a busy worker, or behind one's own reviews.

**What it did.** Bob's wait grew with the number of Ann's uploads. Most of it was before his
`POST /reviews` was answered. These times are from the built server on four cores.

| Ann's uploads | Bob's longest wait for a report |
|-|-|
| None | 0.01 s |
| 1 | 0.4 s |
| 20, one after another | 0.6 s |
| 5 at once | 1.1 s |
| 20 at once, in three runs | 6.4, 6.7 and 6.1 s |
| 20 at once of test/run.py's full-size `busy_day`, in two runs | 12 and 8 s |

With that last file, he also waited 3.2 s when six reviewers sent one each, and 3.3 s when Ann sent 20
reruns at once. With `STET_MEMORY=2G`, 50 uploads at once got 17 reviews, 18 replies of 503 and 15 of 500
("low on memory right now: it may have been done"). All 17 finished, and none of Bob's was refused.

### For the owner to decide
README.md or NOTES.md allows each of these, but each could mislead or hold up a reviewer.
1. **The wider set lets a symbol skip its auction, with no rejection.** `A,reference,,10.00,`
   `A,buy,b,20.00,100` `A,sell,s,20.00,100` `A,imbalance,,,` `A,continuous,,,` opens by trading 100 shares
   at twice the reference, under a collar of 5%. So does a reopening after a halt. A reviewer who adds the
   two moves for mid-day periods stops being told of these. It's the open question in NOTES.md.
2. **A comparison can blame the rules for a change of version.** I uploaded `A,reference,,10.00,`
   `A,buy,b,10.00,100` `A,sell,s,10.00,100` `A,cancel,b,,40` `A,uncross,,10.00,60` to the build of fbb6299,
   from before partial cancels. On this build its rerun gets the 409, so I did as that says, and uploaded it
   with a collar of 501. The comparison says "The collar goes from 500 to 501 bp", and that shares uncrossed
   go from 0 to 60. The collar has no part in that, and the page gives no warning.
3. **An auction with no trade can be rejected for its price.** After `A,reference,,10.00,` and
   `A,buy,b,10.00,100`, the print `A,uncross,,10.00,0` is rejected in favor of 0 shares at 10.01.
4. **A small upload waits behind its own reviewer's slow ones.** It took 9 s behind ten of test/run.py's
   `deepest_book`, while another reviewer's took 0.01 s.
5. **Anyone who can reach the server may join,** and each new name gets its own share of the workers and
   1 GiB of files, besides their copies and reports.

### What I tried, on the built server
- 120 random sessions, each under two random sets of rules, against a model that I wrote in Python. Every
  rejection, final state, total and exported line agreed, across page breaks too.
- Odd files: a BOM, CRs, blank lines, quotes, repeated columns, one session inside another, and numbers at
  and past each limit. Odd symbols and file names, through their links, the download and the export.
- Eight shapes of session at the limits, each uploaded, rerun, compared, exported and deleted. No page took
  over half a second.
- A stranger and another reviewer on a review's routes, another site's form, 40 copies of one upload from
  20 callers, 130 reruns racing for the 100 reviews, repeats at the 1 GiB limit, and 60 stalled uploads.
- Three kills and three stops during large replays, leaving during one and joining again under the same
  name, and the data of two earlier versions.

There's no browser here, so I ran the live pages only through test/live.sh, which passes.

## 2027-01-07, a second review, of commit 81a1333
No new bug. The code is as it was above, so that bug and those five questions are still open.

### For the owner to decide
README.md or NOTES.md allows each of these.
1. **The standard set also lets shares trade far outside the collar, with no rejection.** `A,reference,,10.00,`
   `A,buy,b,20.00,100` `A,sell,s,20.00,100` `A,uncross,,,0` `A,continuous,,,` is reported as "0 at 10.00", with
   a continuous volume of 100. Nothing says that those shares traded at twice the reference. Forbidding the
   skipped auction in the first review's question 1 wouldn't change this.
2. **On a server with little memory, an accepted upload can wait for good, and its page doesn't say why.**
   With `STET_MEMORY=256M`, the header and 500,000 lines of `A,continuous,,,` (8 MB) are accepted. The page
   still said "waiting" after 140 s, while the log showed each try running out of memory. It was stuck at
   320M too, and finished at 384M. Another reviewer's uploads still finished, and a restart with more memory
   gave the whole report. README.md excepts running out of memory, but doesn't say how much is enough. At
   512M some 20 MB uploads were refused, and at 1G none of mine was, sent one at a time.
3. **A price that's off the tick stops the whole review, and isn't listed as a rejection.** One print of
   `A,uncross,,10.005,100` gets a 400, so no symbol is replayed. For the same reason, a coarser tick can
   seldom be tried on a real session: rerunning example.csv with `tick=0.25` gets a 400 for line 4.
4. **The same transitions in another order make a second review.** Uploading example.csv with
   `pre_open>halt halt>uncross`, and again with `halt>uncross pre_open>halt`, uses two of the 100 reviews,
   though their comparison says "The rules are the same." NOTES.md says that the same file, name and rules
   lead to one review, and README.md that uploads which differ in any way get two.

### What I tried, on the built server
- 12,000 files with stray quotes, CRs, BOMs and control characters. Each of the 2,497 that were accepted
  finished, with the symbols and counts of messages that Python's csv module finds. The rest got a 400.
- Nine more shapes of large file, such as 20 million blank lines, 965 columns, and lines that grow fivefold
  as HTML. Each was uploaded, rerun, compared and exported.
- A small upload beside 40 of the largest results pages, comparisons, exports or downloads at once (0.2 s at
  worst), beside 15 large deletes or a reviewer leaving (1 s), and beside three reviewers' slowest symbols
  (0.6 s, or 1.7 s while they were being uploaded).
- Ten callers uploading, rerunning, deleting, downloading and exporting the same two reviews for 45 s. Every
  download and export that got a 200 was exact, the reports ended as they began, and no file was left over.
- Each file of the data cut short, changed by one bit or removed. The server refused to start, a download
  failed, or the seven replies that I read were unchanged. Also the data through a link, a second server on
  it, and writes that fail during a replay, which then finished.
- Memory limits from 256M to 2G, with up to three reviewers' largest symbols running.
- The rerun form sent back as it's shown, for nine ticks. Extreme page and line numbers, idempotency keys,
  105 event streams, logging out with one open, and leaving during uploads.

I used no browser.
