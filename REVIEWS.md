# Reviews

## 2027-01-09, of c23f698

All of this was run against the built program, with `STET_MEMORY=2G` on four cores.

### Bugs

**1. With six of the largest uploads under way, small batches take 25 s each, and cut-off lines are lost.**

Input:
1. Declare six uploads, each of 64 MiB of zeros in blocks of 4,096, which is the default for an offer. Send each 15 batches of 1,024 packets. Each packet names 24 or 25 random blocks, as the service's own do.
2. Open 60 connections, going round the six uploads. On each, begin a body of lines that has the file line and 11 more such packets, about 60 KB. Send all but its last 100 bytes.
3. Wait a second, and close them all, as a dropped link would.

The right answer: each upload gains 100 useful packets and 10 damaged lines. NOTES.md's rule 12 says that the sound lines of a cut-off body count, and README.md that what arrived is judged and saved. It should take seconds: with five such uploads, a one-packet batch takes 0.05 s.

What it did: it saved one body every 25 s, for 17 minutes. It kept 43 bodies and dropped 17, so 170 sound packets that had crossed the link were lost. One upload gained 80 packets, and the others 70. Only the log told of it, with `503 the upload is busy`.

The slowness needs no cut-off body or crowd. One-packet JSON batches, sent one at a time round the six uploads, each took 24 to 29 s. README.md does say that the cache holds five of the largest, and NOTES.md that a batch gets 503 after 15 minutes. But neither lets rule 12 lapse, and a sender who has gone can't be told to send again.

### For the owner to decide

README.md or NOTES.md names each of these, or they're too slight to call bugs. Each was seen.

- **The ticket's takeover is narrower than it asked.** Send "aurora" in blocks of 2 with just the packet `[0, 1]`. Nothing is readable, yet a batch in blocks of 3 gets 409. So a mistyped checksum or length, which leaves packets useful, still can't be corrected. This is NOTES.md's open question.
- **A late batch can undo a correction for good.** Declare blocks of 3, correct that to 2 with no useful packet, and let an old batch with a useful packet arrive. The right declaration now gets 409. The same happens if the old batch arrives just after a removal.
- **One bad JSON packet costs the whole file.** Send `[0]` "YHU=" for "aurora", and then each right packet ten times. The ten good copies of block 0 are called contradictory, and the upload ends as `wrong_checksum`. It has to be removed and sent again in full.
- **Slow senders can crowd out a whole body of lines.** Sixteen bodies had each sent 7.5 MB, and went on at 1 KB/s. A seventeenth, with 180 packets in 1 MB, waited 2 minutes, got 408, and kept 14 of them.
- **Three slow downloads of a 64 MiB file** make the next get 503. A JSON batch still got through.
- **A shutdown gives a sender of lines 504 `unsure`,** where README.md says 408 `cut_off`. The lines were saved, even when that took 44 s.
- **Silence in a request's headers** gets 408 after 60 s. NOTES.md allows 15 minutes "within a request", which holds only for the body and the response.
- **A connection that's reset** within about a millisecond of sending can lose all of its lines. None were lost after 10 ms, or on an ordinary close.
- **An offer ignores `content-range` and `content-encoding`.** "ora" with `bytes 3-5/6` gets 201 as a file of 3 bytes, so a resumed PUT offers just the tail. A gzipped offer is stored gzipped, and gzipped lines count as damaged, though gzipped JSON gets 415.

### What else was tried, and held

- 12,000 random batches and removals, in JSON and damaged lines, with takeovers and kills, against a separate solver. Outcomes, counts, ranges, bytes and verdicts all agreed.
- Eight callers racing with two declarations for one name, and a kill in the middle. No packet that was answered for was lost.
- Strangers, repeated removals, odd names, odd JSON and lines, paging, and bodies at and just over 8 MiB, with and without chunks.
- Files from empty to 64 MiB, out and in again in both forms. Up to 1,000 bodies whose connections closed at once.
- Real silences of 14 minutes in bodies and responses, one of over 15, and bodies that trickled for 20.
- Data from two earlier builds, a data folder behind a link, a second server on one folder, and store files that were cut short, changed or missing. A journal that's cut short loses its tail, and says so in the log.
