# Reviews

## 2027-01-09, of c23f698

All of this was run against the built program, with `STET_MEMORY=2G` on four cores.

### Bugs

**1. With six of the largest uploads under way, small batches take 25 s each, and cut-off lines are lost.**

Input:
1. Declare six uploads, each of 64 MiB of zeros in blocks of 4,096, which is the default for an offer. Send each 15 batches of 1,024 packets. Each packet names 24 or 25 random blocks, as the service's own do.
2. Open 60 connections, going round the six uploads. On each, begin a body of lines that has the file line and 11 more such packets, about 60 KB. Send all but its last 100 bytes.
3. Wait a second, and close them all, as a dropped link would.

The right answer: each upload gains 100 useful packets and 10 damaged lines. NOTES.md's rule 12 says that the sound lines of a cut-off body count, and README.md that what arrived is judged and saved. It should take seconds: with five such uploads, a one-packet batch takes 0.05 s.

What it did: it saved one body every 25 s, for 17 minutes. It kept 43 bodies and dropped 17, so 170 sound packets that had crossed the link were lost. One upload gained 80 packets, and the others 70. Only the log told of it, with `503 the upload is busy`.

The slowness needs no cut-off body or crowd. One-packet JSON batches, sent one at a time round the six uploads, each took 24 to 29 s. README.md does say that the cache holds five of the largest, and NOTES.md that a batch gets 503 after 15 minutes. But neither lets rule 12 lapse, and a sender who has gone can't be told to send again.

### For the owner to decide

README.md or NOTES.md names each of these, or they're too slight to call bugs. Each was seen.

- **The ticket's takeover is narrower than it asked.** Send "aurora" in blocks of 2 with just the packet `[0, 1]`. Nothing is readable, yet a batch in blocks of 3 gets 409. So a mistyped checksum or length, which leaves packets useful, still can't be corrected. This is NOTES.md's open question.
- **A late batch can undo a correction for good.** Declare blocks of 3, correct that to 2 with no useful packet, and let an old batch with a useful packet arrive. The right declaration now gets 409. The same happens if the old batch arrives just after a removal.
- **One bad JSON packet costs the whole file.** Send `[0]` "YHU=" for "aurora", and then each right packet ten times. The ten good copies of block 0 are called contradictory, and the upload ends as `wrong_checksum`. It has to be removed and sent again in full.
- **Slow senders can crowd out a whole body of lines.** Sixteen bodies had each sent 7.5 MB, and went on at 1 KB/s. A seventeenth, with 180 packets in 1 MB, waited 2 minutes, got 408, and kept 14 of them.
- **Three slow downloads of a 64 MiB file** make the next get 503. A JSON batch still got through.
- **A shutdown gives a sender of lines 504 `unsure`,** where README.md says 408 `cut_off`. The lines were saved, even when that took 44 s.
- **Silence in a request's headers** gets 408 after 60 s. NOTES.md allows 15 minutes "within a request", which holds only for the body and the response.
- **A connection that's reset** within about a millisecond of sending can lose all of its lines. None were lost after 10 ms, or on an ordinary close.
- **An offer ignores `content-range` and `content-encoding`.** "ora" with `bytes 3-5/6` gets 201 as a file of 3 bytes, so a resumed PUT offers just the tail. A gzipped offer is stored gzipped, and gzipped lines count as damaged, though gzipped JSON gets 415.

### What else was tried, and held

- 12,000 random batches and removals, in JSON and damaged lines, with takeovers and kills, against a separate solver. Outcomes, counts, ranges, bytes and verdicts all agreed.
- Eight callers racing with two declarations for one name, and a kill in the middle. No packet that was answered for was lost.
- Strangers, repeated removals, odd names, odd JSON and lines, paging, and bodies at and just over 8 MiB, with and without chunks.
- Files from empty to 64 MiB, out and in again in both forms. Up to 1,000 bodies whose connections closed at once.
- Real silences of 14 minutes in bodies and responses, one of over 15, and bodies that trickled for 20.
- Data from two earlier builds, a data folder behind a link, a second server on one folder, and store files that were cut short, changed or missing. A journal that's cut short loses its tail, and says so in the log.

## 2027-01-09, a second review, of d3296af

The code is the same as above, so that review's bug is still open. This one ran the built program in the same way, and looked where that one didn't.

### Bugs

**2. A crowd of downloads makes the server lose a cut-off body of lines.**

Input, with `STET_MEMORY=2G`, as README.md asks:
1. Upload five random files of 64 MiB in blocks of 4,096, until each is `complete`.
2. Send `part` 64 MiB of zeros in blocks of 65,536, as lines, until it needs 3 more packets. Each packet names 24 or 25 random blocks.
3. Begin a body of lines for `part` that has the file line and 20 more such packets. Send all but its last 100 bytes, and wait half a second.
4. Start 48 `curl`s of `GET /uploads/NAME/content`, going round the five files. As soon as the last has started, close the body's connection.

It depends on timing, so repeat steps 2 to 4 under new names.

The right answer: `part` is `complete`, with 1 damaged line, as it is without the downloads. Rule 12 says that the sound lines of a cut-off body count, and README.md that they're saved even when the server is short of memory. NOTES.md says that a batch waits until there's memory, and that it's a download that gets 503.

What it did: `part` stayed `receiving`, with 3 packets needed and no damaged line, and was the same after a restart. All 19 sound packets were lost, though they determined the file. Only the log told of it, mostly as `POST /uploads/:name/lines was stopped because the process is near its memory limit`. Often every download got 200. Sending the same cut-off body to the quiet server then completed the file.

| Going on when the link dropped | Bodies lost |
|-|-|
| 48 downloads | 5 of 8 |
| 32 downloads | 6 of 13 |
| 16 downloads, and one offer of 64 MiB | 2 of 8 |
| 16 or 24 downloads alone | 0 of 18 |

With 32 downloads, none of 8 was lost when the connection closed a tenth of a second after the first began. This differs from bug 1, since the body is lost within seconds, and no other batch is waiting.

### For the owner to decide

Each was seen.

- **Bug 1's slowness needs no large files.** Fifteen uploads of 4 MiB in the ticket's blocks of 256 bytes, each with 16,000 packets, are enough. One-packet batches that went round them took 8 to 10 s each, against 0.02 s with fourteen. README.md's "the latest 1,000 uploads, or five of the largest" wouldn't lead anyone to expect that.
- **A body that gets further can keep less.** The ticket's 1 MiB in blocks of 256 has 4,096 blocks, so one body can't hold it with a spare. A body of 4,300 packets that was cut off after 4,000 kept them all. Cut off after 4,200, it kept none, and left no upload. Both got the same 408 `cut_off`. That's README.md's fifth refusal.
- **A stalled body brings a removed upload back.** Let a body for `daily` stall after one sound packet. Complete the file on another connection, remove it, and then close the first. The old upload is back, and the next file under that name gets 409. Those lines arrived before the removal, and a dead link may go unnoticed for 15 minutes.
- **A moment without room on the disk loses a cut-off body.** With writes refused for one second, by a limit on file size, its 10 sound packets were dropped. README.md names only the 15-minute wait as a way to lose one.
- **Pipelined bodies are lost when the connection closes.** Five whole bodies of lines were sent on one connection without waiting for receipts. If it was then closed or half closed, only the first was saved. If it stayed open, all were.

### What else was tried, and held

- Batches in JSON and as lines that trickled for 62 minutes, and an offer that trickled for 32.
- A store of 5 GiB in 2 GB of memory, and one of 10 million blocks, with restarts and removals. The space came back.
- Finishing the largest upload after a restart, in JSON, in lines and cut off, while 32 other callers kept the server busy. None of them failed.
- 25 kills around the one change that solves all of a 64 MiB file. Refused writes between batches, which got 507 and cost no packet that was answered for. A shutdown with 15 bodies waiting, which saved them all.
- Chains, bands and the packets of an LT code, for 64 MiB in 16,384 blocks, which took 6 to 34 s. The ticket's file with one bit in 10,000 flipped. Outgoing files of 1 to 300 blocks, which needed under two spares on average.
- Crowds of 8 MiB bodies with four million lines or block numbers. Repeated JSON fields, lone surrogates, deep nesting, odd headers, `expect`, HTTP/1.0, a cut-off offer, and whole bodies whose senders left at once.

## Since those reviews

Bugs 1 and 2 are fixed, and slow/many_uploads.py and test/downloads.py have their inputs. So are the shutdown's 504, the resumed or gzipped offer, and the stalled body that brought an upload back. The question about corrections is settled. README.md lists the ways in which lines can still be lost.
