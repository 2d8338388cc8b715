# Notes

## Rules that must always hold
1. A file is rebuilt as soon as the packets that arrived determine every block, whatever their order. Nobody is asked for a particular piece.
2. A packet that tells its upload nothing new never counts as progress, even in a batch that's sent again.
3. A packet that contradicts the earlier ones is reported, and changes no block.
4. A file is marked complete only when its length and checksum match its declaration.
5. A range is shown as readable exactly when the packets determine it, and it holds the bytes that were sent.
6. When a batch or an offer is answered with success, what the answer says was stored is stored, whatever was sent or removed before. A packet that was answered for is never lost, even in a crash or a power failure.
7. An offer that succeeds is of the whole file, as its sender has it. Each of its packets is the exclusive-or of just the blocks that it names.
8. Sound packet lines get the same outcomes, and solve the same blocks, as those packets in JSON. A damaged line changes nothing but the count of damaged lines, and once the file is declared, it costs no other line.
9. The sound lines that were read from a cut-off body count as they would in a whole one on a quiet server, however busy it is. The exception is that such a body never brings back a file that was removed after its last byte arrived.
10. A batch that takes a name over leaves just the upload that it would have made under an unused name. One that's refused leaves the earlier upload as it was, and a crash leaves one upload or the other, never a mix.

## Other rules
Requests:
- Every route but /healthz needs a token. Any token may use any route, since the callers are one team.
- An `idempotency-key` makes no difference to a batch or an offer. A removal's is remembered for a day if it removed something. A repeat then gets the first answer and removes nothing, and another removal under that key gets 409.
- An offer or a batch gets 415 `bad_type` if it's gzipped. An offer or a body of lines gets it for any `content-encoding` but `identity`, read as a list, in capitals or not, with empty items skipped. Otherwise an offer with any `content-range` gets 400. Neither refusal changes anything.
- Files stay until someone removes them. The only quota is the disk.

Packets:
- A packet is malformed if it names no block, names one twice or outside the file, has data of the wrong size, or isn't just one list of `blocks` and one base64 `data`. The rest of its batch still counts.
- A receipt's `first_malformed` has that `packet`'s place in the batch, from 0, and a `reason` of at most 200 characters, which gives one flaw and names any field at fault. It isn't stored.
- Packets that arrive after the verdict are still judged redundant or contradictory.
- A batch that's sent again adds to the counts of redundant, contradictory and malformed packets, and of damaged lines.
- An empty file is judged as soon as it's declared, and has no packets.

Lines:
- A body of lines is read as lines whatever its `content-type` says. Empty lines are skipped, the last needs no ending, and file lines may come anywhere and often.
- A CR ends a line only with its LF, so a line that's cut off between the two is damaged. Damage to an ending joins two lines, and costs both.
- A line's numbers are digits alone, and may have leading zeros. Its base64 is as strict as in JSON: the standard alphabet, with padding.
- Only sound packet lines have outcomes and places. One that can't be read as a packet is malformed.
- Only a receipt for lines has its own `damaged_lines`. A summary's is the upload's total.
- A body is refused whole, and changes nothing, for the first of these that applies:
  1. It has more than 8 MiB, or its `content-length` says so, which is answered at once: 413.
  2. A sound file line isn't an allowed declaration: 400.
  3. Sound file lines declare different files, or differ from a declaration that can no longer be corrected: 409 `different_file`.
  4. There's no upload and no sound file line: 400 `no_declaration`.
  5. It has more than 4,096 sound packet lines: 400.
- A closed connection, too long a silence, broken chunked framing, a lack of memory or a shutdown cuts a body off.
- A shutdown gives an open body half a second to end, and waits for its lines to be judged. If that takes over 8 seconds, the sender may get a 5xx, and the lines still count.

Corrections and removals:
- The same checksum with another block size is a different file, after a removal as for 409.
- A batch needs no packets to take a name over, so until a packet is useful, the last declaration to be judged stands. A body with no sound file line goes by the upload's.
- After several removals, a cut-off body counts only if it declares another file than each one that was removed since its last byte. Any batch that counts after a removal starts a new upload.
- A byte has arrived once it reaches the server's machine, even if its body is waiting for room. Over a Unix socket, or on a system other than Linux, it arrives when the server reads it.

Offers:
- An outgoing file is never replaced. Offering the same one again is fine, and another under its name gets 409.
- An outgoing batch has at most 4 MiB of data, so it may have fewer packets than were asked for. As lines, it has the file line first, and again after every 20th packet.

Waiting and memory:
- A whole batch waits up to 15 minutes for each of its upload's turn, memory and a core, and then gets 503. An offer waits as long for memory, and a download of over 64 KiB for 20 seconds. Smaller ones may get memory first.
- A cut-off body waits for its turn and for memory with no limit, and is tried again if the server runs short of memory. After a 503, as from a failing disk, it's tried for 15 minutes or more.
- Large bodies and responses share an eighth of the memory. When that's full, a download gets 503, a body waits up to 2 minutes, and a silent caller is cut off early.
- Bodies of lines wait and give way like that too, in a sixteenth of their own. A body's first 64 KiB need none.
- Memory holds the work on the latest 1,000 uploads, or on as few as five of the largest, and on fewer while memory is short or thousands of bodies are open. Any other's next batch takes up to a second or two longer, to read its file. That file goes with its upload's verdict or removal, or at a restart.
- An upload's earlier work is repeated if the disk had no space for that file, or if its last batch was saved but then failed with a 5xx.
