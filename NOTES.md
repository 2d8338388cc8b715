# Notes

## Rules that must always hold
1. A file is rebuilt as soon as the packets that arrived determine every block, whatever their order. Nobody is asked for a particular piece.
2. A packet that tells its upload nothing new never counts as progress, even in a batch that's sent again.
3. A packet that contradicts the earlier ones is reported, and changes no block.
4. A file is marked complete only when its length and checksum match its declaration.
5. A range is shown as readable exactly when the packets determine it, and it holds the bytes that were sent.
6. When a batch or an offer is answered with success, what the answer says was stored is stored, whatever was sent or removed before. A packet that was answered for is never lost, even in a crash or a power failure.
7. An offer that succeeds is of the whole file, as its sender has it. Each of its packets is the exclusive-or of just the blocks that it names.
8. Sound packet lines get the same outcomes, and solve the same blocks, as those packets in JSON. A damaged line changes nothing but the count of damaged lines, and once the file is declared, it costs no other line.
9. The sound lines that were read from a cut-off body count as they would in a whole one on a quiet server, however busy it is. The exception is that such a body never brings back a file that was removed after its last byte arrived.
10. A batch that takes a name over leaves just the upload that it would have made under an unused name. One that's refused leaves the earlier upload as it was, and a crash leaves one upload or the other, never a mix.

## Other rules
Access and packets:
- Every route but /healthz needs a token. Any token may use any route, since the callers are one team.
- A packet is malformed if it names no block, names one twice or outside the file, has data of the wrong size, or isn't just one list of `blocks` and one base64 `data`. The rest of its batch still counts.
- If a malformed packet has several flaws, its reason gives just one. A very long field name is cut short there.
- Of two contradictory packets, the earlier stands. If that was the bad one, the file ends with a wrong length or checksum, however many good spares came, and has to be removed and sent again.
- Packets that arrive after the verdict are still judged redundant or contradictory.
- A batch that's sent again adds to the counts of redundant, contradictory and malformed packets, and of damaged lines.
- An empty file is judged as soon as it's declared, and has no packets.

Lines:
- A body of lines is read as lines whatever its `content-type` says.
- A CR ends a line only with its LF. So a line that's cut off between the two is damaged.
- A line's numbers are digits alone, and may have leading zeros. Its base64 is as strict as in JSON: the standard alphabet, with padding.
- A body of lines whose `content-length` is over 8 MiB gets 413 at once, however little of it would have arrived.
- A body of lines that's still arriving doesn't hold up other batches of its upload.
- Broken chunked framing cuts a body off. So does a shutdown, after giving it half a second to end. The shutdown then waits for its lines to be judged.

Corrections and removals:
- A batch needs no packets to take a name over.
- The same checksum with another block size is a different file, after a removal as for 409.
- If a name was removed several times after a cut-off body's last byte, the body counts only if a sound file line declares another file than each of those.
- A byte has arrived once it reaches the server's machine, even if its body is waiting for room. Over a Unix socket, or on a system other than Linux, it arrives when the server reads it.
- A removal's `idempotency-key` is remembered for a day if it removed something. Removing something else under that key gets 409.
- Files stay until someone removes them. The only quota is the disk.

Offers:
- An outgoing file is never replaced. Offering the same one again is fine, and another under its name gets 409.
- An outgoing batch has at most 4 MiB of data, so it may have fewer packets than were asked for.
- A `content-encoding` is read as a list of codings, in capitals or not, and empty items are skipped.

Waiting:
- A request's headers may be silent for only 60 seconds.
- A whole batch waits up to 15 minutes for each of its upload's turn, memory and a core, and then gets 503. An offer waits as long for memory. Smaller ones may get memory first.
- A cut-off body has no limit on its turn or memory, and is tried again if the server runs short of memory.
- A download of over 64 KiB waits for that memory too, and gets 503 after 20 seconds.
- Large bodies and responses share an eighth of the memory. When that's full, a download gets 503, a body waits up to 2 minutes, and a silent caller is cut off early.
- Bodies of lines wait and give way like that too, in a sixteenth of their own. One that gets no room is cut off. A body's first 64 KiB need none.
