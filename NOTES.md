# Notes

## Open questions about the spec
- Is the same content in other blocks "a different file" from one that was removed? It's taken to be, as it is for 409 `different_file`. So a cut-off body still counts after a removal if it declares the same checksum with another block size.

## Rules that must always hold
1. A file is rebuilt as soon as the packets that arrived determine every block, whatever their order. Nobody is asked for a particular piece.
2. A packet that tells nothing new never counts as progress.
3. A packet that contradicts the earlier ones is reported, and changes no block.
4. A file is marked complete only when its length and checksum match its declaration.
5. A range is shown as readable exactly when the packets determine it, and it holds the bytes that were sent.
6. A packet that the service has answered for is never lost, even in a crash or a power failure.
7. A packet of an outgoing file is the exclusive-or of just the blocks that it names.
8. When a batch or an offer is answered with success, what the answer says was stored is stored, whatever was sent or removed before.
9. A batch that's sent again never counts as progress twice in one upload.
10. A damaged line changes nothing but the count of damaged lines. Once the file is declared, it costs no other line.
11. Sound packet lines get the same outcomes, and solve the same blocks, as those packets in JSON.
12. The sound lines that were read from a cut-off body count as they would in a whole one on a quiet server, however busy it is. Rule 16 is the exception.
13. A batch that takes a name over leaves just the upload that it would have made under an unused name.
14. A batch that's refused leaves the earlier upload as it was. A crash during a takeover leaves one upload or the other, never a mix.
15. An offer that succeeds is of the whole file, as its sender has it.
16. A cut-off body never brings back a file that was removed after its last byte arrived.

## Other rules
- Every route but /healthz needs a token. Any token may use any route, since the callers are one team.
- Of two contradictory packets, the earlier stands. If that was the bad one, the file ends with a wrong length or checksum, however many good spares came, and has to be removed and sent again.
- A file has the right length when only zeros follow its declared end.
- A JSON batch that's cut off, or is no longer JSON, is lost whole.
- A body of lines that's cut off is judged and saved as if it had ended there, and gets 408 `cut_off` in place of a receipt or a refusal. That covers a closed connection, a silence, a lack of memory, a shutdown and broken chunked framing.
- A body of lines that's still arriving doesn't hold up other batches of its upload.
- A body of lines whose `content-length` is over 8 MiB gets 413 at once, however little of it would have arrived.
- A body of lines is read as lines whatever its `content-type` says.
- A CR ends a line only with its LF. So a line that's cut off between the two is damaged.
- A line's numbers are digits alone, and may have leading zeros. Its base64 is as strict as in JSON: the standard alphabet, with padding.
- Only a receipt for lines has its own `damaged_lines`. A refused body adds nothing to the upload's total, and one that's sent again adds its damaged lines again.
- The link may be silent for 15 minutes within a request.
- A packet is malformed if it names no block, names one twice or outside the file, has data of the wrong size, or isn't just one list of `blocks` and one base64 `data`. The rest of its batch still counts.
- If a malformed packet has several flaws, its reason gives just one. A very long field name is cut short there.
- A batch with another declaration takes its name over if the upload is `receiving` and has no useful packet. Only its receipt has `replaced`. Otherwise it gets 409, and none of its packets count.
- A batch needs no packets to take a name over, and the service can't tell a correction from a late batch with the old declaration. So until a packet is useful, the last declaration to be judged stands.
- Packets that arrive after the verdict are still judged redundant or contradictory, and the verdict stands.
- Every contradictory packet is counted and reported to its sender. Only an upload's first 1,000 are listed.
- A batch that's sent again adds to the counts of redundant, contradictory and malformed packets.
- A cut-off body changes nothing if its name was removed after its last byte arrived, unless a sound file line declares another file than each one that was removed since. Any other batch that's judged after a removal starts a new upload.
- A byte has arrived once it reaches the server's machine, even if its body is waiting for room. Over a Unix socket, or on a system other than Linux, it arrives when the server reads it.
- A removal's `idempotency-key` is remembered for a day if it removed something. Removing something else under that key gets 409.
- An empty file is judged as soon as it's declared, and has no packets.
- A `content-encoding` is read as a list of codings, in capitals or not, and empty items are skipped.
- An outgoing file is never replaced. Offering the same one again is fine, and another under its name gets 409.
- An outgoing batch has at most 4 MiB of data, so it may have fewer packets than were asked for.
- A batch or an outgoing file waits until there's memory to work on it, and gets 503 after 15 minutes. Smaller ones may go ahead. A batch waits as long for a core.
- A cut-off body has no such limit, and is tried again if the server runs short of memory. If the disk fails, it's tried for 15 minutes or more, but a full disk loses it at once.
- A download of over 64 KiB waits for that memory too, and gets 503 after 20 seconds.
- Large bodies and responses share an eighth of the memory. When that's full, a download gets 503, a body waits up to 2 minutes, and a silent caller is cut off early.
- Bodies of lines wait and give way like that too, in a sixteenth of their own. One that gets no room is cut off. A body's first 64 KiB need none.
- A shutdown gives an open body of lines half a second to end, and then cuts it off. It waits for the lines that have arrived to be judged.
- Files stay until someone removes them. The only quota is the disk.
