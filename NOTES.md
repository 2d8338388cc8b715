# Notes

## Open questions about the spec
- **Who may call?** The spec names the base and the scientists, and no accounts. One forged packet can spoil a file, so every route needs a token. Any token may use any route.
- **Which of two contradictory packets is wrong?** The packets can't say. The earlier ones stand, and the later one is reported and left out. If an earlier one was the bad one, the file ends with a wrong length or checksum, and has to be sent again.
- **What is "the length" of a file that comes in whole blocks?** The last block is padded with zeros. A file has the wrong length if anything else follows its declared end.

## Rules that must always hold
1. A file is rebuilt as soon as the packets that arrived determine every block, whatever their order. Nobody is asked for a particular piece.
2. A packet that tells nothing new never counts as progress.
3. A packet that contradicts the earlier ones is reported, and changes no block.
4. A file is marked complete only when its length and checksum match its declaration.
5. A range is shown as readable exactly when the packets determine it, and it holds the bytes that were sent.
6. A packet that the service has answered for is never lost, even in a crash or a power failure.
7. A packet of an outgoing file is the exclusive-or of just the blocks that it names.

## Other rules
