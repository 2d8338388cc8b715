# Uploads from any packets

An HTTP service that rebuilds files from whichever packets survive a poor satellite link. Each packet is the exclusive-or of some of a file's numbered blocks. The service solves for blocks as packets arrive, in any order, and keeps its progress on disk. It never asks for a particular piece, and says only how many more useful packets it needs. Files go out to the base as packets of the same kind.

## Running it

    stet build
    export TOKEN=$(python3 -c 'import secrets; print(secrets.token_hex(16))')
    TOKENS=base:$TOKEN tmp/main &

`TOKENS` is a list of `name:token` pairs, with commas between. `HOST`, `PORT` and `DATA` default to 127.0.0.1, 8080 and data/. Put it behind a proxy with TLS, and set `HOSTS` to its public name.

This sends "aurora" as three blocks of two bytes. No packet holds a block alone, yet the first two determine block 0, and all three determine the file.

    api() { path=$1; shift; curl -sS -H "authorization: Bearer $TOKEN" "127.0.0.1:8080$path" "$@"; echo; }
    file='{"length": 6, "block_size": 2, "sha256": "9b89025ce7a6d932b28f6e15132a70d402f723874a425e9b4c7cc3b179fa66ce"}'

    api /uploads/sky.txt/packets --json '{"file": '"$file"', "packets": [
      {"blocks": [0, 1, 2], "data": "YXs="}, {"blocks": [1, 2], "data": "AA4="}]}'
    api /uploads/sky.txt                      # "readable":[{"from":0,"to":2}]
    api '/uploads/sky.txt/bytes?from=0&to=2'  # au
    api /uploads/sky.txt/packets --json '{"file": '"$file"', "packets": [{"blocks": [0, 1], "data": "Exo="}]}'
    api /uploads/sky.txt/content              # aurora

This offers a file to the base, and then rebuilds it from its packets:

    api '/outgoing/plan.md?block_size=64' -T SPEC.md
    api '/outgoing/plan.md/packets?count=40' | api /uploads/plan.md/packets --json @-
    api /uploads/plan.md/content

## The API

A file is cut into blocks of `block_size` bytes, numbered from 0, and the last is padded with zeros. A *batch* has the file's declaration and some packets, whose `data` is in base64. Any batch may be the first, and sending one again does no harm. A batch that's cut off is lost whole, so keep them small on a bad link.

| Route | What it does |
|-|-|
| `POST /uploads/NAME/packets` | Takes a batch. Returns each packet's outcome (`useful`, `redundant`, `contradictory` or `malformed`), and the upload's summary, with `packets_needed` |
| `GET /uploads` | Lists the summaries. A `status` is `receiving`, `complete`, `wrong_length` or `wrong_checksum` |
| `GET /uploads/NAME` | The summary, and the `readable` ranges of bytes. A range doesn't include its `to` |
| `GET /uploads/NAME/bytes?from=&to=` | A readable range. No checksum vouches for it unless the `upload-status` header says `complete` |
| `GET /uploads/NAME/content` | The whole file, once it's complete |
| `GET /uploads/NAME/contradictions` | When each contradictory packet came, and which blocks it named |
| `DELETE /uploads/NAME` | Removes an upload |
| `PUT /outgoing/NAME?block_size=4096` | Offers the request's body to the base |
| `GET /outgoing` | Lists the files on offer |
| `GET /outgoing/NAME/packets?count=64` | A batch of new random packets. A receiver that uses elimination needs about two more than the file has blocks |
| `DELETE /outgoing/NAME` | Withdraws a file |

Lists take `limit` and `cursor`, which is the last page's `next`. An error looks like `{"error": "not_readable", "message": "…"}`. After a 503, send the request again.

A name has up to 200 letters, digits, dots, hyphens and underscores. A file may have 64 MiB, in up to 16,384 blocks of up to 64 KiB. A batch may have 4,096 packets and 8 MiB. Fewer blocks are quicker: 64 MiB takes a second or two to solve in 1,024 blocks, and one or two minutes in 16,384, spread over its batches. The first batch of an unfinished upload after a restart repeats that work. Allow the server 2 GB of memory.

## What's proved, and what's tested

These are proved of the solver, for any file and any packets in any order (src/solver.stet and src/progress.stet):
- It solves a block exactly when the accepted packets determine it, and gives the only bytes that they allow. The runs of solved blocks that it lists are just those blocks.
- It gives its verdict on a file exactly when they determine every block.
- A packet is useful only if it tells something new, redundant only if it follows from the earlier ones, and contradictory exactly when no file could give both it and them. Only a useful packet changes the solver, or counts as progress.
- The verdict is `complete` exactly when the rebuilt blocks have only zeros after the declared length, and the bytes before that have the declared SHA-256.

These are checked at every change to the stored data: a stored block never changes, an upload keeps its declaration, progress and verdict, and it has a verdict just when it needs no more packets.

The rest is only tested: saving and restoring a solver, the cache of solvers, the counts and the list of contradictions, turning blocks into ranges of bytes and serving them, outgoing packets, and sign-in. The tests include crashes, power failures, a full disk and batches that race, and they compare the solver with a list of all possible small files. test/largest.py takes a 64 MiB file through the built program. slow/hardest.py does that with the most blocks and dense packets, and is run by hand.
