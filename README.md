# Uploads from any packets

This HTTP service rebuilds files from whichever packets survive a poor satellite link. A file is cut into numbered blocks, and each packet is the exclusive-or of some of them. The service solves for blocks as packets arrive, in any order, and keeps its progress on disk. It never asks for a particular piece, and says only how many more useful packets it needs. Scientists can read the parts that are solved, and files go out to the base as packets of the same kind.

## An example

This starts a server, and sends it the file "aurora" in three blocks of two bytes. The packets travel as lines that carry their own check, which suit a bad link best.

```sh
stet build
TOKEN=$(python3 -c 'import secrets; print(secrets.token_hex(16))')
TOKENS=base:$TOKEN DATA=$(mktemp -d) tmp/main &
api() { route=$1; shift; curl -s -H "authorization: Bearer $TOKEN" "127.0.0.1:8080$route" "$@"; echo; }
send() { api "/uploads/$1/lines" -H 'content-type: text/plain' --data-binary @-; }
api /healthz --retry 10 --retry-connrefused

# The first line declares the file. The last was damaged on the way, which costs only that packet.
send aurora.txt <<'END'
file 6 2 9b89025ce7a6d932b28f6e15132a70d402f723874a425e9b4c7cc3b179fa66ce 3e552a8e
0,1,2 YXs= 422fa4b0
1,2 AA4= d99268f0
0,1 Exx= 6e3bd717
END
api /uploads/aurora.txt                      # "packets_needed":1 and "readable":[{"from":0,"to":2}]
api '/uploads/aurora.txt/bytes?from=0&to=2'  # au

# Any packet that tells something new finishes the file. It needn't be the one that was lost.
echo '2 cmE= 26aad4df' | send aurora.txt     # "status":"complete"
api /uploads/aurora.txt/content              # aurora

# To send a file the other way, offer it. Its lines can be uploaded as they are.
api '/outgoing/plan.md?block_size=64' -T SPEC.md
api '/outgoing/plan.md/lines?count=40' | send copy.md
api /uploads/copy.md/content                 # the text of SPEC.md
kill $!
```

## What's proved

These hold for any file, and any packets in any order.

- **Solving.** A block is solved exactly when the useful packets determine it, and has the only bytes that they allow. A well-formed packet is useful if it tells something new, redundant if it follows from the useful ones before it, and contradictory if no file could give both it and them. Only a useful packet counts as progress. If all of an upload's packets were made from one file, none is called contradictory, and no block is solved wrongly.
- **Verdicts.** A file gets its verdict as soon as every block is determined. It's `wrong_length` if anything but zeros follows the declared length. Otherwise it's `complete` exactly when it has the declared SHA-256.
- **Receipts.** A batch or an offer is answered with success only after the store has accepted a change. A receipt tells of what this request saved. It gives each packet's outcome, and points to the first malformed one. Each outcome is counted, and the first 1,000 contradictions are listed.
- **Lines.** Once a body is split into lines, the reader picks out just the sound packet lines, counts the damaged ones, and refuses the body only for the reasons that NOTES.md lists. Adding a damaged line to a body that's accepted changes nothing but that count. The memory that's promised to bodies of lines stays within its limit.
- **Stored data.** Until an upload is removed, it keeps its solved blocks, its progress and its verdict. What's stored holds all that its useful packets told, and restoring from it brings back the same progress. Saving or removing one file drops no other.
- **Corrections.** No batch takes a name from an upload that has a useful packet or a verdict. One that takes a name over starts with nothing counted, and its receipt gives the earlier declaration.
- **Reading.** The readable ranges are just the bytes of the solved blocks. A whole file is served just when it's complete, and then has the declared length and SHA-256.
- **Outgoing files.** A file's blocks are the bytes that were offered, and each of its packets is the exclusive-or of just the blocks that it names.

The proofs take the libraries' word for tables, bit sets and SHA-256. They start from an empty data folder, so nothing checks data from a backup or an earlier version. They don't rule out a request that fails with a 5xx, or waits too long.

The proofs about stored data also rest on checks that run on every call. A batch's earlier work is compared with the stored upload, a verdict with the stored blocks, and a new file's random id with those in use. If a check fails, the request gets a 5xx and saves nothing.

## What's only tested

- Each route hands the proved parts the right values, and sends back their answers. That includes saving the right change, and letting an allowed correction through.
- JSON and lines are read and written correctly. That includes splitting a body, telling a sound line from a damaged one, and keeping a malformed JSON packet from spoiling others.
- A saved change outlasts a crash, and listed contradictions stay listed. Neither a crash nor a refusal leaves a mix of two uploads.
- A body that's still arriving holds up no other batch. One that's cut off counts just once however busy the server is, and brings back no removed upload. Its sender is told of a shutdown.
- Between batches, the work on an upload is kept in memory or in a file, and comes back unchanged.
- About two spare outgoing packets are enough.
- Sign-in, headers, idempotency keys, summaries, the pages of lists, the limits on size and silence, and staying within memory all work as described.

The tests include crashes, power failures, a full disk and requests that race. They compare the whole server with a list of all possible small files.

## Running it for real

`TOKENS` is a list of `name:token` pairs, with commas between. `HOST`, `PORT` and `DATA` default to 127.0.0.1, 8080 and data/.

Put the server behind a proxy with TLS, and set `HOSTS` to its public name. The proxy must pass bodies on as they arrive, as nginx does with `proxy_request_buffering off`. It should also wait as long as the server does. A body or a response may be silent for 15 minutes, but a request's headers for only 60 seconds.

Allow the server 2 GB of memory, which `STET_MEMORY` sets. More lets it work on several of the largest files at once, and serve more large downloads. Work that doesn't fit in memory goes to data/solvers/, which takes up to 100 MB for each unfinished upload.

## The API

| Route | What it does |
|-|-|
| `POST /uploads/NAME/lines` | Takes a batch of lines, as `text/plain`, and returns a receipt. |
| `POST /uploads/NAME/packets` | Takes a batch in JSON, and returns a receipt. |
| `GET /uploads` | Lists the summaries. A `status` is `receiving`, `complete`, `wrong_length` or `wrong_checksum`. |
| `GET /uploads/NAME` | Gives the summary, and the `readable` ranges of bytes. A range doesn't include its `to`. |
| `GET /uploads/NAME/bytes?from=&to=` | Gives a readable range. No checksum vouches for it unless the `upload-status` header says `complete`. |
| `GET /uploads/NAME/content` | Gives the whole file, once it's complete. |
| `GET /uploads/NAME/contradictions` | Lists when each contradictory packet came, and which blocks it named. |
| `DELETE /uploads/NAME` | Removes an upload. |
| `PUT /outgoing/NAME?block_size=4096` | Offers the request's body to the base. It must be sent whole. |
| `GET /outgoing` | Lists the files on offer. |
| `GET /outgoing/NAME/lines?count=64` | Gives a batch of new random packets, as lines. |
| `GET /outgoing/NAME/packets?count=64` | Gives such a batch in JSON. |
| `DELETE /outgoing/NAME` | Withdraws a file. |

A *batch* has a file's declaration and some packets. Blocks are numbered from 0, and the last is padded with zeros. Any batch may be the first, lines and JSON may be mixed, and sending a batch again does no harm. Its *receipt* has each packet's outcome (`useful`, `redundant`, `contradictory` or `malformed`), and the upload's summary, with `packets_needed`.

Lists take a `limit` of up to 200, and a `cursor`, which is the last page's `next`. An error looks like `{"error": "not_readable", "message": "…"}`. After any 5xx, send the request again.

### Lines

- A file line is `file LENGTH BLOCK_SIZE SHA256 CHECK`. An upload that exists needs none.
- A packet line is `BLOCKS DATA CHECK`. It has decimal block numbers with commas between, and the data in base64.

Single spaces separate the fields, and a line ends with LF or CR LF. CHECK is gzip's CRC-32, in eight lower-case hex digits. For a line that begins with `file `, it covers the bytes before the last space. For any other, it covers the declaration's 64 SHA256 digits and then those bytes, so another file's packets don't pass. A line is *sound* if its check is right. Any other is *damaged*, and is only counted, in `damaged_lines`.

If a body is cut off, what arrived is judged and saved as if it were the whole body. A sender who's still there gets 408 `cut_off`.

### JSON

```json
{"file": {"length": 6, "block_size": 2, "sha256": "9b89025c…"}, "packets": [{"blocks": [0, 1, 2], "data": "YXs="}]}
```

A JSON batch that's cut off, or is no longer JSON, is lost whole.

### Correcting a declaration

While an upload is `receiving` and has no useful packet, a batch with another declaration takes its name over. That batch's receipt gives the earlier one as `replaced`. Once a packet has been useful, or there's a verdict, another declaration gets 409 `different_file`, and the upload has to be removed first.

## Limits

- A name has up to 200 letters, digits, dots, hyphens and underscores. A file may have 64 MiB, in up to 16,384 blocks of up to 64 KiB. A batch may have 4,096 packets and 8 MiB.
- Fewer blocks are quicker. Solving 64 MiB takes a second or two in 1,024 blocks, and one or two minutes in 16,384. An unfinished upload's first batch after a restart repeats that work.
- One wrong JSON packet can spoil its file, however many good spares follow, since the earlier of two contradictory packets stands. The file then gets a wrong length or checksum, and has to be removed and sent again.
- A late batch with the old declaration and a useful packet can undo a correction, until the upload is removed.
- Many slow senders of large bodies can fill the memory for lines. A whole body that then waits for 2 minutes is cut off.
- In 2 GB, three slow downloads of 64 MiB get the next one a 503.

### How lines can still be lost

A receipt means that a body's sound lines are saved. After a break with no receipt, look at `GET /uploads/NAME`, since lines can be lost in these ways:

- The server crashes, is killed or loses power before saving them. A body that's still open has saved nothing.
- The disk is full, or goes on failing for 15 minutes.
- A cut-off body would be refused if it were whole, as when it ends before a new upload's file line. It keeps no lines, and gets the same 408.
- A cut-off body's name was removed after its last byte arrived, and it declares no different file.
- A whole body gets a 5xx, and isn't sent again.
- A fault in the server stops the request, or the server has less than 2 GB.
- The server never read them. That happens when a connection is reset within about a millisecond of sending, when a proxy collects a body that's then cut off, and to all but the first body that's pipelined on a connection that closes.
- The server cut the body off before reading them, or turned the request away, as it does with 503 when thousands of bodies are open or arrive in one burst.

## Working on it

SPEC.md is the brief, and NOTES.md has the rules that must always hold and the finer ones. These commands check the proofs, and run the tests and the scripts in test/:

```sh
stet prove --thorough
stet test --thorough --scripts
```

The scripts in slow/ take minutes each, so they're run by hand. Each starts the built program itself, and needs an empty folder and a free port:

```sh
stet build
project=$PWD
for script in slow/*.py; do
  (cd "$(mktemp -d)" && PROGRAM=$project/tmp/main PORT=8099 URL=http://127.0.0.1:8099 "$project/$script")
done
```
