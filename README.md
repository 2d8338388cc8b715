# Uploads from any packets

An HTTP service that rebuilds files from whichever packets survive a poor satellite link. Each packet is the exclusive-or of some of a file's numbered blocks. The service solves for blocks as packets arrive, in any order, and keeps its progress on disk. It never asks for a particular piece, and says only how many more useful packets it needs. Files go out to the base as packets of the same kind. Both ways, packets can travel as JSON, or as lines that carry their own check, which suit a bad link better.

## Running it

    stet build
    export TOKEN=$(python3 -c 'import secrets; print(secrets.token_hex(16))')
    TOKENS=base:$TOKEN tmp/main &

`TOKENS` is a list of `name:token` pairs, with commas between. `HOST`, `PORT` and `DATA` default to 127.0.0.1, 8080 and data/. Put it behind a proxy with TLS, and set `HOSTS` to its public name. The proxy must pass bodies on as they arrive, as nginx does with `proxy_request_buffering off`. One that collects a body first loses the lines of one that's cut off.

This sends "aurora" as three blocks of two bytes. No packet holds a block alone, yet the first two determine block 0, and all three determine the file.

    api() { path=$1; shift; curl -sS -H "authorization: Bearer $TOKEN" "127.0.0.1:8080$path" "$@"; echo; }
    file='{"length": 6, "block_size": 2, "sha256": "9b89025ce7a6d932b28f6e15132a70d402f723874a425e9b4c7cc3b179fa66ce"}'

    api /uploads/sky.txt/packets --json '{"file": '"$file"', "packets": [
      {"blocks": [0, 1, 2], "data": "YXs="}, {"blocks": [1, 2], "data": "AA4="}]}'
    api /uploads/sky.txt                      # "readable":[{"from":0,"to":2}]
    api '/uploads/sky.txt/bytes?from=0&to=2'  # au
    api /uploads/sky.txt/packets --json '{"file": '"$file"', "packets": [{"blocks": [0, 1], "data": "Exo="}]}'
    api /uploads/sky.txt/content              # aurora

This offers a file to the base, and then rebuilds it from its packets:

    api '/outgoing/plan.md?block_size=64' -T SPEC.md
    api '/outgoing/plan.md/packets?count=40' | api /uploads/plan.md/packets --json @-
    api /uploads/plan.md/content

This sends "aurora" as checked lines. The second has a changed letter, which costs only that packet. Then the offered file makes the trip as lines.

    lines() { api "/uploads/$1/lines" -H 'content-type: text/plain' --data-binary @-; }
    printf '%s\n' \
      'file 6 2 9b89025ce7a6d932b28f6e15132a70d402f723874a425e9b4c7cc3b179fa66ce 3e552a8e' \
      '0 YHU= 9c96583b' '1 cm8= 3aafa1ca' '2 cmE= 26aad4df' | lines hurt.txt  # "damaged_lines":1
    echo '0 YXU= 9c96583b' | lines hurt.txt
    api /uploads/hurt.txt/content             # aurora

    api '/outgoing/plan.md/lines?count=40' | lines copy.md
    api /uploads/copy.md/content

## The API

A file is cut into blocks of `block_size` bytes, numbered from 0, and the last is padded with zeros. A *batch* has the file's declaration and some packets, whose `data` is in base64. Any batch may be the first, and sending one again does no harm. The link may go silent for 15 minutes in the middle of a body or a response, so have the proxy wait as long. A JSON batch that's cut off, or is no longer JSON, is lost whole, so on a bad link send lines.

| Route | What it does |
|-|-|
| `POST /uploads/NAME/packets` | Takes a batch. Returns each packet's outcome (`useful`, `redundant`, `contradictory` or `malformed`), and the upload's summary, with `packets_needed` |
| `POST /uploads/NAME/lines` | Takes a batch of checked lines, as `text/plain`. The receipt also has this body's `damaged_lines` |
| `GET /uploads` | Lists the summaries. A `status` is `receiving`, `complete`, `wrong_length` or `wrong_checksum`. A summary's `damaged_lines` is the upload's total |
| `GET /uploads/NAME` | The summary, and the `readable` ranges of bytes. A range doesn't include its `to` |
| `GET /uploads/NAME/bytes?from=&to=` | A readable range. No checksum vouches for it unless the `upload-status` header says `complete` |
| `GET /uploads/NAME/content` | The whole file, once it's complete |
| `GET /uploads/NAME/contradictions` | When each contradictory packet came, and which blocks it named |
| `DELETE /uploads/NAME` | Removes an upload |
| `PUT /outgoing/NAME?block_size=4096` | Offers the request's body to the base |
| `GET /outgoing` | Lists the files on offer |
| `GET /outgoing/NAME/packets?count=64` | A batch of new random packets. A receiver that uses elimination needs about two more than the file has blocks |
| `GET /outgoing/NAME/lines?count=64` | The same as lines, which can be uploaded as they are. The file line comes first, and again after every 20th packet |
| `DELETE /outgoing/NAME` | Withdraws a file |

If a batch has malformed packets, its receipt also explains the first, as in `"first_malformed": {"packet": 1, "reason": "\"data\" must be a string in base64"}`. `packet` is its place in the batch, from 0. The reason has at most 200 characters, and names the field at fault if there is one. It isn't stored.

An offer can't be resumed, so one with any `content-range` gets 400. An offer or a body of lines whose `content-encoding` is anything but `identity` gets 415 `bad_type`, as gzipped JSON does. If both apply, it's 415. Neither refusal changes anything.

Lists take `limit` and `cursor`, which is the last page's `next`. An error looks like `{"error": "not_readable", "message": "…"}`. After any 5xx, send the request again.

An `idempotency-key` header makes no difference to a batch or an offer, which is judged against what's stored when its turn comes. A removal that repeats its key gets its first answer, and removes nothing more.

A name has up to 200 letters, digits, dots, hyphens and underscores. A file may have 64 MiB, in up to 16,384 blocks of up to 64 KiB. A batch may have 4,096 packets and 8 MiB. Fewer blocks are quicker: 64 MiB takes a second or two to solve in 1,024 blocks, and one or two minutes in 16,384, spread over its batches. The first batch of an unfinished upload after a restart repeats that work. So does the one after a batch that was saved, but then failed with a 5xx.

Memory holds the work on the latest 1,000 uploads, or on as few as five of the largest, and on fewer while memory is short or thousands of bodies are open. The work on any other unfinished upload waits in a file in data/solvers/, and its next batch takes up to a second or two longer. Such a file has up to 100 MB, and goes with its upload's verdict or removal, or at a restart. If the disk has no room for it, the work is repeated.

Allow the server 2 GB of memory, which `STET_MEMORY` sets. With that much, the largest files are worked on one at a time. More lets it work on several, and serve more large downloads at once.

### Correcting a declaration

A declaration can be corrected while its upload is `receiving` and has no useful packet, as when every line was damaged, or a mistyped `block_size` made every packet malformed. Just send a batch with the right one, in JSON or as lines. Its length, block size and checksum may all differ. The batch takes the name over as if it were unused, so all counts start from 0. Its receipt alone has `replaced`, which is the earlier declaration, in the form of `file`.

    echo 'file 6 3 9b89025ce7a6d932b28f6e15132a70d402f723874a425e9b4c7cc3b179fa66ce 77bc8791' | lines typo.txt
    api /uploads/typo.txt/packets --json '{"file": '"$file"', "packets": [{"blocks": [0], "data": "YXU="}]}'
    # "replaced":{"length":6,"block_size":3,…}

Once a packet has been useful, or there's a verdict, another declaration gets 409 `different_file`, and the upload has to be removed first. That's so even if no range is readable yet, since a packet that was answered for is never lost. Until then, a late batch with the old declaration takes the name back. A body with no sound file line goes by the upload's declaration, so repeat the file line in one that corrects it.

### Checked lines

- A file line is `file LENGTH BLOCK_SIZE SHA256 CHECK`.
- A packet line is `BLOCKS DATA CHECK`: decimal block numbers with commas between, and the data in base64.

Single spaces separate the fields. A line ends with LF or CR LF, and the last needs no ending. Empty lines are skipped.

CHECK is gzip's CRC-32, in eight lower-case hex digits. For a line that begins with `file `, it covers the bytes before the last space. For any other, it covers the declaration's 64 SHA256 digits and then those bytes, so another file's packets don't pass. A line is *sound* if its check is right. Any other is *damaged*, and is only counted.

Sound file lines declare the file, wherever and however often they come, and an upload that exists needs none. Sound packet lines are judged in order, as JSON packets are, and one that can't be read as a packet is `malformed`. Only they count in `outcomes`, and for the place in `first_malformed`. An upload may mix lines and JSON.

These refuse a whole body, and change nothing. The first that applies decides.
1. It has more than 8 MiB: 413.
2. A sound file line isn't an allowed declaration: 400.
3. Sound file lines declare different files, or differ from a declaration that can no longer be corrected: 409 `different_file`.
4. There's no upload and no sound file line: 400 `no_declaration`.
5. It has more than 4,096 sound packet lines: 400.

A body may be cut off by a closed connection, by 15 minutes of silence, or because the server is short of memory or shutting down. What arrived is then judged and saved as if it were the whole body, so a piece of a line at its end is damaged. A sender who's still there gets 408 `cut_off`, and `GET /uploads/NAME` shows what's still needed. If saving the lines outlasts the 8 seconds that a shutdown waits for answers, the sender may get a 5xx instead, and they still count. No line counts until its body ends or is cut off.

A cut-off body changes nothing if its name was removed after its last byte arrived, unless it declares a different file from the removed one. So a dead connection can't bring an upload back. Any other batch that's judged after a removal starts a new upload.

### How lines can still be lost

A receipt means that a body's sound lines are saved. With no receipt, the sound lines that were read from a cut-off body still count, however long they wait for their turn. But lines that were sent can be lost in these ways, so look at `GET /uploads/NAME` after a break.

The server had read them:
- It crashes, is killed or loses power before they're saved. A body that's still open has saved nothing, and a shutdown that's ended by SIGKILL loses those that are waiting.
- The disk refuses writes. A full one loses them at once, and one that's failing after 15 minutes.
- A cut-off body is one that would be refused if it were whole, as when it has over 4,096 sound packet lines, or was cut off before a new upload's file line. It keeps none, and gets the same 408 as one that kept them all.
- A cut-off body's name was removed after its last byte arrived, as above.
- A whole body gets a 5xx, as after 15 minutes' wait, and isn't sent again.
- A fault in the server stops the request, or it has less memory than the 2 GB that it needs.

The server never read them:
- The connection is reset at once, within about a millisecond of sending.
- Bodies are pipelined on a connection that closes. Only the first is saved.
- A body is cut off by a shutdown, or by 2 minutes without room. The part that was read counts, and the rest doesn't.
- The request is turned away before its body, as with 401, 413 or 415, or with 503 when thousands of bodies are open or arrive in one burst.
- A proxy collects the body first, and it's cut off.

## What's proved, and what's tested

Three limits apply to all of the proofs:
- They take the libraries' word for tables, bit sets and SHA-256.
- They're about calls that return. They don't rule out a request that fails with a 5xx, or that waits too long for its turn.
- They cover each part on its own. That a route hands each part the right values, and sends back its answer, is only tested. So are reading and writing JSON, splitting a body into lines, and reading and writing a line's fields.

**Solving,** for any file and any packets in any order (src/solver.stet and src/progress.stet):
- A block is solved exactly when the useful packets determine it, and has the only bytes that they allow. Those are the sender's bytes only if no useful packet was wrong.
- A well-formed packet is useful if it tells something new, redundant if it follows from the useful ones before it, and contradictory if no file could give both it and them. Only a useful packet counts as progress.
- A file gets its verdict as soon as every block is determined. It's `wrong_length` if anything but zeros follows the declared length. Otherwise it's `complete` exactly when it has the declared SHA-256.

**A batch,** once its packets have been read (src/step.stet, src/packet.stet and src/receiving.stet):
- Each packet gets the right outcome, and adds one to that outcome's count. The contradictory ones are listed in order, up to an upload's first 1,000.
- Afterward the upload shows just the progress that was made and the blocks that are solved. No solved block changes.
- If all of an upload's packets were made from one file, none is called contradictory, and no block is solved wrongly.
- The receipt has `first_malformed` just when a packet is malformed, with the first one's place and a reason of at most 200 characters. A flaw that's found in a packet's block numbers or size is really there. The reason's wording is only tested.

**A body of lines,** once it's split into lines (src/lines.stet):
- The reader refuses it just for reasons 2 to 5 above, and for the first that applies. Otherwise it picks out just the sound packet lines, in order, and counts every line that isn't sound as damaged.
- Putting a damaged line anywhere in a body that's accepted adds one to that count, and changes neither its declaration nor its packets. Damage to a line's ending is different: it joins two lines, and costs both.
- The upload's total grows by just the receipt's `damaged_lines`, from 0 if the body takes its name over (src/receiving.stet).
- The memory that's promised to bodies of lines stays within its limit, and a body only waits for it while another has all that it could need (src/body_room.stet).

Telling a sound line from a damaged one is only tested. So is passing the reader's packets and count on to the batch, and so is the 8 MiB limit. That a cut-off body is kept, and holds up no other batch, is only tested too. So is that it counts just once, however busy the server is, and that its sender is told at a shutdown.

**Correcting a declaration** (src/receiving.stet and src/uploads.stet):
- No batch takes a name from an upload that has a useful packet or a verdict.
- A batch that takes a name over starts with nothing counted, as under an unused name. The earlier upload is taken away, and no other file is.
- A receipt has `replaced` just when the name had another declaration, and gives that one.

That an allowed correction goes through is only tested. So is that a refused batch or a crash leaves no mix of the two uploads.

**Saving and restoring** (src/uploads.stet, src/restoring.stet, src/receiving.stet and src/outgoing.stet):
- An upload's solved blocks are stored, with the useful packets that named an unsolved one. Together they hold all that its packets told, and restoring from them brings back the same progress.
- A batch or an offer is answered with success only after the store has accepted a change. A receipt tells of what this request saved under that name, never an earlier request. An offer that succeeds has saved a file under its name, or found the same one there. That the accepted change is the one that saved them is only tested.
- A batch repeats an upload's earlier work only if the cache lacks it, and leaves its own work in the cache only once that's saved.
- Saving a batch drops no other file. Removing an upload or an outgoing file takes it and its blocks away, and no other file.

**The stored data,** after every change by any route (`State.rules` in src/state.stet):
- An upload's stored blocks are just those that it shows as solved. It has a verdict just when it needs no more packets. Then every block is stored, and the verdict is right for those bytes.
- An outgoing file's blocks are all there, and have its declared length and checksum.
- Until an upload is removed, it keeps its blocks unchanged, its progress and its verdict. Once it has progress or a verdict, it keeps its declaration. It keeps its stored packets until its verdict.
- An upload's blocks and stored packets change only when it gains a useful packet. Until the first it has none, so a correction loses none.

That starts from an empty data folder. Nothing checks that data from an earlier version or a backup obeys it.

**What's served** from such data (src/reading.stet, src/outgoing.stet and src/cutting.stet):
- The readable ranges are just the bytes of the solved blocks, without padding. A range is refused exactly when it's empty, goes past the end or touches an unsolved block. Otherwise it's those stored bytes.
- A whole file is served just when it's complete, and what's served has the declared length and SHA-256.
- An outgoing file's blocks are the bytes that were offered. Each of its packets is well formed, and is the exclusive-or of just the stored blocks that it names.

**Checked at run time.** Between batches, the work on an upload is kept in a cache or a file, and no proof follows it there or back. So that a batch starts from the right work is only tested, and the proofs about the stored data rest on the checks below. If one fails, the request gets a 5xx and saves nothing.
- On every batch, that work has the upload's layout and progress, and has solved the same blocks. The stored upload is still the one that the batch started from.
- Before a verdict is saved, the blocks that were stored earlier are compared with those that it was reached on.
- A new file's random id isn't in use.
- An upload that's about to be replaced has no useful packet and no verdict.

**Also only tested:**
- A saved change outlasts a crash, and listed contradictions stay listed.
- A malformed JSON packet spoils no other.
- The cache keeps the work that it's handed, in memory or in a file, so that later batches repeat none.
- An `idempotency-key` changes no batch's or offer's answer, and a repeated removal removes nothing.
- A cut-off body brings back no upload that was removed after its last byte.
- An offer that's resumed or encoded is refused, and so are encoded lines.
- About two spare outgoing packets are enough.
- Waiting out a silent link, staying within memory, summaries, the pages of lists, and sign-in.

The tests include crashes, power failures, a full disk and requests that race. They compare the solver, and the whole server across restarts, with a list of all possible small files. These scripts run the built program:
- test/largest.py sends 64 MiB files.
- test/crowded.py sends crowds of the largest JSON batches and offers in 2 GB, and test/crowded_lines.py crowds of lines.
- test/cut_off.py closes real connections in the middle of a body, and stops the server during one.
- test/crowded_reads.py asks for crowds of the largest responses, and test/downloads.py drops a link during one.
- test/pushed_out.py times a batch whose upload has been pushed out of memory.
- slow/crowded.py spreads the JSON crowds over more uploads, slow/many_uploads.py goes round twelve of the largest, slow/storm.py cuts off 5,000 bodies while memory runs short, and slow/hardest.py tries the most blocks and dense packets. These four are run by hand.
