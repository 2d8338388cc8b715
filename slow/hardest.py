#!/usr/bin/env python3
"""The longest file in the most blocks, which takes minutes."""
import base64, json, pathlib, random, sys, time

sys.dont_write_bytecode = True
sys.path.insert(0, str(pathlib.Path(__file__).resolve().parent.parent / "test/support"))
from service import Service, lines_body, lossy_round_trip
from zeros import Zeros

BLOCKS, BLOCK_SIZE = 16_384, 4096
rng = random.Random(2)
zeros = Zeros(BLOCKS * BLOCK_SIZE, BLOCK_SIZE)


def dense_packets(count, byte=0):
    """Returns packets that each name about half of the blocks."""
    data = base64.b64encode(bytes([byte]) * BLOCK_SIZE).decode()
    choices = [f"{rng.getrandbits(BLOCKS):0{BLOCKS}b}" for _ in range(count)]
    mixes = [[at for at, bit in enumerate(bits) if bit == "1"] for bits in choices]
    return [{"blocks": blocks, "data": data} for blocks in mixes]


def send_dense(service, count, byte=0):
    return service.send("dense", zeros.declaration, dense_packets(count, byte))["upload"]


with Service(memory=None) as service:
    lossy_round_trip(service, BLOCKS * BLOCK_SIZE, BLOCK_SIZE)

    needed = BLOCKS
    while needed > 1:
        needed = send_dense(service, min(needed - 1, 150))["packets_needed"]

    # This leaves the most work to be done again, and first for lines whose sender has gone.
    service.restart()
    body = lines_body(zeros.declaration, [zeros.packet([BLOCKS])] * 2)
    service.begin_lines("dense", body[:-100], len(body)).close()
    upload = service.wait_for_upload("dense", lambda upload: upload["damaged_lines"] == 1)
    assert upload["packets"]["malformed"] == 1, upload

    service.restart()
    began = time.time()
    assert send_dense(service, 40)["status"] == "complete"
    print(f"The first batch after the restart took {time.time() - began:.0f} s.")

    for _ in range(7):
        send_dense(service, 150, byte=1)
    listed, cursor = 0, ""
    while cursor is not None:
        page = json.loads(service.call("GET", f"/uploads/dense/contradictions?cursor={cursor}"))
        listed, cursor = listed + len(page["contradictions"]), page["next"]
    assert listed == 1000
    print(f"Since then, the server has held up to {service.peak_memory()} MiB.")
    service.call("DELETE", "/uploads/dense")
