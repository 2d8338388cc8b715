#!/usr/bin/env python3
"""The longest file, and one with many small blocks. slow/hardest.py mixes the most blocks."""
import pathlib, random, sys

sys.dont_write_bytecode = True
sys.path.insert(0, str(pathlib.Path(__file__).resolve().parent / "support"))
from service import File, Service, lossy_round_trip


def last_block_after_restart(service):
    """The change that saves the verdict reads every earlier block, and this gives it the most."""
    content = random.Random(3).randbytes(64 << 20)
    file = File(content, 4096)
    *earlier, last = range(len(file.blocks))
    for at in range(0, len(earlier), 1024):
        service.send("plain", file.declaration, [file.packet([n]) for n in earlier[at:at + 1024]])

    service.restart()
    upload = service.send("plain", file.declaration, [file.packet([0, last])])["upload"]
    assert upload["status"] == "complete", upload
    assert service.call("GET", "/uploads/plain/content") == content


with Service() as service:
    lossy_round_trip(service, 64 << 20, 65_536)
    lossy_round_trip(service, 299_995, 100)
    last_block_after_restart(service)
