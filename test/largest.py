#!/usr/bin/env python3
"""The longest file, and one with many small blocks. slow/hardest.py mixes the most blocks."""
import json, pathlib, random, sys

sys.dont_write_bytecode = True
sys.path.insert(0, str(pathlib.Path(__file__).resolve().parent / "support"))
from service import File, Service, batch_body, lossy_round_trip


def last_block_after_restart(service):
    """The change that saves the verdict reads every earlier block, and this gives it the most."""
    content = random.Random(3).randbytes(64 << 20)
    file = File(content, 4096)
    *earlier, last = range(len(file.blocks))
    for at in range(0, len(earlier), 1024):
        service.send("plain", file.declaration, [file.packet([n]) for n in earlier[at:at + 1024]])

    service.restart()
    upload = service.send("plain", file.declaration, [file.packet([0, last])])["upload"]
    assert upload["status"] == "complete", upload
    assert service.call("GET", "/uploads/plain/content") == content


def largest_malformed_packets(service):
    """Each nearly fills its batch, and is read once more to explain it."""
    file, room = File(b"aurora", 2), (8 << 20) - 300
    good = batch_body(file.declaration, [file.packet([0]), None])
    for field, packet in [
        ("blocks", b'{"data":"YXU=","blocks":[' + b"0," * (room // 2) + b"0]}"),
        ("blocks", b'{"data":"YXU=","blocks":' + b"[" * (room // 2) + b"]" * (room // 2) + b"}"),
        ("data", b'{"blocks":[0],"data":"' + b"AAAA" * (room // 4) + b'"}'),
        ("data", b'{"blocks":[0]' + b',"data":""' * (room // 10) + b"}"),
        ("xxxx", b'{"blocks":[0],"data":"YXU=","' + b"x" * room + b'":0}'),
    ]:
        body = good.replace(b"null", packet)
        receipt = json.loads(service.call("POST", "/uploads/flawed/packets", body))
        assert receipt["outcomes"] == ["useful", "malformed"], receipt
        first = receipt["first_malformed"]
        assert first["packet"] == 1 and field in first["reason"] and len(first["reason"]) <= 200
        service.call("DELETE", "/uploads/flawed")


with Service() as service:
    lossy_round_trip(service, 64 << 20, 65_536)
    lossy_round_trip(service, 299_995, 100)
    last_block_after_restart(service)
    largest_malformed_packets(service)
