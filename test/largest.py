#!/usr/bin/env python3
"""The longest file, and one with many small blocks. slow/hardest.py mixes the most blocks."""
import json, pathlib, random, sys

sys.dont_write_bytecode = True
sys.path.insert(0, str(pathlib.Path(__file__).resolve().parent / "support"))
from service import File, Service, batch_body, checked_line, lines_body, lossy_round_trip


def last_block_after_restart(service):
    """The change that saves the verdict reads every earlier block, and this gives it the most."""
    content = random.Random(3).randbytes(64 << 20)
    file = File(content, 4096)
    *earlier, [last] = file.each_block()
    service.send_in_batches(["plain"], file, earlier)
    service.restart()
    upload = service.send("plain", file.declaration, [file.packet([0, last])])["upload"]
    assert upload["status"] == "complete", upload
    assert service.call("GET", "/uploads/plain/content") == content


def largest_malformed_packets(service):
    """Each nearly fills its batch, and is read once more to explain it."""
    file, room = File(b"aurora", 2), (8 << 20) - 300
    good = batch_body(file.declaration, [file.packet([0]), None])
    for field, packet in [
        ("blocks", b'{"data":"YXU=","blocks":[' + b"0," * (room // 2) + b"0]}"),
        ("blocks", b'{"data":"YXU=","blocks":' + b"[" * (room // 2) + b"]" * (room // 2) + b"}"),
        ("data", b'{"blocks":[0],"data":"' + b"AAAA" * (room // 4) + b'"}'),
        ("data", b'{"blocks":[0]' + b',"data":""' * (room // 10) + b"}"),
        ("xxxx", b'{"blocks":[0],"data":"YXU=","' + b"x" * room + b'":0}'),
    ]:
        body = good.replace(b"null", packet)
        receipt = json.loads(service.call("POST", "/uploads/flawed/packets", body))
        assert receipt["outcomes"] == ["useful", "malformed"], receipt
        first = receipt["first_malformed"]
        assert first["packet"] == 1 and field in first["reason"] and len(first["reason"]) <= 200
        service.call("DELETE", "/uploads/flawed")


def round_trip_in_lines(service):
    """Each answer is the largest that can be fetched, and has a bit flipped on its way back."""
    rng = random.Random(7)
    content = rng.randbytes(64 << 20)
    service.call("PUT", "/outgoing/lined?block_size=65536", content)
    for fetches in range(1, 30):
        body = bytearray(service.call("GET", "/outgoing/lined/lines?count=4096"))
        assert body.count(b"\n") == 64 + 4
        body[body.index(b"=", rng.randrange(len(body) // 2)) - 9] ^= 1
        upload = service.send_lines("lined", body)["upload"]
        assert upload["damaged_lines"] == fetches and upload["packets"]["contradictory"] == 0
        if upload["packets_needed"] == 0:
            break

    assert service.call("GET", "/uploads/lined/content") == content


def most_lines(service):
    """The most packets that can be fetched, and bodies that are full of lines, blocks or fields."""
    service.call("PUT", "/outgoing/most?block_size=1024", bytes(16 << 20))
    fetched = service.call("GET", "/outgoing/most/lines?count=4096")
    assert len(service.send_lines("most", fetched)["outcomes"]) == 4096

    file = File(b"aurora", 2)
    declared = lines_body(file.declaration, [])
    good = lines_body(file.declaration, [file.packet([0])])
    pairs, sha256 = (4 << 20) - 100, file.declaration["sha256"]
    for rest, outcomes, damaged in [
        (b"?\n" * pairs, ["useful"], pairs),
        (declared * (2 * pairs // len(declared)), ["useful"], 0),
        (checked_line(b"0," * pairs + b"0 YXU=", sha256), ["useful", "malformed"], 0),
        (checked_line(b"  " * pairs, sha256), ["useful", "malformed"], 0),
    ]:
        receipt = service.send_lines("full", good + rest)
        assert (receipt["outcomes"], receipt["damaged_lines"]) == (outcomes, damaged), receipt
        service.call("DELETE", "/uploads/full")


def largest_corrections(service):
    """The longest file takes a name over with a full body, in JSON and as lines."""
    content = random.Random(8).randbytes(64 << 20)
    mistyped, file = File(content, 65_536).declaration, File(content, 4096)
    packets = [file.packet([n]) for n in range(1500)]
    for route, body_of in [("packets", batch_body), ("lines", lines_body)]:
        assert set(service.send("typo", mistyped, packets)["outcomes"]) == {"malformed"}
        body = body_of(file.declaration, packets)
        receipt = json.loads(service.call("POST", f"/uploads/typo/{route}", body))
        assert receipt["replaced"] == mistyped and set(receipt["outcomes"]) == {"useful"}
        service.restart()
        end = 1500 * 4096
        assert service.call("GET", f"/uploads/typo/bytes?from=0&to={end}") == content[:end]
        service.call("DELETE", "/uploads/typo")


with Service(memory=None) as service:
    lossy_round_trip(service, 64 << 20, 65_536)
    lossy_round_trip(service, 299_995, 100)
    last_block_after_restart(service)
    largest_malformed_packets(service)
    round_trip_in_lines(service)
    most_lines(service)
    largest_corrections(service)
