#!/usr/bin/env python3
"""Crowds of bodies of lines, in the memory that README.md asks for."""
import pathlib, random, sys, time

sys.dont_write_bytecode = True
sys.path.insert(0, str(pathlib.Path(__file__).resolve().parent / "support"))
from service import File, Service, at_once, lines_body, status_of

file = File(random.Random(6).randbytes(8 * 4096), 4096)
body = lines_body(file.declaration, [file.packet([n % 8]) for n in range(1530)])
assert 8_300_000 < len(body) <= 8 << 20


def judged(upload):
    return upload["packets"]["useful"] + upload["packets"]["redundant"]


def whole_bodies(service):
    """Together they're larger than the memory."""
    receipts = at_once(lambda n: service.send_lines(f"whole-{n % 12}", body), range(300))
    assert all(len(receipt["outcomes"]) == 1530 for receipt in receipts)


def silent_senders(service):
    """There are too many for the room, so some have to give way to the others."""
    links = at_once(lambda _: service.begin_lines("silent", body[:-100], len(body)), range(24))
    assert len(service.send_lines("silent", body)["outcomes"]) == 1530
    for link in links:
        link.close()
    upload = service.wait_for_upload("silent", lambda upload: upload["damaged_lines"] == 24)
    assert judged(upload) == 24 * 1529 + 1530, upload


def dropped_link(service):
    """Every connection closes at once."""
    sent = body[:100_000]
    links = [service.begin_lines(f"dropped-{n}", sent, len(body)) for n in range(500)]
    for link in links:
        link.close()
    for n in range(500):
        upload = service.wait_for_upload(f"dropped-{n}", lambda _: True)
        assert judged(upload) == sent.count(b"\n") - 1, upload


def dropped_link_with_much_to_solve(service):
    """There's more work than the server lets wait for a core."""
    rng, many = random.Random(7), File(bytes(16_384), 1)
    packets = [many.packet(rng.sample(range(16_384), 3)) for _ in range(2000)]
    sent = lines_body(many.declaration, packets)
    links = [service.begin_lines(f"hard-{n}", sent, len(sent) + 1) for n in range(500)]
    for link in links:
        link.close()
    for n in range(500):
        assert judged(service.wait_for_upload(f"hard-{n}", lambda _: True)) == 2000


def dropped_link_with_corrections(service):
    """Each name has a tiny file's declaration, which says nothing of what its batch will need."""
    rng, tiny, many = random.Random(8), File(b"aurora", 2), File(bytes(16_384), 1)
    packets = [many.packet(rng.sample(range(16_384), 3)) for _ in range(4096)]
    sent = lines_body(many.declaration, packets)
    names = [f"corrected-{n}" for n in range(300)]
    for name in names:
        service.send(name, tiny.declaration, [])
    links = [service.begin_lines(name, sent, len(sent) + 1) for name in names]
    for link in links:
        link.close()
    for name in names:
        upload = service.wait_for_upload(name, lambda upload: upload["file"] == many.declaration)
        assert judged(upload) == 4096, upload


def read_after_removal(service):
    """These bodies have all arrived, but the room is full, so most of each is read only later."""
    filler = [body[:-100]] * 8 + [body[:100_000]] * 8
    links = []
    for sent in filler:
        links.append(service.begin_lines("filler", sent, len(body)))
        time.sleep(0.1)

    sent = body[:110_000]
    waiting = {}
    for name in ["dead", "alive"]:
        service.send(name, file.declaration, [])
        waiting[name] = service.begin_lines(name, sent[:70_000], len(body))
        time.sleep(0.5)
        waiting[name].sendall(sent[70_000:-1])
        time.sleep(0.5)
        service.call("DELETE", f"/uploads/{name}")

    waiting["alive"].sendall(sent[-1:])
    time.sleep(0.5)
    for link in [waiting["dead"], *links]:
        link.close()
    service.wait_for_upload("filler", lambda upload: upload["damaged_lines"] == 16)
    waiting["alive"].close()
    assert judged(service.wait_for_upload("alive", lambda _: True, 30)) == sent.count(b"\n") - 1
    assert status_of(service.begin_get("/uploads/dead")) == 404


with Service() as service:
    whole_bodies(service)
    silent_senders(service)
    read_after_removal(service)
    dropped_link(service)
    dropped_link_with_much_to_solve(service)
    dropped_link_with_corrections(service)
