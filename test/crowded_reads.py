#!/usr/bin/env python3
"""Crowds of the largest response of each route that reads, in 2 GB. A server that runs short
of memory may stop any request, so they have to leave room for a full cache and for bodies."""
import base64, os, pathlib, random, sys
from concurrent.futures import ThreadPoolExecutor

sys.dont_write_bytecode = True
sys.path.insert(0, str(pathlib.Path(__file__).resolve().parent / "support"))
from service import File, Service, status_of

os.environ["STET_MEMORY"] = "2G"
content = random.Random(11).randbytes(64 << 20)


def send_all(service, name, file):
    for at in range(0, len(file.blocks), 1024):
        service.send(name, file.declaration, [file.packet([n]) for n in range(at, at + 1024)])


with Service() as service:
    send_all(service, "whole", File(content, 4096))
    service.call("PUT", "/outgoing/whole", content)
    zeros = File(bytes(16_384), 1)
    send_all(service, "disputed", zeros)
    wrong = {"blocks": list(range(16_384)), "data": base64.b64encode(b"1").decode()}
    for _ in range(4):
        service.send("disputed", zeros.declaration, [wrong] * 50)

    for path, count in [
        ("/uploads/whole/content", 48),
        (f"/uploads/whole/bytes?from=1&to={len(content)}", 48),
        ("/outgoing/whole/packets?count=4096", 300),
        ("/outgoing/whole/lines?count=4096", 300),
        ("/uploads/disputed/contradictions?limit=200", 100),
    ]:
        service.restart()
        with ThreadPoolExecutor(count) as pool:
            statuses = set(pool.map(status_of, [service.begin_get(path) for _ in range(count)]))
        assert statuses in [{200}, {200, 503}], (path, statuses)
        assert service.peak_memory() < 768, (path, service.peak_memory())
