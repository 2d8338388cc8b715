#!/usr/bin/env python3
"""Crowds of the largest response of each route that reads, in 2 GB. A server that runs short
of memory may stop any request, so they have to leave room for a full cache and for bodies."""
import base64, pathlib, random, sys

sys.dont_write_bytecode = True
sys.path.insert(0, str(pathlib.Path(__file__).resolve().parent / "support"))
from service import File, Service, at_once, status_of

content = random.Random(11).randbytes(64 << 20)

with Service() as service:
    whole = File(content, 4096)
    service.send_in_batches(["whole"], whole, whole.each_block())
    service.call("PUT", "/outgoing/whole", content)
    zeros = File(bytes(16_384), 1)
    service.send_in_batches(["disputed"], zeros, zeros.each_block())
    wrong = {"blocks": list(range(16_384)), "data": base64.b64encode(b"1").decode()}
    for _ in range(4):
        service.send("disputed", zeros.declaration, [wrong] * 50)

    for path, count in [
        ("/uploads/whole/content", 48),
        (f"/uploads/whole/bytes?from=1&to={len(content)}", 48),
        ("/outgoing/whole/packets?count=4096", 300),
        ("/outgoing/whole/lines?count=4096", 300),
        ("/uploads/disputed/contradictions?limit=200", 100),
    ]:
        service.restart()
        statuses = set(at_once(status_of, [service.begin_get(path) for _ in range(count)]))
        assert statuses in [{200}, {200, 503}], (path, statuses)
        assert service.peak_memory() < 768, (path, service.peak_memory())
