#!/usr/bin/env python3
"""Many of the largest requests at once, in the memory that README.md asks for. It takes
over a minute, and is run as slow/hardest.py is."""
import os, pathlib, random, sys
from concurrent.futures import ThreadPoolExecutor

sys.dont_write_bytecode = True
sys.path.insert(0, str(pathlib.Path(__file__).resolve().parent.parent / "test/support"))
from service import File, Service, batch_body

os.environ["STET_MEMORY"] = "2G"
content = random.Random(4).randbytes(64 << 20)
file = File(content, 4096)
names = [f"survey-{number}" for number in range(12)]


def post(name, body):
    return "POST", f"/uploads/{name}/packets", body


def at_once(service, requests):
    """Fails unless every request succeeds."""
    with ThreadPoolExecutor(len(requests)) as pool:
        list(pool.map(lambda request: service.call(*request), requests))


def last_packets_after_restart(service):
    *earlier, last = range(len(file.blocks))
    for at in range(0, len(earlier), 1024):
        body = batch_body(file.declaration, [file.packet([n]) for n in earlier[at:at + 1024]])
        for name in names:
            service.call(*post(name, body))

    service.restart()
    body = batch_body(file.declaration, [file.packet([last])])
    at_once(service, [post(name, body) for name in names])
    for name in names:
        assert service.call("GET", f"/uploads/{name}/content") == content


def backlogs(service):
    """The cache is full by now, and each backlog's bodies take nearly all that's allowed."""
    body = batch_body(file.declaration, [file.packet([n, n + 1]) for n in range(1500)])
    batches = [post(name, body) for name in names]
    offers = [("PUT", f"/outgoing/{name}", content) for name in names[:6]]
    at_once(service, batches[:1] * 60)
    at_once(service, batches * 5)
    at_once(service, offers + batches)


with Service() as service:
    last_packets_after_restart(service)
    backlogs(service)
