"""Many of the largest JSON batches and offers at once, in the memory that README.md asks for."""
import os, random
from concurrent.futures import ThreadPoolExecutor

from service import File, Service, batch_body

content = random.Random(4).randbytes(64 << 20)
file = File(content, 4096)


def post(name, body):
    return "POST", f"/uploads/{name}/packets", body


def at_once(service, requests):
    """Fails unless every request succeeds."""
    with ThreadPoolExecutor(len(requests)) as pool:
        list(pool.map(lambda request: service.call(*request), requests))


def last_packets_after_restart(service, names):
    *earlier, last = range(len(file.blocks))
    for at in range(0, len(earlier), 1024):
        body = batch_body(file.declaration, [file.packet([n]) for n in earlier[at:at + 1024]])
        at_once(service, [post(name, body) for name in names])

    service.restart()
    body = batch_body(file.declaration, [file.packet([last])])
    at_once(service, [post(name, body) for name in names])
    for name in names:
        assert service.call("GET", f"/uploads/{name}/content") == content


def backlogs(service, names, backlogged):
    """The cache is full by now, and each backlog's bodies take nearly all that's allowed."""
    body = batch_body(file.declaration, [file.packet([n, n + 1]) for n in range(1500)])
    batches = [post(name, body) for name in names]
    offers = [("PUT", f"/outgoing/{name}", content) for name in names[:6]]
    at_once(service, batches[:1] * 60)
    at_once(service, batches[:backlogged] * (60 // backlogged))
    at_once(service, offers + batches)


def send_crowds(uploads, backlogged):
    """One backlog is spread over `backlogged` uploads. It's slow if the cache can't hold them all."""
    os.environ["STET_MEMORY"] = "2G"
    names = [f"survey-{number}" for number in range(uploads)]
    with Service() as service:
        last_packets_after_restart(service, names)
        backlogs(service, names, backlogged)
