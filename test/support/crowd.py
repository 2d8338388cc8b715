"""Many of the largest JSON batches and offers at once, in the memory that README.md asks for."""
import random

from service import File, Service, at_once, batch_body

content = random.Random(4).randbytes(64 << 20)
file = File(content, 4096)


def post(name, body):
    return "POST", f"/uploads/{name}/packets", body


def call_all(service, requests):
    at_once(lambda request: service.call(*request), requests)


def last_packets_after_restart(service, names):
    *earlier, last = file.each_block()
    service.send_in_batches(names, file, earlier)
    service.restart()
    service.send_in_batches(names, file, [last])
    for name in names:
        assert service.call("GET", f"/uploads/{name}/content") == content


def backlogs(service, names, backlogged):
    """The cache is full by now, and each backlog's bodies take nearly all that's allowed."""
    body = batch_body(file.declaration, [file.packet([n, n + 1]) for n in range(1500)])
    batches = [post(name, body) for name in names]
    offers = [("PUT", f"/outgoing/{name}", content) for name in names[:6]]
    call_all(service, batches[:1] * 60)
    call_all(service, batches[:backlogged] * (60 // backlogged))
    call_all(service, offers + batches)


def send_crowds(uploads, backlogged):
    """One backlog is spread over `backlogged` uploads. It's slow if the cache can't hold them all."""
    names = [f"survey-{number}" for number in range(uploads)]
    with Service() as service:
        last_packets_after_restart(service, names)
        backlogs(service, names, backlogged)
