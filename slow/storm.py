#!/usr/bin/env python3
"""Thousands of bodies are cut off in 2 GB, with the cache full, and offers and downloads going on.
The server does run short of memory. It takes a few minutes."""
import pathlib, random, resource, sys, threading, time

sys.dont_write_bytecode = True
sys.path.insert(0, str(pathlib.Path(__file__).resolve().parent.parent / "test/support"))
from service import File, Service, lines_body, status_of
from zeros import Zeros

resource.setrlimit(resource.RLIMIT_NOFILE, (8192, resource.getrlimit(resource.RLIMIT_NOFILE)[1]))
content = random.Random(12).randbytes(64 << 20)
large, tiny = Zeros(64 << 20, 4096), File(bytes(40 * 1024), 1024)
large_names, tiny_names = [f"large-{n}" for n in range(6)], [f"tiny-{n}" for n in range(500)]
is_over = threading.Event()


def prepare(service):
    """No block of a large upload is solved until its last packet, so that one saves them all."""
    whole = File(content, 4096)
    service.send_in_batches(["whole"], whole, whole.each_block())
    for name in large_names:
        service.send_in_batches([name], large, [[n, 16_383] for n in range(16_383)])


def offer(service, name):
    service.call("PUT", f"/outgoing/{name}", content)
    service.call("DELETE", f"/outgoing/{name}")


def download(service, _):
    status_of(service.begin_get("/uploads/whole/content"))


def repeat(request, service, name):
    while not is_over.wait(0.2):
        try:
            request(service, name)
        except (OSError, IndexError):
            pass  # These may be turned away, or closed with no response.


def begin(service, names, declaration, packets):
    """Thousands in one burst would get 503 from the router, before any line was read."""
    body, links = lines_body(declaration, packets), []
    for name in names:
        links.append(service.begin_lines(name, body[:-100], len(body)))
        time.sleep(0.002)
    return links


with Service() as service:
    prepare(service)
    last = large.packet([0])
    links = begin(service, large_names, large.declaration, [last, last])
    packets = [tiny.packet([n % 40]) for n in range(4000)]
    links += begin(service, tiny_names * 10, tiny.declaration, packets[:45])
    for number, request in enumerate([offer] * 6 + [download] * 48):
        threading.Thread(target=repeat, args=(request, service, number), daemon=True).start()

    for _ in range(14):
        time.sleep(0.5)
        links += begin(service, ["long"], tiny.declaration, packets)

    began = time.time()
    for link in links:
        link.close()

    for names, bodies, each in [(large_names, 1, 1), (tiny_names, 10, 44), (["long"], 14, 3999)]:
        for name in names:
            upload = service.wait_for_upload(name, lambda it: it["damaged_lines"] == bodies, 900)
            assert upload["status"] == "complete", upload
            judged = upload["packets"]["useful"] + upload["packets"]["redundant"]
            assert judged == bodies * each + (16_383 if name in large_names else 0), upload

    is_over.set()
    print(f"They all counted within {time.time() - began:.0f} s, in {service.peak_memory()} MiB.")
