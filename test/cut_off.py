#!/usr/bin/env python3
"""Bodies of lines on real connections, which end as soon as the last byte has been sent, or
at a shutdown."""
import pathlib, random, socket, sys, time

sys.dont_write_bytecode = True
sys.path.insert(0, str(pathlib.Path(__file__).resolve().parent / "support"))
from service import File, Service, lines_body

file = File(random.Random(5).randbytes(1500 * 4096), 4096)
body = lines_body(file.declaration, [file.packet([n]) for n in range(1500)])

with Service(memory=None) as service:
    for size in [6000, 100_000, len(body) * 9 // 10, len(body)]:
        for ending in ["closed", "half-closed"]:
            name, sent = f"{ending}-{size}", body[:size]
            with service.begin_lines(name, sent, len(body)) as link:
                if ending == "half-closed":
                    link.shutdown(socket.SHUT_WR)
                    reply = link.recv(100)
                    assert sent == body or reply.startswith(b"HTTP/1.1 408"), reply

            upload = service.wait_for_upload(name, lambda _: True)
            assert upload["packets"]["useful"] == sent.count(b"\n") - 1, upload
            assert upload["damaged_lines"] == (0 if sent == body else 1), upload

    with service.begin_lines("stopped", body[:6000], len(body)) as link:
        time.sleep(1)
        service.process.terminate()
        link.settimeout(5)  # The router would answer after 8 s.
        reply = link.makefile("rb").read()
        assert reply.startswith(b"HTTP/1.1 408") and b"cut_off" in reply, reply

    assert service.process.wait() == 0
    service.start()
    upload = service.wait_for_upload("stopped", lambda _: True)
    assert (upload["packets"]["useful"], upload["damaged_lines"]) == (1, 1), upload
