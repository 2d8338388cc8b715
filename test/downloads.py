#!/usr/bin/env python3
"""The link drops on a body of lines just as a crowd of large downloads begins, in 2 GB.
It depends on timing, so it's tried four times, or as many as the argument says."""
import os, pathlib, random, sys, time
from concurrent.futures import ThreadPoolExecutor

sys.dont_write_bytecode = True
sys.path.insert(0, str(pathlib.Path(__file__).resolve().parent / "support"))
from service import File, Service, status_of
from zeros import Zeros

zeros = Zeros(64 << 20, 65_536)


def cut_off_during(service, name, paths):
    needed = zeros.block_count
    while needed > 3:
        needed = zeros.send(service, name, min(needed - 3, 90))["packets_needed"]

    with ThreadPoolExecutor(len(paths)) as pool:
        with zeros.begin_lines(service, name, 20):
            time.sleep(0.5)
            statuses = [pool.submit(status_of, service.begin_get(path)) for path in paths]
            time.sleep(0.03)

    assert {status.result() for status in statuses} <= {200, 503}
    upload = service.wait_for_upload(name, lambda upload: upload["status"] == "complete", 30)
    assert upload["damaged_lines"] == 1, upload


with Service() as service:
    file = File(random.Random(10).randbytes(64 << 20), 4096)
    service.send_in_batches([f"file-{n}" for n in range(5)], file, file.each_block())
    for attempt in range(int(sys.argv[1]) if sys.argv[1:] else 4):
        paths = [f"/uploads/file-{n % 5}/content" for n in range(48)]
        cut_off_during(service, f"part-{attempt}", paths)
