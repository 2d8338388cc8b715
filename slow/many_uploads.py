#!/usr/bin/env python3
"""More unfinished uploads than fit in the cache of solvers, in 2 GB. It takes over five minutes."""
import pathlib, sys, time

sys.dont_write_bytecode = True
sys.path.insert(0, str(pathlib.Path(__file__).resolve().parent.parent / "test/support"))
from service import Service
from zeros import Zeros

small, large = Zeros(4 << 20, 256), Zeros(64 << 20, 4096)


def fill(service, file, names, batches, size):
    for name in names:
        for _ in range(batches):
            file.send(service, name, size)


def go_round_twice(service, file, names):
    slowest = max(file.time_one_packet(service, name) for name in names * 2)
    print(f"The slowest batch round {len(names)} uploads took {slowest:.1f} s.")
    assert slowest < 4


def cut_off_together(service, names):
    before = [large.send(service, name, 0)["packets"]["useful"] for name in names]
    links = [large.begin_lines(service, name, 11) for name in names * 10]
    time.sleep(1)
    for link in links:
        link.close()
    for name, useful in zip(names, before):
        upload = service.wait_for_upload(name, lambda upload: upload["damaged_lines"] == 10)
        assert upload["packets"]["useful"] == useful + 100, upload


with Service() as service:
    names = [f"small-{n}" for n in range(15)]
    fill(service, small, names, 4, 4000)
    go_round_twice(service, small, names)

    names = [f"large-{n}" for n in range(12)]
    fill(service, large, names[:6], 15, 1024)
    go_round_twice(service, large, names[:6])
    cut_off_together(service, names[:6])
    fill(service, large, names[6:], 15, 1024)
    go_round_twice(service, large, names)
