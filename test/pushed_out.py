#!/usr/bin/env python3
"""An upload that was hard to solve, after others have filled the cache of solvers."""
import pathlib, sys, time

sys.dont_write_bytecode = True
sys.path.insert(0, str(pathlib.Path(__file__).resolve().parent / "support"))
from service import Service
from zeros import Zeros

file = Zeros(4 << 20, 256)

with Service() as service:
    began = time.time()
    for _ in range(4):
        file.send(service, "hard", 4000)
    solving = time.time() - began

    # Each of these takes a MiB of the cache.
    for number in range(600):
        file.send(service, f"other-{number}", 0)

    seconds = file.time_one_packet(service, "hard")
    assert seconds < solving / 4, f"It took {seconds:.1f} s, and the rest {solving:.1f} s."
    assert file.send(service, "hard", 500)["status"] == "complete"
