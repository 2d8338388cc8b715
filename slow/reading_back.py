#!/usr/bin/env python3
"""Thousands of batches that each read their upload's solver back from a large file, in 2 GB. On a
busy machine, such a read used to hang now and then. It takes a few minutes."""
import pathlib, sys

sys.dont_write_bytecode = True
sys.path.insert(0, str(pathlib.Path(__file__).resolve().parent.parent / "test/support"))
from service import Service, at_once
from zeros import Zeros

file = Zeros(64 << 20, 4096)

# The cache holds about 27 of these, so going round them keeps missing it.
senders = [[f"upload-{sender}-{n}" for n in range(4)] for sender in range(10)]


def go_round(service, names):
    for name in names * 125:
        assert service.send(name, file.declaration, [file.packet([0])])["outcomes"] == ["redundant"]


with Service() as service:
    for names in senders:
        service.send_in_batches(names, file, [[n] for n in range(3000)])
    at_once(lambda names: go_round(service, names), senders)
