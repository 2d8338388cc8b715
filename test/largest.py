#!/usr/bin/env python3
"""The longest file, and one with many small blocks. slow/hardest.py has the most blocks."""
import pathlib, sys

sys.dont_write_bytecode = True
sys.path.insert(0, str(pathlib.Path(__file__).resolve().parent / "support"))
from service import Service, lossy_round_trip

with Service() as service:
    lossy_round_trip(service, 64 << 20, 65_536)
    lossy_round_trip(service, 299_995, 100)
