#!/usr/bin/env python3
"""test/crowded.py with more uploads, and a backlog that keeps pushing their solvers out of the
cache. It takes over a minute."""
import pathlib, sys

sys.dont_write_bytecode = True
sys.path.insert(0, str(pathlib.Path(__file__).resolve().parent.parent / "test/support"))
from crowd import send_crowds

send_crowds(uploads=12, backlogged=12)
