#!/usr/bin/env python3
"""Crowds of the largest JSON batches and offers in 2 GB. With eight uploads or fewer, a server that
misjudges what they need often gets by."""
import pathlib, sys

sys.dont_write_bytecode = True
sys.path.insert(0, str(pathlib.Path(__file__).resolve().parent / "support"))
from crowd import send_crowds

send_crowds(uploads=10, backlogged=3)
