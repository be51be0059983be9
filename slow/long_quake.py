#!/usr/bin/env python3
"""Finds the peaks of 54,000 rows over 20,000 steps, in about a minute. Set PROGRAM to the build."""
import math
import os
import resource
import subprocess
import sys
import tempfile
from pathlib import Path

sys.path.insert(0, str(Path(__file__).resolve().parent.parent / "test"))
from support import finish, start, write_large_building

with tempfile.TemporaryDirectory() as folder:
    os.chdir(folder)
    record = "".join(f"{math.sin(0.03 * step):.5f}\n" for step in range(20_000))
    child = start(f"{write_large_building()} - --peaks", stdin=subprocess.PIPE, stderr=None)
    peaks, _ = finish(child, input=record, timeout=600)

assert len(peaks.splitlines()) == 54_000
megabytes = resource.getrusage(resource.RUSAGE_CHILDREN).ru_maxrss // 1024
assert megabytes < 200, f"it took {megabytes} MB"
