#!/usr/bin/env python3
"""Finds the peaks of 54,000 rows over 20,000 steps, in about a minute. Set PROGRAM to the build."""
import math
import os
import resource
import subprocess
import sys
import tempfile
from pathlib import Path

BUILDING = Path(__file__).resolve().parent.parent / "examples" / "building.py"
PROGRAM = Path(os.environ["PROGRAM"]).resolve()

with tempfile.TemporaryDirectory() as folder:
    subprocess.run([sys.executable, BUILDING, "30", "30", "60", "1"], cwd=folder, check=True)
    Path(folder, "masses.txt").write_text("1e-5 1e-4 9.81\n" * 54_000)
    record = "".join(f"{math.sin(0.03 * step):.5f}\n" for step in range(20_000))
    command = [PROGRAM, *"--shake masses.txt --dt 0.01 --peaks building.mtx -".split()]
    peaks = subprocess.check_output(command, input=record, text=True, cwd=folder, timeout=600)

assert len(peaks.splitlines()) == 54_000
megabytes = resource.getrusage(resource.RUSAGE_CHILDREN).ru_maxrss // 1024
assert megabytes < 200, f"it took {megabytes} MB"
