#!/usr/bin/env python3
"""Checks that the report gives the same work the same time, so that its speedups are real."""
import os
import random
import subprocess
from pathlib import Path

# A core's cache holds these equations, but not the copy for the plain check as well.
ROWS, WIDTH, TERMS = 8192, 512, 14


def write_files():
    entries = []
    for row in range(1, ROWS + 1):
        columns = [row - back for back in range(WIDTH, WIDTH + TERMS) if back < row]
        entries += [f"{row} {column} {random.uniform(-1, 1) / TERMS:.3f}" for column in columns]
        entries.append(f"{row} {row} 2")
    header = ["%%MatrixMarket matrix coordinate real general", f"{ROWS} {ROWS} {len(entries)}"]
    Path("matrix").write_text("\n".join(header + entries))
    Path("long").write_text(("1 " * ROWS + "\n") * 512)
    Path("short").write_text(("1 " * ROWS + "\n") * 64)


def time_per_step(method, arguments):
    command = [os.environ["PROGRAM"], "matrix", *arguments.split()]
    run = subprocess.run(
        command, stdout=subprocess.DEVNULL, stderr=subprocess.PIPE, text=True, timeout=120, check=True
    )
    [line] = [line for line in run.stderr.splitlines() if line.startswith(method)]
    return float(line.split()[-2])


def check_alike(most_ratio, *cases):
    """Other programs can only add to a time, so each case counts with the least of many runs."""
    least = [float("inf")] * len(cases)
    for runs in range(1, 41):
        least = [min(time, time_per_step(*case)) for time, case in zip(least, cases)]
        if runs >= 8 and max(least) <= most_ratio * min(least):
            return
    raise AssertionError(f"{cases} took {least} us a step")


random.seed(1)
write_files()

# On one thread there are no waits, so signals can't be any quicker.
check_alike(1.3, ("single thread", "long -t 1"), ("reduced signals", "long -t 1"))

# A single thread has the same work to do, however many the other methods use.
check_alike(1.8, ("single thread", "short -t 1"), ("single thread", "short -t 16"))
