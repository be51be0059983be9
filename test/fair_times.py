#!/usr/bin/env python3
"""Checks that the report gives the same work the same time, so that its speedups are real."""
import random
import subprocess
from pathlib import Path

from support import check_least_times, read_report, run, write_matrix

# A core's cache holds these equations, but not the copy for the plain check as well.
ROWS, WIDTH, TERMS = 8192, 512, 14


def write_files():
    entries = []
    for row in range(1, ROWS + 1):
        columns = [row - back for back in range(WIDTH, WIDTH + TERMS) if back < row]
        entries += [(row, column, round(random.uniform(-1, 1) / TERMS, 3)) for column in columns]
        entries.append((row, row, 2))
    write_matrix(ROWS, entries)
    Path("long").write_text(("1 " * ROWS + "\n") * 512)
    Path("short").write_text(("1 " * ROWS + "\n") * 64)


def time_per_step(method, arguments):
    _, errors = run(f"matrix {arguments}", stdout=subprocess.DEVNULL)
    return read_report(errors).costs[method].us_per_step


def check_alike(most_ratio, *cases):
    check_least_times(
        f"us a step for {cases}",
        measure=lambda: [time_per_step(*case) for case in cases],
        are_right=lambda *least: max(least) <= most_ratio * min(least),
        fewest_runs=8,
    )


random.seed(1)
write_files()

# On one thread there are no waits, so signals can't be any quicker.
check_alike(1.3, ("single thread", "long -t 1"), ("reduced signals", "long -t 1"))

# A single thread has the same work to do, however many the other methods use.
check_alike(1.8, ("single thread", "short -t 1"), ("single thread", "short -t 16"))
