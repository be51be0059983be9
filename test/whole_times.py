#!/usr/bin/env python3
"""Checks that the report leaves out no solving. On one core, threads can't beat a single thread."""
import os
import random
from pathlib import Path

from support import check_least_times, read_report, run, write_matrix

CORE = max(os.sched_getaffinity(0))


def write_structures(count, rows, terms, steps):
    """Half of the rows read `terms` of the other half, each within its own structure."""
    half, size = rows // 2, rows // 2 // count
    entries = [(row, row, 2) for row in range(1, rows + 1)]
    for row in range(half):
        columns = random.sample(range(1, size + 1), terms)
        entries += [(half + row + 1, row // size * size + column, 0.01) for column in columns]
    write_matrix(rows, entries)
    Path("loads").write_text(("1 " * rows + "\n") * steps)
    Path("masses").write_text("1e-5 1e-4 1\n" * rows)
    Path("ground").write_text("0.1\n" * steps)


def times(arguments):
    _, errors = run(f"matrix --watch 1 {arguments}", cores=1, pinned_to=[CORE])
    return [cost.total_ms for cost in read_report(errors).costs.values()]


def check(arguments):
    check_least_times(
        f"each method's ms for {arguments}",
        measure=lambda: times(arguments),
        are_right=lambda single, *threaded: min(threaded) >= 0.9 * single,
        fewest_runs=3,
    )


random.seed(1)
write_structures(count=16, rows=20_000, terms=100, steps=60)
check("loads --threads 4")

# With few terms, a shaken step is mostly the arithmetic around its solves.
for solves in "loads", "loads --both", "ground --shake masses --dt 1":
    for terms in 1, 60:
        rows = 32 * random.randint(500, 2000)
        write_structures(count=16, rows=rows, terms=terms, steps=24)
        for threads in 2, random.randint(3, 16):
            check(f"{solves} --threads {threads} {random.choice(['', '--peaks', '--until 1e9'])}")
