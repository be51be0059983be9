#!/usr/bin/env python3
"""Checks that the report leaves out no solving. On one core, threads can't beat a single thread."""
import os
import random
import subprocess
from pathlib import Path

CORE = max(os.sched_getaffinity(0))


def write_structures(count, rows, terms, steps):
    """Half of the rows read `terms` of the other half, each within its own structure."""
    half, size = rows // 2, rows // 2 // count
    entries = [f"{row} {row} 2\n" for row in range(1, rows + 1)]
    for row in range(half):
        columns = random.sample(range(1, size + 1), terms)
        entries += [f"{half + row + 1} {row // size * size + column} 0.01\n" for column in columns]
    header = f"%%MatrixMarket matrix coordinate real general\n{rows} {rows} {len(entries)}\n"
    Path("matrix").write_text(header + "".join(entries))
    Path("loads").write_text(("1 " * rows + "\n") * steps)
    Path("masses").write_text("1e-5 1e-4 1\n" * rows)
    Path("ground").write_text("0.1\n" * steps)


def times(arguments):
    done = subprocess.run(
        [os.environ["PROGRAM"], "matrix", "--watch", "1", *arguments.split()],
        capture_output=True,
        text=True,
        timeout=120,
        check=True,
        env={**os.environ, "STET_CORES": "1"},
        preexec_fn=lambda: os.sched_setaffinity(0, [CORE]),
    )
    return [float(line.split()[-1]) for line in done.stderr.splitlines()[2:6]]


def check(arguments):
    """Other programs can only add to a time, so each method counts with the least of many runs."""
    least = [float("inf")] * 4
    for runs in range(1, 41):
        least = list(map(min, least, times(arguments)))
        single, *threaded = least
        if runs >= 3 and min(threaded) >= 0.9 * single:
            return
    raise AssertionError(f"{arguments}: one thread took {single} ms, and several {threaded}")


random.seed(1)
write_structures(count=16, rows=20_000, terms=100, steps=60)
check("loads --threads 4")

# With few terms, a shaken step is mostly the arithmetic around its solves.
for solves in "loads", "loads --both", "ground --shake masses --dt 1":
    for terms in 1, 60:
        rows = 32 * random.randint(500, 2000)
        write_structures(count=16, rows=rows, terms=terms, steps=24)
        for threads in 2, random.randint(3, 16):
            check(f"{solves} --threads {threads} {random.choice(['', '--peaks', '--until 1e9'])}")
