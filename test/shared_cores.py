#!/usr/bin/env python3
"""Runs the built program on cores that it has to share. Threads that only spun took minutes."""
import filecmp
import os

from support import finish, read_report, run, start, write_example

FILES = "building.mtx quake.txt"

# A run needs about 2 seconds.
MOST_CPU_SECONDS = 30


def start_on(cores, output):
    """The program is told that it has four cores, whichever it really gets."""
    with open(output, "w") as out:
        return start(FILES, cores=4, pinned_to=cores, cpu_seconds=MOST_CPU_SECONDS, stdout=out)


def check(count, cores):
    children = [start_on(cores, f"run{number}.txt") for number in range(count)]
    try:
        for number, child in enumerate(children):
            _, errors = finish(child, timeout=240)
            assert read_report(errors).threads == 4, errors
            assert filecmp.cmp(f"run{number}.txt", "alone.txt", shallow=False)
    finally:
        for child in children:
            child.kill()


write_example("building.py", "30 30 60 200")
with open("alone.txt", "w") as out:
    run(f"{FILES} -t 1", stdout=out)

available = sorted(os.sched_getaffinity(0))
check(1, available[:1])
check(2, available[:4])
