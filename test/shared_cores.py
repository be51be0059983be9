#!/usr/bin/env python3
"""Runs the built program on cores that it has to share. Threads that only spun took minutes."""
import filecmp
import os
import subprocess
import sys
from pathlib import Path

EXAMPLES = Path(__file__).resolve().parent.parent / "examples"
COMMAND = [os.environ["PROGRAM"], "building.mtx", "quake.txt"]

# A run needs about 2 seconds. The limit is on CPU time, which other tests don't add to.
MOST_CPU_SECONDS = 30


def start(output, cores):
    """The program is told that it has four cores, whichever it really gets."""
    limit = ["sh", "-c", f'ulimit -t {MOST_CPU_SECONDS} && exec "$@"', "sh"]
    with open(output, "w") as out:
        return subprocess.Popen(
            limit + COMMAND,
            stdout=out,
            stderr=subprocess.PIPE,
            text=True,
            env={**os.environ, "STET_CORES": "4"},
            preexec_fn=lambda: os.sched_setaffinity(0, cores),
        )


def check(count, cores):
    runs = [start(f"run{number}.txt", cores) for number in range(count)]
    try:
        for number, run in enumerate(runs):
            _, report = run.communicate(timeout=240)
            assert run.returncode == 0, f"{count} on {cores}: exit {run.returncode}, {report}"
            assert "4 threads" in report, report
            assert filecmp.cmp(f"run{number}.txt", "alone.txt", shallow=False)
    finally:
        for run in runs:
            run.kill()


subprocess.run([sys.executable, EXAMPLES / "building.py", "30", "30", "60", "200"], check=True)
with open("alone.txt", "w") as out:
    subprocess.run(COMMAND + ["-t", "1"], stdout=out, stderr=subprocess.PIPE, check=True)

available = sorted(os.sched_getaffinity(0))
check(1, available[:1])
check(2, available[:4])
