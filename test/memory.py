#!/usr/bin/env python3
"""Checks that a run stays within the memory that README.md gives."""
import os
import re
import subprocess
from pathlib import Path

README = (Path(__file__).resolve().parent.parent / "README.md").read_text()


def write_matrix(rows, reads):
    """Returns the number of entries. Lines and numbers are about as long as README.md allows."""
    entries = sum(len(reads(row)) + 1 for row in range(1, rows + 1))
    with open("matrix", "w") as out:
        out.write(f"%%MatrixMarket matrix coordinate real general\n{rows} {rows} {entries}\n")
        for row in range(1, rows + 1):
            out.writelines(f"{row:11} {column:11} {-1e-7 / 3:25}\n" for column in reads(row))
            out.write(f"{row:11} {row:11} {3e3:25}\n")
    return entries


def write_numbers(name, lines, numbers):
    with open(name, "w") as out:
        line = "".join(f"{number:24.16e} " for number in numbers) + "\n"
        out.writelines(line for _ in range(lines))


def run(arguments):
    """Returns the peak in bytes, and the report. The peak is never less than this script's own."""
    command = [os.environ["PROGRAM"], "matrix", *arguments.split()]
    pipes = dict(stdout=subprocess.DEVNULL, stderr=subprocess.PIPE, text=True)
    with subprocess.Popen(command, **pipes) as child:
        report = child.stderr.read()
        _, status, usage = os.wait4(child.pid, 0)
    assert status == 0, f"{arguments}: {report}"
    return usage.ru_maxrss * 1024, report


def check_added_threads(rows):
    write_matrix(rows, lambda row: [])
    write_numbers("loads", 16, (row / 7 for row in range(rows)))
    per_row = int(re.search(r"Each thread also takes up to (\d+) bytes", README)[1])
    for options, allowed in ("--watch 1", per_row), ("--both --watch 1", 2 * per_row):
        one, eight = (run(f"loads {options} --threads {threads}")[0] for threads in (1, 8))
        taken = (eight - one) / 7 / rows
        assert taken <= allowed, f"{options}: a thread took {taken:.0f} bytes a row, not {allowed}"


check_added_threads(270_000)
