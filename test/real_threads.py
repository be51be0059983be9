#!/usr/bin/env python3
"""Runs the built program on real threads, and compares its bits with a solve written in Python."""
import random
import subprocess
import time
from array import array
from pathlib import Path

from support import TIMEOUT, finish, run, start, write_example, write_matrix


def reference(matrix, loads):
    _, sizes, *lines = Path(matrix).read_text().splitlines()
    rows = [[] for _ in range(int(sizes.split()[0]))]
    for line in lines:
        row, column, value = line.split()
        rows[int(row) - 1].append((int(column) - 1, float(value)))
    for entries in rows:
        entries.sort()

    displacements = array("d")
    for line in Path(loads).read_text().splitlines():
        unknowns = [float(word) for word in line.split()]
        for *earlier, (row, diagonal) in rows:
            for column, value in earlier:
                unknowns[row] -= value * unknowns[column]
            unknowns[row] /= diagonal
        displacements.extend(unknowns)
    return displacements.tobytes()


def check(name, matrix, loads, option_sets):
    expected = reference(matrix, loads)
    for options in option_sets:
        output, _ = run(f"{matrix} {loads} {options}")
        printed = array("d", map(float, output.split())).tobytes()
        assert printed == expected, f"{name} {options}: the displacements differ"


def check_pattern(name, size, steps, reads):
    entries = []
    for row in range(1, size + 1):
        columns = set(reads(row)) if row > 1 else ()
        entries += [(row, column, random.uniform(-1, 1) / len(columns)) for column in columns]
        entries.append((row, row, random.uniform(1, 2)))
    random.shuffle(entries)
    write_matrix(size, entries)
    Path("loads").write_text(
        "\n".join(" ".join(str(random.uniform(-1, 1)) for _ in range(size)) for _ in range(steps))
    )
    check(name, "matrix", "loads", ["", "-t 3 --grain 1", "-t 256 --grain 1"])


def check_building(sizes, option_sets):
    write_example("building.py", sizes)
    check(f"building {sizes}", "building.mtx", "quake.txt", option_sets)


def check_frame(sizes, option_sets):
    write_example("frame.py", sizes)
    check(f"frame {sizes}", "frame.mtx", "sway.txt", option_sets)


def check_lost_output(matrix, loads):
    files = f"{matrix} {loads}"
    with open("/dev/full", "w") as full:
        _, errors = run(files, exit_code=3, stdout=full)
        assert "the output is incomplete" in errors, errors
        run(files, exit_code=3, stdout=subprocess.DEVNULL, stderr=full)

    with start(files) as child:
        child.stdout.read(1_000_000)
        child.stdout.close()
        assert child.wait(TIMEOUT) == 3 and "the output is incomplete" in child.stderr.read()


def check_pipe(matrix, loads):
    """The input stalls for long enough that the threads sleep. A bad last line leaves no output."""
    text = Path(loads).read_text()
    whole, _ = run(f"{matrix} -", input=text)
    for ending, exit_code, expected in ("", 0, whole), ("1 x", 2, ""):
        child = start(f"{matrix} -", stdin=subprocess.PIPE)
        child.stdin.write(text[:len(text) // 2])
        time.sleep(0.2)
        printed, errors = finish(child, exit_code, input=text[len(text) // 2:] + ending)
        assert printed == expected, errors


random.seed(1)
check_building("6 6 10 3000", ["-t 1", "-t 2 --grain 1", "-t 4 --grain 1"])
check_building("40 40 80 10", ["", "-t 16"])
check_lost_output("building.mtx", "quake.txt")
check_pipe("building.mtx", "quake.txt")
check_frame("8 8 20 150", ["", "-t 1", "-t 3", "-t 16 --grain 16"])
check_pipe("frame.mtx", "sway.txt")
check_pattern("scattered", 20_000, 20, lambda row: random.choices(range(1, row), k=row % 9))
check_pattern("chain", 100_000, 2, lambda row: [row - 1])
check_pattern("one full row", 50_000, 2, lambda row: range(1, row) if row == 50_000 else [])
