#!/usr/bin/env python3
"""Runs the built program on real threads, and compares its bits with a solve written in Python."""
import os
import random
import subprocess
import sys
import time
from array import array
from pathlib import Path

EXAMPLES = Path(__file__).resolve().parent.parent / "examples"


def reference(matrix, loads):
    _, sizes, *lines = Path(matrix).read_text().splitlines()
    rows = [[] for _ in range(int(sizes.split()[0]))]
    for line in lines:
        row, column, value = line.split()
        rows[int(row) - 1].append((int(column) - 1, float(value)))
    for entries in rows:
        entries.sort()

    displacements = array("d")
    for line in Path(loads).read_text().splitlines():
        unknowns = [float(word) for word in line.split()]
        for *earlier, (row, diagonal) in rows:
            for column, value in earlier:
                unknowns[row] -= value * unknowns[column]
            unknowns[row] /= diagonal
        displacements.extend(unknowns)
    return displacements.tobytes()


def check(name, matrix, loads, option_sets):
    expected = reference(matrix, loads)
    for options in option_sets:
        command = [os.environ["PROGRAM"], matrix, loads, *options.split()]
        run = subprocess.run(command, capture_output=True, text=True, timeout=120)
        assert run.returncode == 0, f"{name} {options}: {run.stderr}"
        printed = array("d", map(float, run.stdout.split())).tobytes()
        assert printed == expected, f"{name} {options}: the displacements differ"


def check_pattern(name, size, steps, reads):
    entries = []
    for row in range(1, size + 1):
        columns = set(reads(row)) if row > 1 else ()
        entries += [f"{row} {column} {random.uniform(-1, 1) / len(columns)}" for column in columns]
        entries.append(f"{row} {row} {random.uniform(1, 2)}")
    random.shuffle(entries)
    header = ["%%MatrixMarket matrix coordinate real general", f"{size} {size} {len(entries)}"]
    Path("matrix").write_text("\n".join(header + entries))
    Path("loads").write_text(
        "\n".join(" ".join(str(random.uniform(-1, 1)) for _ in range(size)) for _ in range(steps))
    )
    check(name, "matrix", "loads", ["", "-t 3 --grain 1", "-t 256 --grain 1"])


def check_building(sizes, option_sets):
    subprocess.run([sys.executable, EXAMPLES / "building.py", *sizes.split()], check=True)
    check(f"building {sizes}", "building.mtx", "quake.txt", option_sets)


def check_frame(sizes, option_sets):
    subprocess.run([sys.executable, EXAMPLES / "frame.py", *sizes.split()], check=True)
    check(f"frame {sizes}", "frame.mtx", "sway.txt", option_sets)


def check_lost_output(matrix, loads):
    command = [os.environ["PROGRAM"], matrix, loads]
    with open("/dev/full", "w") as full:
        run = subprocess.run(command, stdout=full, stderr=subprocess.PIPE, text=True, timeout=120)
    assert run.returncode == 3 and "the output is incomplete" in run.stderr, run

    with open("/dev/full", "w") as full:
        run = subprocess.run(command, stdout=subprocess.DEVNULL, stderr=full, timeout=120)
    assert run.returncode == 3, f"the comparison was lost, and the exit code is {run.returncode}"

    with subprocess.Popen(command, stdout=subprocess.PIPE, stderr=subprocess.PIPE) as run:
        run.stdout.read(1_000_000)
        run.stdout.close()
        assert run.wait(timeout=120) == 3 and b"the output is incomplete" in run.stderr.read()


def check_pipe(matrix, loads):
    """The input stalls for long enough that the threads sleep. A bad last line leaves no output."""
    text = Path(loads).read_bytes()
    command = [os.environ["PROGRAM"], matrix, "-"]
    whole = subprocess.run(command, input=text, capture_output=True, timeout=120, check=True).stdout
    for ending, exit_code, expected in (b"", 0, whole), (b"1 x", 2, b""):
        pipes = dict(stdin=subprocess.PIPE, stdout=subprocess.PIPE, stderr=subprocess.PIPE)
        with subprocess.Popen(command, **pipes) as run:
            run.stdin.write(text[:len(text) // 2])
            time.sleep(0.2)
            printed, errors = run.communicate(text[len(text) // 2:] + ending, timeout=120)
        assert (run.returncode, printed) == (exit_code, expected), errors


random.seed(1)
check_building("6 6 10 3000", ["-t 1", "-t 2 --grain 1", "-t 4 --grain 1"])
check_building("40 40 80 10", ["", "-t 16"])
check_lost_output("building.mtx", "quake.txt")
check_pipe("building.mtx", "quake.txt")
check_frame("8 8 20 150", ["", "-t 1", "-t 3", "-t 16 --grain 16"])
check_pipe("frame.mtx", "sway.txt")
check_pattern("scattered", 20_000, 20, lambda row: random.choices(range(1, row), k=row % 9))
check_pattern("chain", 100_000, 2, lambda row: [row - 1])
check_pattern("one full row", 50_000, 2, lambda row: range(1, row) if row == 50_000 else [])
