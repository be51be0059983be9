#!/usr/bin/env python3
"""Runs both solves and shaken histories on real threads, and compares their bits with Python's."""
import random
from array import array
from pathlib import Path

from support import read_report, run, write_example


def read_numbers(name):
    lines = Path(name).read_text().splitlines()
    return [[float(word) for word in line.split()] for line in lines if not line.startswith("%")]


def solver(matrix):
    (size, _, _), *entries = read_numbers(matrix)
    rows, columns = [[] for _ in range(int(size))], [[] for _ in range(int(size))]
    for row, column, value in sorted(entries):
        rows[int(row) - 1].append((int(column) - 1, value))
        columns[int(column) - 1].append((int(row) - 1, value))

    # In each of these, the diagonal comes last.
    equations = rows + [column[::-1] for column in reversed(columns)]

    def solve(numbers):
        for *terms, (row, diagonal) in equations:
            for other, value in terms:
                numbers[row] -= value * numbers[other]
            numbers[row] /= diagonal
        return numbers

    return solve


def shake(solve, masses, seconds, record):
    r = 2 / seconds
    u = v = a = [0.0] * len(masses)
    for [g] in record:
        p = [r * u + v for u, v in zip(u, v)]
        q = [r * (p + v) + a for p, v, a in zip(p, v, a)]
        u = solve([m * (q - s * g) + c * p for (m, c, s), p, q in zip(masses, p, q)])
        v = [r * u - p for u, p in zip(u, p)]
        a = [r * (r * u) - q for u, q in zip(u, q)]
        yield u


def printed(arguments, notice=""):
    """`notice` is all that standard error should have before the report."""
    output, errors = run(arguments)
    assert read_report(errors).preamble == notice, f"{arguments}: {errors}"
    return [[float(word) for word in line.split()] for line in output.splitlines()]


def bits(lines):
    return [array("d", line).tobytes() for line in lines]


def peak(history, row):
    step = max(range(len(history)), key=lambda step: abs(history[step][row - 1]))
    return [row, history[step][row - 1], step + 1]


def check_until(arguments, history, rows):
    limit = 0.9 * max(abs(step[row - 1]) for step in history for row in rows)
    last, first_row = next(
        (step, row) for step, u in enumerate(history, 1) for row in rows if abs(u[row - 1]) > limit
    )
    notice = f"Stopped at step {last}: row {first_row} passed the limit.\n"
    kept = history[:last]
    for options, expected in [
        ("", [[step[row - 1] for row in rows] for step in kept]),
        ("--peaks", [peak(kept, row) for row in rows]),
    ]:
        for threads in "", "-t 1", "-t 3 --grain 1":
            command = f"{arguments} --until {limit} {options} {threads}"
            assert bits(printed(command, notice)) == bits(expected), f"{command}: the bits differ"


def check(arguments, history):
    rows = range(1, len(history[0]) + 1)
    watched = random.sample(rows, 5)
    watch = "--watch " + ",".join(map(str, watched))
    check_until(arguments, history, rows)
    check_until(f"{arguments} {watch}", history, watched)
    for options, expected in [
        ("", history),
        (watch, [[step[row - 1] for row in watched] for step in history]),
        ("--peaks", [peak(history, row) for row in rows]),
        (f"--peaks {watch}", [peak(history, row) for row in watched]),
    ]:
        # More threads than cores make every barrier slow, so they get just one run.
        for threads in ["", "-t 1", "-t 3 --grain 1"] + ([] if options else ["-t 9 --grain 16"]):
            command = f"{arguments} {options} {threads}"
            assert bits(printed(command)) == bits(expected), f"{command}: the bits differ"


def check_both(matrix, loads):
    check(f"--both {matrix} {loads}", list(map(solver(matrix), read_numbers(loads))))


def check_shake(matrix, seconds):
    masses, record = read_numbers("masses.txt"), read_numbers("ground.txt")
    history = list(shake(solver(matrix), masses, seconds, record))
    check(f"--shake masses.txt --dt {seconds} {matrix} ground.txt", history)


random.seed(1)
write_example("tower.py", "6 6 12 300 0.01")
check_shake("tower.mtx", 0.01)

write_example("frame.py", "6 6 12 200")
check_both("frame.mtx", "sway.txt")

# This one has bands, and long runs of one load.
write_example("building.py", "16 16 12 60")
check_both("building.mtx", "quake.txt")
Path("masses.txt").write_text("".join(f"{random.random()} 0.1 1\n" for _ in range(16 * 16 * 12)))
Path("ground.txt").write_text("".join(f"{random.uniform(-1, 1)}\n" for _ in range(100)))
check_shake("building.mtx", 0.5)
