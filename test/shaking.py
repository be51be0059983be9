#!/usr/bin/env python3
"""Runs both solves and shaken histories on real threads, and compares their bits with Python's."""
import random
import re
import subprocess
import textwrap
import time
from array import array
from pathlib import Path

from support import PROGRAM, ROOT, check_least_times, peak_bytes_and_report
from support import read_report, run, write_example, write_large_building


def read_numbers(name):
    lines = Path(name).read_text().splitlines()
    return [[float(word) for word in line.split()] for line in lines if not line.startswith("%")]


def solver(matrix):
    (size, _, _), *entries = read_numbers(matrix)
    rows, columns = [[] for _ in range(int(size))], [[] for _ in range(int(size))]
    for row, column, value in sorted(entries):
        rows[int(row) - 1].append((int(column) - 1, value))
        columns[int(column) - 1].append((int(row) - 1, value))

    # In each of these, the diagonal comes last.
    equations = rows + [column[::-1] for column in reversed(columns)]

    def solve(numbers):
        for *terms, (row, diagonal) in equations:
            for other, value in terms:
                numbers[row] -= value * numbers[other]
            numbers[row] /= diagonal
        return numbers

    return solve


def shake(solve, masses, seconds, record):
    r = 2 / seconds
    u = v = a = [0.0] * len(masses)
    for [g] in record:
        p = [r * u + v for u, v in zip(u, v)]
        q = [r * (p + v) + a for p, v, a in zip(p, v, a)]
        u = solve([m * (q - s * g) + c * p for (m, c, s), p, q in zip(masses, p, q)])
        v = [r * u - p for u, p in zip(u, p)]
        a = [r * (r * u) - q for u, q in zip(u, q)]
        yield u


def printed(arguments, notice=""):
    """`notice` is all that standard error should have before the report."""
    output, errors = run(arguments)
    assert read_report(errors).preamble == notice, f"{arguments}: {errors}"
    return [[float(word) for word in line.split()] for line in output.splitlines()]


def bits(lines):
    return [array("d", line).tobytes() for line in lines]


def peak(history, row):
    step = max(range(len(history)), key=lambda step: abs(history[step][row - 1]))
    return [row, history[step][row - 1], step + 1]


def check_until(arguments, history, rows):
    limit = 0.9 * max(abs(step[row - 1]) for step in history for row in rows)
    last, first_row = next(
        (step, row) for step, u in enumerate(history, 1) for row in rows if abs(u[row - 1]) > limit
    )
    notice = f"Stopped at step {last}: row {first_row} passed the limit.\n"
    kept = history[:last]
    for options, expected in [
        ("", [[step[row - 1] for row in rows] for step in kept]),
        ("--peaks", [peak(kept, row) for row in rows]),
    ]:
        for threads in "", "-t 1", "-t 3 --grain 1":
            command = f"{arguments} --until {limit} {options} {threads}"
            assert bits(printed(command, notice)) == bits(expected), f"{command}: the numbers differ"


def check(arguments, history):
    rows = range(1, len(history[0]) + 1)
    watched = random.sample(rows, 5)
    watch = "--watch " + ",".join(map(str, watched))
    check_until(arguments, history, rows)
    check_until(f"{arguments} {watch}", history, watched)
    for options, expected in [
        ("", history),
        (watch, [[step[row - 1] for row in watched] for step in history]),
        ("--peaks", [peak(history, row) for row in rows]),
        (f"--peaks {watch}", [peak(history, row) for row in watched]),
    ]:
        # More threads than cores make every barrier slow, so they get just one run.
        for threads in ["", "-t 1", "-t 3 --grain 1"] + ([] if options else ["-t 9 --grain 16"]):
            command = f"{arguments} {options} {threads}"
            assert bits(printed(command)) == bits(expected), f"{command}: the numbers differ"


def check_both(matrix, loads):
    check(f"--both {matrix} {loads}", list(map(solver(matrix), read_numbers(loads))))


def check_shake(matrix, seconds):
    masses, record = read_numbers("masses.txt"), read_numbers("ground.txt")
    history = list(shake(solver(matrix), masses, seconds, record))
    check(f"--shake masses.txt --dt {seconds} {matrix} ground.txt", history)


def check_memory():
    """Keeping every row of these steps would take 430 MB."""
    shake = write_large_building()
    Path("ground.txt").write_text("0.1\n" * 1000)
    for options in "--watch 54000", "--watch 54000 --peaks":
        taken, report = peak_bytes_and_report(f"{shake} ground.txt -t 2 {options}")
        assert taken < 150 << 20 and report.preamble == "", f"{options}: {taken:,} bytes, {report}"


def check_time_saved(shake):
    """Solving the whole of the long record would take 100 times as long as the short one."""
    start = "0.1\n" * 199 + "1e9\n"
    Path("short.txt").write_text(start)
    Path("long.txt").write_text(start + "0.1\n" * 19_800)

    def seconds(arguments, notice=""):
        began = time.monotonic()
        _, errors = run(f"{shake} {arguments} --watch 54000 -t 2")
        assert read_report(errors).preamble == notice, errors
        return time.monotonic() - began

    notice = "Stopped at step 200: row 54000 passed the limit.\n"
    check_least_times(
        "seconds for the short record, and for stopping",
        measure=lambda: [seconds("short.txt"), seconds("long.txt --until 1", notice)],
        are_right=lambda short, stopped: stopped < 2 * short,
        fewest_runs=5,
        most_runs=20,
    )


def check_early_overflow(shake):
    """The rest of this record takes a fraction of a second to read, and minutes to solve."""
    Path("ground.txt").write_text("1e308\n" + "0.1\n" * 19_999)
    streams = run(f"{shake} ground.txt --peaks -t 2", exit_code=1, cpu_seconds=5)
    assert streams == ("", "fewwaits: step 1: the displacement of row 1 overflows\n"), streams


def check_readme():
    """README.md shows each command after a dollar sign, and then its output up to the report."""
    readme = (ROOT / "README.md").read_text()
    shown = re.findall(r"^    \$ (.*)\n((?:    [^$].*\n)+)", readme, re.MULTILINE)
    assert len(shown) == 4
    places = {"./fewwaits": PROGRAM, "../examples/tower.py": ROOT / "examples/tower.py"}
    for command, output in shown:
        words = [places.get(word, word) for word in command.split()]
        pipes = dict(stdout=subprocess.PIPE, stderr=subprocess.STDOUT)
        done = subprocess.run(words, **pipes, text=True, timeout=120)
        assert done.returncode == (2 if "fewwaits: " in output else 0), command
        assert re.split(r"[\d,]+ rows, ", done.stdout)[0] == textwrap.dedent(output), command


random.seed(1)
check_memory()
large = write_large_building()
check_time_saved(large)
check_early_overflow(large)
check_readme()

write_example("tower.py", "6 6 12 300 0.01")
check_shake("tower.mtx", 0.01)

write_example("frame.py", "6 6 12 200")
check_both("frame.mtx", "sway.txt")

# This one has bands, and long runs of one load.
write_example("building.py", "16 16 12 60")
check_both("building.mtx", "quake.txt")
Path("masses.txt").write_text("".join(f"{random.random()} 0.1 1\n" for _ in range(16 * 16 * 12)))
Path("ground.txt").write_text("".join(f"{random.uniform(-1, 1)}\n" for _ in range(100)))
check_shake("building.mtx", 0.5)
