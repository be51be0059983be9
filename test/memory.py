#!/usr/bin/env python3
"""Checks that a run stays within the memory that README.md gives."""
import random
import re
from pathlib import Path

from support import ROOT, peak_bytes_and_report, write_matrix

README = (ROOT / "README.md").read_text()
SOLVES = ["loads", "loads --both", "ground --shake masses --dt 1"]

# README.md's table, which has a column for each of SOLVES.
FIGURES = {
    name: [int(cell.replace(",", "")) for cell in cells.split("|")]
    for name, cells in re.findall(r"^\| (.*?) +\|([\d, |]+)\|$", README, re.MULTILINE)
}


def write_pattern(rows, reads):
    """Returns the number of entries. Lines and numbers are about as long as README.md allows."""
    def entries():
        for row in range(1, rows + 1):
            yield from ((row, column, -1e-7 / 3) for column in reads(row))
            yield row, row, 3e3

    count = sum(len(reads(row)) + 1 for row in range(1, rows + 1))
    write_matrix(rows, entries(), count, line="{:11} {:11} {:25}")
    return count


def write_numbers(name, lines, numbers):
    line = bytearray()
    for number in numbers:
        line += b"%24.16e " % number
    line += b"\n"
    with open(name, "wb") as out:
        out.writelines(line for _ in range(lines))


def write_steps(rows, steps, has_one_load=False):
    write_numbers("loads", steps, (-1 / 7 if has_one_load else -row / 7 for row in range(rows)))
    write_numbers("ground", steps, [0.1])
    write_numbers("masses", rows, [1e-5, 1e-4, 9.81])


def taken_and_allowed(entries, solves, options, cores=4):
    """Both are in bytes."""
    taken, report = peak_bytes_and_report(f"matrix {solves} {options}", cores=cores)
    rows, levels, steps, threads = report.rows, report.levels, report.steps, report.threads
    watched = re.search(r"--watch (\S+)", options)
    printed_steps = 0 if "--peaks" in options else steps
    printed_rows = watched[1].count(",") + 1 if watched else rows
    prints_all = printed_steps > 0 and not watched
    counts = {
        "run": 1,
        "core": cores,
        "thread": threads,
        "entry of MATRIX": entries,
        "row": rows,
        "row, on each thread": rows * threads,
        "row, on each of the first 8 threads": rows * min(threads, 8),
        "row, on each core, if all are printed": rows * cores * prints_all,
        "level, on each thread": levels * threads,
        "copy": min(entries - rows, rows * (threads - 1)),
        "step that's printed": printed_steps,
        "displacement that's printed": printed_steps * printed_rows,
    }
    column = SOLVES.index(solves)
    return taken, sum(counts[name] * row[column] for name, row in FIGURES.items())


def check(name, entries, solves, options, cores=4):
    taken, allowed = taken_and_allowed(entries, solves, options, cores)
    assert taken <= allowed, f"{name} {solves} {options}, {cores} cores: {taken:,} > {allowed:,}"


def check_added_threads(rows):
    entries = write_pattern(rows, lambda row: [])
    write_steps(rows, 16)
    for solves in SOLVES:
        for options in "--watch 1", "--peaks":
            one, eight = (taken_and_allowed(entries, solves, f"{options} -t {t}") for t in (1, 8))
            taken, allowed = ((more - less) // 7 // rows for less, more in zip(one, eight))
            assert taken <= allowed, f"{solves} {options}: {taken} bytes a row, not {allowed}"


def check_drawn_options(name, rows, steps, reads):
    entries = write_pattern(rows, reads)
    for solves in SOLVES:
        write_steps(rows, steps, has_one_load=random.random() < 0.5)
        for threads in 1, random.randint(2, 8), random.choice([16, 64, 256]):
            watch = ",".join(map(str, random.sample(range(1, rows + 1), random.choice([1, 130]))))
            options = [f"-t {threads}", f"--grain {random.choice([1, 2, 256])}"]
            others = [f"--watch {watch}", "--peaks", "--until 1e99"]
            options += [option for option in others if random.random() < 0.4]
            check(name, entries, solves, " ".join(options), cores=random.choice([1, 4, 16]))


def level_before(row, width):
    first = (row - 1) // width * width + 1
    return range(max(first - width, 1), first)


def check_printing():
    """Here most of the memory is for what's printed: first by the step, and then by the core."""
    entries = write_pattern(4100, lambda row: [])
    write_steps(4100, 1)
    write_numbers("ground", 4000, [0.1])
    check("many steps", entries, SOLVES[2], "-t 1")

    entries = write_pattern(270_000, lambda row: [])
    write_steps(270_000, 1)
    Path("ground").write_text("0.1\n" * 32)
    with open("loads", "w") as out:
        out.writelines("-1e-99 " * 270_000 + "\n" for _ in range(64))
    for solves in SOLVES:
        check("many cores", entries, solves, "-t 1", cores=32)


random.seed(1)
check_added_threads(270_000)
check_printing()

# Each pattern has most of its memory in one of the figures: rows, levels, copies or entries.
check_drawn_options("diagonal", 270_000, 16, lambda row: [])
check_drawn_options("chain", 140_000, 2, lambda row: [row - 1][:row - 1])
check_drawn_options("narrow levels", 34_000, 2, lambda row: level_before(row, 4)[row % 3::2])
check_drawn_options("full levels", 8_400, 2, lambda row: level_before(row, 64))
check_drawn_options("dense", 1_100, 2, lambda row: range(1, row))
