#!/usr/bin/env python3
"""Checks that a long record takes no memory for unwatched rows, and no time after it has ended."""
import time
from pathlib import Path

from support import check_least_times, peak_bytes_and_report, read_report, run, write_large_building


def check_memory(shake):
    """Keeping every row of these steps would take 430 MB."""
    Path("ground.txt").write_text("0.1\n" * 1000)
    for options in "--watch 54000", "--watch 54000 --peaks":
        taken, report = peak_bytes_and_report(f"{shake} ground.txt -t 2 {options}")
        assert taken < 150 << 20 and report.preamble == "", f"{options}: {taken:,} bytes, {report}"


def check_time_saved(shake):
    """Solving the whole of the long record would take 100 times as long as the short one."""
    start = "0.1\n" * 199 + "1e9\n"
    Path("short.txt").write_text(start)
    Path("long.txt").write_text(start + "0.1\n" * 19_800)

    def seconds(arguments, notice=""):
        began = time.monotonic()
        _, errors = run(f"{shake} {arguments} --watch 54000 -t 2")
        assert read_report(errors).preamble == notice, errors
        return time.monotonic() - began

    notice = "Stopped at step 200: row 54000 passed the limit.\n"
    check_least_times(
        "seconds for the short record, and for stopping",
        measure=lambda: [seconds("short.txt"), seconds("long.txt --until 1", notice)],
        are_right=lambda short, stopped: stopped < 2 * short,
        fewest_runs=5,
        most_runs=20,
    )


def check_early_overflow(shake):
    """The rest of this record takes a fraction of a second to read, and minutes to solve."""
    Path("ground.txt").write_text("1e308\n" + "0.1\n" * 19_999)
    streams = run(f"{shake} ground.txt --peaks -t 2", exit_code=1, cpu_seconds=5)
    assert streams == ("", "fewwaits: step 1: the displacement of row 1 overflows\n"), streams


shake = write_large_building()
check_memory(shake)
check_time_saved(shake)
check_early_overflow(shake)
