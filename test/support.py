"""What the scripts share: running the built program, reading its report, and writing its files."""
import os
import re
import resource
import subprocess
import sys
from collections import namedtuple
from pathlib import Path

PROGRAM = Path(os.environ["PROGRAM"]).resolve()
ROOT = Path(__file__).resolve().parent.parent
TIMEOUT = 120


def start(arguments, cores=None, pinned_to=None, cpu_seconds=None, **streams):
    """The program is told that it has `cores`, and really gets those that it's `pinned_to`.

    Other tests don't add to its CPU time, so `cpu_seconds` is a steadier limit than a timeout.
    Its output and errors go to pipes, unless `streams` has other arguments for Popen.
    """
    def limit():
        if pinned_to:
            os.sched_setaffinity(0, pinned_to)
        if cpu_seconds:
            resource.setrlimit(resource.RLIMIT_CPU, (cpu_seconds, cpu_seconds))

    return subprocess.Popen(
        [PROGRAM, *arguments.split()],
        env={**os.environ, "STET_CORES": str(cores)} if cores else None,
        preexec_fn=limit if pinned_to or cpu_seconds else None,
        text=True,
        **{"stdout": subprocess.PIPE, "stderr": subprocess.PIPE, **streams},
    )


def finish(child, exit_code=0, input=None, timeout=TIMEOUT):
    """Checks how a run ends, and returns its output and its errors."""
    with child:
        try:
            output, errors = child.communicate(input, timeout)
        finally:
            child.kill()
    assert child.returncode == exit_code, f"{child.args}: exit {child.returncode}, {errors}"
    return output, errors


def run(arguments, exit_code=0, input=None, **options):
    stdin = None if input is None else subprocess.PIPE
    return finish(start(arguments, stdin=stdin, **options), exit_code, input)


def peak_bytes_and_report(arguments, **options):
    """A child's peak is never below its script's own, so keep that low."""
    with start(arguments, stdout=subprocess.DEVNULL, **options) as child:
        errors = child.stderr.read()
        _, status, usage = os.wait4(child.pid, 0)
    assert status == 0, f"{arguments}: {errors}"
    return usage.ru_maxrss * 1024, read_report(errors)


# `preamble` is whatever came before the report, and `costs` has a Cost for each method's title.
Report = namedtuple("Report", "preamble rows levels steps threads costs")
Cost = namedtuple("Cost", "waits us_per_step total_ms")
SIZES = re.compile(r"^([\d,]+) rows?, ([\d,]+) levels?, ([\d,]+) steps?, (\d+) threads?;", re.M)


def read_report(text):
    sizes = SIZES.search(text)
    assert sizes, f"there's no report in {text}"
    lines = [line.rsplit(maxsplit=3) for line in text[sizes.start():].splitlines()[2:6]]
    costs = {title: Cost(int(waits), float(us), float(ms)) for title, waits, us, ms in lines}
    return Report(text[:sizes.start()], *(int(n.replace(",", "")) for n in sizes.groups()), costs)


def check_least_times(name, measure, are_right, fewest_runs, most_runs=40):
    """Calls `measure` for a list of times, until the least of each so far `are_right`.

    Other programs can only add to a time, so the least of many runs is the one that counts.
    """
    runs = []
    while len(runs) < most_runs:
        runs.append(measure())
        least = [min(times) for times in zip(*runs)]
        if len(runs) >= fewest_runs and are_right(*least):
            return
    raise AssertionError(f"{name}: the least times were {least}")


def write_matrix(rows, entries, count=None, line="{} {} {}"):
    """Writes the file `matrix`. Each entry is a row, a column and a value.

    Given their `count`, the entries may be a generator. The last line has no newline.
    """
    with open("matrix", "w") as out:
        out.write("%%MatrixMarket matrix coordinate real general\n")
        out.write(f"{rows} {rows} {count or len(entries)}")
        out.writelines("\n" + line.format(*entry) for entry in entries)


def write_example(name, sizes):
    subprocess.run([sys.executable, ROOT / "examples" / name, *sizes.split()], check=True)


def write_large_building():
    """Writes 54,000 rows, and returns the arguments that shake them, up to the ground's record."""
    write_example("building.py", "30 30 60 1")
    Path("masses.txt").write_text("1e-5 1e-4 9.81\n" * 54_000)
    return "--shake masses.txt --dt 0.01 building.mtx"
