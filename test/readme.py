#!/usr/bin/env python3
"""Runs the commands that README.md shows after a dollar sign, and compares their output."""
import re
import subprocess
import textwrap

from support import PROGRAM, ROOT, SIZES, TIMEOUT, read_report


def without_times(text):
    report = read_report(text)
    return report._replace(costs={title: cost.waits for title, cost in report.costs.items()})


readme = (ROOT / "README.md").read_text()
shown = re.findall(r"^    \$ (.*)\n((?:    [^$].*\n)+)", readme, re.MULTILINE)
assert len(shown) == 5

for command, output in shown:
    words = [
        PROGRAM if word == "./fewwaits" else ROOT / word[3:] if word.startswith("../") else word
        for word in command.split()
    ]
    pipes = dict(stdout=subprocess.PIPE, stderr=subprocess.STDOUT)
    done = subprocess.run(words, **pipes, text=True, timeout=TIMEOUT)
    assert done.returncode == (2 if "fewwaits: " in output else 0), command

    # Most of the examples leave out the report.
    expected = textwrap.dedent(output)
    if SIZES.search(expected):
        assert without_times(done.stdout) == without_times(expected), command
    else:
        assert SIZES.split(done.stdout)[0] == expected, command
