#!/usr/bin/env python3
"""Checks that comparing many styles over many conditions takes little memory."""
import itertools
import os
import subprocess
import tempfile

MAX_MEGABYTES = 500


def header(style_count, condition_count):
    styles = ", ".join(f"s{i}" for i in range(style_count))
    conditions = ", ".join(f"c{i}" for i in range(condition_count))
    return f"styles {styles}\nconditions {conditions}\nall {{ color: red }}\n"


def verdicts(command, sheet):
    """Returns the line that sums up each pair."""
    with tempfile.TemporaryFile("w+") as output:
        child = subprocess.Popen(
            [os.environ["PROGRAM"], command, "-"], stdin=subprocess.PIPE, stdout=output, text=True
        )
        child.stdin.write(sheet)
        child.stdin.close()
        _, status, usage = os.wait4(child.pid, 0)
        assert status == 0
        megabytes = usage.ru_maxrss * 1024 / 1e6
        assert megabytes < MAX_MEGABYTES, f"{command} took {megabytes:,.0f} MB"
        output.seek(0)
        return output.read().split("closest pair first\n")[1].split("\n\n")[0].splitlines()


for style_count, command in itertools.product([40, 100], ["diff", "report"]):
    pairs = itertools.combinations(range(style_count), 2)
    assert verdicts(command, header(style_count, 24)) == [f"  s{a} and s{b} are identical" for a, b in pairs]
