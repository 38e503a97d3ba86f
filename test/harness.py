"""What the scripts here share: running the built program, and choosing which checks to run.

    PROGRAM=./untangle test/SCRIPT.py [SEED] [CHECK...]

A script runs all of its checks, or just those that are named. Each draws from `rng`, which starts
again from the seed, so a check gets the same sheets alone as with the others.
"""
import math
import os
import random
import subprocess
import sys
import tempfile
import time

rng = random.Random()
checks = {}


def check(function):
    """Marks a function as one of the script's checks."""
    checks[function.__name__] = function
    return function


def main():
    seed = next((int(word) for word in sys.argv[1:] if word.isdigit()), 1)
    chosen = [word for word in sys.argv[1:] if not word.isdigit()]
    if not set(chosen) <= set(checks):
        sys.exit(f"The checks are {', '.join(checks)}.")
    for name in chosen or checks:
        rng.seed(seed)
        checks[name]()


def names(style_count, condition_count):
    """Declares the styles s0, s1... and the conditions c0, c1..., if there are any."""
    styles = ", ".join(f"s{i}" for i in range(style_count))
    conditions = ", ".join(f"c{i}" for i in range(condition_count))
    return f"styles {styles}\n" + (f"conditions {conditions}\n" if conditions else "")


def run(arguments, sheet, exit_code=0, seconds=math.inf, megabytes=math.inf):
    """Returns what the program prints for this standard input. It has to stay within the limits."""
    start = time.monotonic()
    command = [os.environ["PROGRAM"], *arguments]
    with subprocess.Popen(command, stdin=subprocess.PIPE, stdout=subprocess.PIPE, text=True) as child:
        # The program reads all of its input before it prints, so neither pipe can block the other.
        child.stdin.write(sheet)
        child.stdin.close()
        output = child.stdout.read()
        _, status, usage = os.wait4(child.pid, 0)
        child.returncode = os.waitstatus_to_exitcode(status)

    took, peak = time.monotonic() - start, usage.ru_maxrss * 1024 / 1e6
    assert child.returncode == exit_code, f"{arguments[0]} exited with {child.returncode}"
    assert took < seconds, f"{arguments[0]} took {took:.1f} s"
    assert peak < megabytes, f"{arguments[0]} took {peak:,.0f} MB"
    return output


def compare(before, after, *renames, **expected):
    """Runs `compare` on two sheets, and takes the same exit code and limits as `run`."""
    with tempfile.NamedTemporaryFile("w", dir=".") as file:
        print(before, file=file, flush=True)
        return run(["compare", file.name, "-", *renames], after, **expected)
