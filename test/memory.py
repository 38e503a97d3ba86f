#!/usr/bin/env python3
"""Checks that sheets with many styles take little memory, for all their conditions and properties."""
import itertools
import os
import random
import subprocess
import tempfile

MAX_MEGABYTES = 500


def names(style_count, condition_count):
    styles = ", ".join(f"s{i}" for i in range(style_count))
    conditions = ", ".join(f"c{i}" for i in range(condition_count))
    return f"styles {styles}\nconditions {conditions}\n"


def header(style_count, condition_count):
    return names(style_count, condition_count) + "all { color: red }\n"


def run(arguments, sheet, exit_code=0, max_megabytes=MAX_MEGABYTES):
    with tempfile.TemporaryFile("w+") as output:
        child = subprocess.Popen(
            [os.environ["PROGRAM"], *arguments], stdin=subprocess.PIPE, stdout=output, text=True
        )
        child.stdin.write(sheet)
        child.stdin.close()
        _, status, usage = os.wait4(child.pid, 0)
        assert os.waitstatus_to_exitcode(status) == exit_code
        megabytes = usage.ru_maxrss * 1024 / 1e6
        assert megabytes < max_megabytes, f"{arguments[0]} took {megabytes:,.0f} MB"
        output.seek(0)
        return output.read()


def verdicts(command, sheet):
    """Returns the line that sums up each pair."""
    return run([command, "-"], sheet).split("closest pair first\n")[1].split("\n\n")[0].splitlines()


def check_components(sheet):
    """Returns what `dead` and `shorten` print. None of these answers is much longer than the sheet."""
    dead, short = (run([command, "-"], sheet, max_megabytes=200) for command in ["dead", "shorten"])
    with tempfile.NamedTemporaryFile("w", dir=".") as file:
        print(sheet, file=file, flush=True)
        run(["compare", file.name, "-"], sheet, max_megabytes=200)
    return dead, short


# Each of 2,000 styles has five variables of its own.
dead, short = check_components(names(2000, 16) + "".join(f"s{n % 2000} {{ --t{n}: 1 }}\n" for n in range(10_000)))
assert dead == "Dead rules: 0 of 10000\n"
assert short.rstrip("\n").split("\n\n")[1:] == [
    f"s{style} {{ {'; '.join(f'--t{n}: 1' for n in range(style, 10_000, 2000))} }}" for style in range(2000)
]

def check_sparse(style_count):
    """Each style sets a few of very many properties. Some are shared, overridden or related."""
    lines = []
    for n in range(10_000):
        styles = ", ".join(f"s{style}" for style in rng.sample(range(style_count), rng.randint(1, 3)))
        when = rng.choice(["", f" when c{rng.randrange(16)}"])
        name = rng.choice([f"--t{n}", f"--t{n}", f"--t{rng.randrange(n + 1)}", f"--t{n // 2}-x"])
        lines.append(f"{styles}{when} {{ {name}: {rng.randrange(3)} }}\n")
    sheet = names(style_count, 16) + "".join(lines)
    check_components(sheet)
    for arguments in [["show", "-", "c0"], ["diff", "-", "s0", "s1", "s2"]]:
        run(arguments, sheet, max_megabytes=200)


# Whatever the command, a list for each style and property would be over the limit by itself.
rng = random.Random(1)
for style_count in [1500, 4000]:
    check_sparse(style_count)

for style_count, command in itertools.product([40, 100], ["diff", "report"]):
    pairs = itertools.combinations(range(style_count), 2)
    assert verdicts(command, header(style_count, 24)) == [f"  s{a} and s{b} are identical" for a, b in pairs]


def check_drawn(command, style_count, condition_count):
    """Each style turns blue with one condition, so most pairs differ, in half of the states."""
    own = [rng.randrange(condition_count) for _ in range(style_count)]
    rules = "".join(f"s{style} when c{c} {{ color: blue }}\n" for style, c in enumerate(own))
    pairs = list(itertools.combinations(range(style_count), 2))
    half = 1 << (condition_count - 1)
    expected = [f"  s{a} and s{b} are identical" for a, b in pairs if own[a] == own[b]]
    expected += [f"  s{a} and s{b} differ in {half:,} states: color" for a, b in pairs if own[a] != own[b]]
    assert verdicts(command, header(style_count, condition_count) + rules) == expected


# In each of these, a bit for each pair and state would be over the limit by itself.
rng = random.Random(1)
for style_count, condition_count in [(23, 24), (46, 22), (91, 20), (182, 18), (363, 16)]:
    check_drawn(rng.choice(["diff", "report"]), style_count, condition_count)


def check_compare(style_count, condition_count):
    """Each style gains a value with one condition, and with it a part overtakes its shorthand."""
    sheet = header(style_count, condition_count) + "all { p-x: 0; p: 0 }\n"
    rules = "".join(f"s{style} when c{style % condition_count} {{ p-x: 1 }}\n" for style in range(style_count))
    with tempfile.NamedTemporaryFile("w", dir=".") as file:
        print(sheet, file=file, flush=True)
        summary = run(["compare", file.name, "-"], sheet + rules, exit_code=4).split("\n\n")[0]
    half = 1 << (condition_count - 1)
    assert summary.splitlines()[1:] == [f"  s{style} changed in {half:,} states: p-x, p" for style in range(style_count)]


# Here too, a bit for each style and state would be over the limit by itself.
check_compare(250, 24)
