#!/usr/bin/env python3
"""Times `report` on a long-patched design system.

    bench/load.py FOLDER PROGRAM...

Writes the sheets to FOLDER, and runs each program on them. The programs have to print the same.
"""
import hashlib
import os
import random
import subprocess
import sys
import time

CONDITIONS = (
    "hovered focused pressed disabled loading selected small medium large dark contrast touch "
    "rtl icon wide toolbar"
).split()
CONSTRAINTS = [
    "one of small, medium, large",
    "never pressed and disabled",
    "never loading and not disabled",
    "never touch and hovered",
]
PROPERTIES = 40


def make_sheet(seed, style_count, rule_count):
    rng = random.Random(seed)
    styles = [f"style{i}" for i in range(style_count)]

    def body(count):
        # The nth property is set 1/n as often as the first.
        chosen = {}
        while len(chosen) < count:
            [p] = rng.choices(range(PROPERTIES), [1 / (n + 1) for n in range(PROPERTIES)])
            important = " !important" if rng.random() < 0.01 else ""
            chosen[p] = f"prop{p}: v{p}-{rng.randrange(8)}{important}"
        return "{ " + "; ".join(chosen.values()) + " }"

    patches = []
    while len(patches) < rule_count - style_count:
        names = rng.sample(CONDITIONS, rng.randint(1, 4))
        when = " and ".join(("not " if rng.random() < 0.2 else "") + name for name in names)
        patch = f"when {when} {body(rng.randint(1, 4))}"
        owners = ["all"] if rng.random() < 0.2 else rng.sample(styles, rng.randint(1, 3))
        patches += [f"{owner} {patch}" for owner in owners]
    del patches[rule_count - style_count :]
    rng.shuffle(patches)

    names = [f"styles {', '.join(styles)}", f"conditions {', '.join(CONDITIONS)}"]
    return "\n".join(names + CONSTRAINTS + [f"{style} {body(12)}" for style in styles] + patches) + "\n"


def write_sheet(folder, name, text):
    path = os.path.join(folder, f"{name}.rules")
    with open(path, "w") as file:
        file.write(text)
    return path


def seconds(program, paths):
    start = time.monotonic()
    for path in paths:
        subprocess.run([program, "report", path], stdout=subprocess.DEVNULL, check=True)
    return time.monotonic() - start


def digest(program, paths):
    total = hashlib.sha1()
    for path in paths:
        with subprocess.Popen([program, "report", path], stdout=subprocess.PIPE) as child:
            while piece := child.stdout.read(1 << 20):
                total.update(piece)
    return total.hexdigest()


def main(folder, *programs):
    os.makedirs(folder, exist_ok=True)
    loads = {
        "twenty sheets": [write_sheet(folder, f"sheet{i}", make_sheet(i, 5, 2000)) for i in range(20)],
        "large sheet": [write_sheet(folder, "large", make_sheet(20, 20, 8000))],
    }
    for name, paths in loads.items():
        for program in programs:
            times = [seconds(program, paths)]
            while sum(times) < 5:
                times.append(seconds(program, paths))
            print(f"{name}: {sorted(times)[len(times) // 2]:.3f} s for {program}")
        if len(programs) > 1:
            assert len({digest(program, paths) for program in programs}) == 1, "the reports differ"


if __name__ == "__main__":
    main(*sys.argv[1:])
