#!/usr/bin/env python3
"""Checks that sheets with many styles take little memory, for all their conditions and properties."""
import itertools

from harness import check, compare, main, names, rng, run

# These limits are in megabytes, for sheets with many states and for those with many properties.
FOR_STATES = 500
FOR_PROPERTIES = 200


def header(style_count, condition_count):
    return names(style_count, condition_count) + "all { color: red }\n"


def verdicts(command, sheet):
    """Returns the line that sums up each pair."""
    output = run([command, "-"], sheet, megabytes=FOR_STATES)
    return output.split("closest pair first\n")[1].split("\n\n")[0].splitlines()


def dead_and_shortened(sheet):
    """Runs `compare` too. None of these answers is much longer than the sheet."""
    dead, short = (run([command, "-"], sheet, megabytes=FOR_PROPERTIES) for command in ["dead", "shorten"])
    compare(sheet, sheet, megabytes=FOR_PROPERTIES)
    return dead, short


def sparse_sheet(style_count):
    """Each style sets a few of very many properties. Some are shared, overridden or related."""
    lines = []
    for n in range(10_000):
        styles = ", ".join(f"s{style}" for style in rng.sample(range(style_count), rng.randint(1, 3)))
        when = rng.choice(["", f" when c{rng.randrange(16)}"])
        name = rng.choice([f"--t{n}", f"--t{n}", f"--t{rng.randrange(n + 1)}", f"--t{n // 2}-x"])
        lines.append(f"{styles}{when} {{ {name}: {rng.randrange(3)} }}\n")
    return names(style_count, 16) + "".join(lines)


@check
def components():
    """Each of 2,000 styles has five variables of its own."""
    rules = "".join(f"s{n % 2000} {{ --t{n}: 1 }}\n" for n in range(10_000))
    dead, short = dead_and_shortened(names(2000, 16) + rules)
    assert dead == "Dead rules: 0 of 10000\n"
    assert short.rstrip("\n").split("\n\n")[1:] == [
        f"s{style} {{ {'; '.join(f'--t{n}: 1' for n in range(style, 10_000, 2000))} }}" for style in range(2000)
    ]


@check
def sparse_styles():
    """Whatever the command, a list for each style and property would be over the limit by itself."""
    for style_count in [1500, 4000]:
        sheet = sparse_sheet(style_count)
        dead_and_shortened(sheet)
        for arguments in [["show", "-", "c0"], ["diff", "-", "s0", "s1", "s2"]]:
            run(arguments, sheet, megabytes=FOR_PROPERTIES)


@check
def identical_styles():
    for style_count, command in itertools.product([40, 100], ["diff", "report"]):
        pairs = itertools.combinations(range(style_count), 2)
        assert verdicts(command, header(style_count, 24)) == [f"  s{a} and s{b} are identical" for a, b in pairs]


@check
def differing_styles():
    """Each style turns blue with one condition, so most pairs differ, in half of the states.

    A bit for each pair and state would be over the limit by itself.
    """
    for style_count, condition_count in [(23, 24), (46, 22), (91, 20), (182, 18), (363, 16)]:
        command = rng.choice(["diff", "report"])
        own = [rng.randrange(condition_count) for _ in range(style_count)]
        rules = "".join(f"s{style} when c{c} {{ color: blue }}\n" for style, c in enumerate(own))
        pairs = list(itertools.combinations(range(style_count), 2))
        half = 1 << (condition_count - 1)
        expected = [f"  s{a} and s{b} are identical" for a, b in pairs if own[a] == own[b]]
        expected += [f"  s{a} and s{b} differ in {half:,} states: color" for a, b in pairs if own[a] != own[b]]
        assert verdicts(command, header(style_count, condition_count) + rules) == expected


@check
def changed_styles():
    """Each style gains a value with one condition, and with it a part overtakes its shorthand.

    A bit for each style and state would be over the limit by itself.
    """
    style_count, condition_count = 250, 24
    sheet = header(style_count, condition_count) + "all { p-x: 0; p: 0 }\n"
    rules = "".join(f"s{style} when c{style % condition_count} {{ p-x: 1 }}\n" for style in range(style_count))
    summary = compare(sheet, sheet + rules, exit_code=4, megabytes=FOR_STATES).split("\n\n")[0]
    half = 1 << (condition_count - 1)
    assert summary.splitlines()[1:] == [f"  s{style} changed in {half:,} states: p-x, p" for style in range(style_count)]


if __name__ == "__main__":
    main()
