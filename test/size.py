#!/usr/bin/env python3
"""Runs the built program on large sheets, and checks its answers against Python's own cascade.

Each time limit is about ten times what a command takes, to allow for a slow or busy machine.
Without --thorough or --optimized, scripts get a build that uses up much of that margin.
"""
import re
import resource
from collections import defaultdict

from harness import check, compare, main, names, rng, run

STYLES = ["a", "b", "c", "d", "e"]
SIXTEEN = [f"c{i}" for i in range(16)]

# Follows a difference's heading, and captures the conditions that are on in its example.
EXAMPLE = r"\n(?:    .*\n)+?    see it with: (.*) \("


def make_sheet(rule_count, condition_count, term_counts=(0, 4), property_count=15):
    conditions = [f"c{i}" for i in range(condition_count)]
    lines = [f"styles {', '.join(STYLES)}", f"conditions {', '.join(conditions)}", "never c3 and c15"]
    for _ in range(rule_count):
        chosen = rng.sample(conditions, rng.randint(*term_counts))
        terms = [rng.choice(["", "", "not "]) + name for name in chosen]
        when = " when " + " and ".join(terms) if terms else ""
        body = "; ".join(
            f"p{p}: v{rng.randrange(6)}" + (" !important" if rng.random() < 0.02 else "")
            for p in rng.sample(range(property_count), rng.randint(1, min(4, property_count)))
        )
        lines.append(f"{rng.choice(STYLES + ['all', 'a, b'])}{when} {{ {body} }}")
    return "\n".join(lines)


def as_parts(sheet):
    """Renames each property of a drawn sheet, so that it would be a part of `p`."""
    return re.sub(r"\bp(\d+):", r"p-\1:", sheet)


def make_table(conditions, value_in):
    """Has a rule for each style and each combination of these conditions, as an export would."""
    lines = [f"styles {', '.join(STYLES)}", f"conditions {', '.join(SIXTEEN)}"]
    for state in range(1 << len(conditions)):
        when = " and ".join(("" if state >> at & 1 else "not ") + c for at, c in enumerate(conditions))
        for number, style in enumerate(STYLES):
            body = "; ".join(f"p{p}: v{value_in(state, number, p)}" for p in range(4))
            lines.append(f"{style} when {when} {{ {body} }}")
    return "\n".join(lines)


def make_cascade(condition_count):
    """Returns a `value_in` that a few hidden rules decide, so that its table can be shortened."""

    def hidden_rule():
        terms = sum(1 << at for at in rng.sample(range(condition_count), rng.randint(1, 3)))
        return terms, terms & rng.getrandbits(condition_count), rng.randrange(6)

    stacks = [[[hidden_rule() for _ in range(rng.randint(0, 5))] for _ in range(4)] for _ in STYLES]
    return lambda state, style, p: next((v for terms, on, v in stacks[style][p] if state & terms == on), 0)


def make_lookup(condition_count):
    """Returns a `value_in` in which each style's values depend on just two conditions."""
    deciding = [sum(1 << at for at in rng.sample(range(condition_count), 2)) for _ in STYLES]
    drawn = defaultdict(lambda: rng.randrange(100))
    return lambda state, style, p: drawn[state & deciding[style], style, p]


def read_rules(sheet):
    found = re.findall(r"^(.*?)(?: when (.*))? \{ (.*) \}$", sheet, re.M)
    return [
        (STYLES if styles == "all" else styles.split(", "), when.split(" and ") if when else [], body)
        for styles, when, body in found
    ]


def applying(rules, on):
    """Lists the declarations that apply, weakest first."""
    applied = []
    for styles, terms, body in rules:
        if all(term[4:] not in on if term.startswith("not ") else term in on for term in terms):
            for name, value, important in re.findall(r"([\w-]+): (\w+)( !important)?", body):
                applied += [((important, len(terms)), (style, name), value) for style in styles]
    return [(key, value) for _, key, value in sorted(applied, key=lambda item: item[0])]


def values(rules, on):
    return dict(applying(rules, on))


def ranked_winners(rules, on):
    """Lists each style's properties, from the strongest winner to the weakest."""
    keys = dict.fromkeys(key for key, _ in reversed(applying(rules, on)))
    return sorted(keys, key=lambda key: key[0])


def assert_alike(view, sheet, short, tries, condition_count=16):
    """The two lists look the same through `view`, in each of some drawn states that's allowed."""
    rules, short_rules = read_rules(sheet), read_rules(short)
    for _ in range(tries):
        on = {f"c{i}" for i in range(condition_count) if rng.random() < 0.5}
        if not {"c3", "c15"} <= on:
            assert view(short_rules, on) == view(rules, on), on


def check_report(sheet, seconds):
    short = run(["report", "-"], sheet, seconds=seconds).split("\n// Shortened ")[1]
    assert_alike(values, sheet, short, tries=20)


def check_groups(name_of):
    """Nearly every rule names its own set of styles, and ties with many others."""
    lines = []
    for at in range(10_000):
        when = " and ".join(rng.sample(SIXTEEN, 3))
        styles = ", ".join(f"s{style}" for style in rng.sample(range(30), rng.randint(1, 5)))
        lines.append(f"{styles} when {when} {{ {name_of(at)}: v{at} }}")
    sheet = names(30, 16) + "\n".join(lines)
    short = run(["shorten", "-"], sheet, seconds=10)
    compare(sheet, short, seconds=10)
    return [[int(style[1:]) for style in rule[0]] for rule in read_rules(short)]


def check_parts(opening, rules):
    short = run(["shorten", "-"], names(2, 16) + opening + "all { p: 0 }\n" + "".join(rules), seconds=5)
    assert [block.split()[0] for block in short.split("\n\n")[1:]] == ["all", "s0"]


def work(command, sheet):
    """Returns the processor time of the best of three runs, which a busy machine changes little."""
    times = []
    for _ in range(3):
        before = sum(resource.getrusage(resource.RUSAGE_CHILDREN)[:2])
        run([command, "-"], sheet, seconds=120)
        times.append(sum(resource.getrusage(resource.RUSAGE_CHILDREN)[:2]) - before)
    return min(times)


def check_growth(opening, heads, is_shared=False):
    """Each token is set under one of a few heads, or under all, so the rules join into long ones."""

    def sheet(count):
        rules = [
            f"{head} {{ --token-{n}: {rng.randrange(2)} }}\n"
            for n in range(count // len(heads) if is_shared else count)
            for head in (heads if is_shared else [rng.choice(heads)])
        ]
        return names(3, 16) + opening + "".join(rules)

    # Sixteen times the rules would take 256 times as long, if the time grew with their square.
    growth = work("shorten", sheet(40_000)) / work("shorten", sheet(2500))
    assert growth < 64, f"16 times the rules took {growth:.0f} times as long under {heads}"


def without_counts(output):
    return re.sub(r"in [\d,]+ (allowed )?states?", "", output)


@check
def drawn_sheets():
    """Runs `dead`, `shorten` and `diff` on rules with up to four conditions each."""
    for rule_count, condition_count, seconds in [(300, 16, 2), (10_000, 16, 10), (30, 24, 40)]:
        sheet = make_sheet(rule_count, condition_count)
        rules = read_rules(sheet)
        assert len(rules) == rule_count
        assert run(["dead", "-"], sheet, seconds=seconds).startswith("Dead rules: ")

        short = run(["shorten", "-"], sheet, seconds=seconds)
        assert len(read_rules(short)) <= rule_count
        assert_alike(values, sheet, short, tries=100, condition_count=condition_count)

        pattern = r"^  (\w+): (\S+) in (\w), (\S+) in (\w)" + EXAMPLE
        differences = re.findall(pattern, run(["diff", "-"], sheet, seconds=seconds), re.M)
        for name, left_value, left, right_value, right, state in rng.sample(differences, 100):
            on = set(state.split())
            seen = values(rules, on)
            assert not {"c3", "c15"} <= on and left_value != right_value
            assert seen.get((left, name), "(unset)") == left_value, state
            assert seen.get((right, name), "(unset)") == right_value, state


@check
def tables():
    # Each style needs just two of its 1,024 rules.
    table = make_table(SIXTEEN[:10], lambda state, style, _: 2 * style + state % 2)
    assert len(read_rules(run(["shorten", "-"], table, seconds=10))) == 10

    for _ in range(3):
        check_report(make_table(SIXTEEN[:10], make_lookup(10)), seconds=10)
        check_report(make_table(rng.sample(SIXTEEN, 9), make_cascade(9)), seconds=20)


@check
def narrow_rules():
    """Rules with many conditions seldom beat each other, so nearly all of them have to be edited."""
    for term_counts in [(6, 9), (10, 13), (14, 16)]:
        check_report(make_sheet(5000, 16, term_counts, property_count=1), seconds=10)


@check
def one_family():
    """Every property is `p` or a part of it, and whether a rule may be joined depends on all that it passes."""
    for term_counts in [(1, 4), (6, 9)]:
        sheet = as_parts(make_sheet(10_000, 16, term_counts)).replace("p-0:", "p:")
        short = run(["shorten", "-"], sheet, seconds=10)
        assert_alike(lambda rules, on: (values(rules, on), ranked_winners(rules, on)), sheet, short, tries=20)


@check
def comparisons():
    """Compares a sheet with its shortened list, and with its rules in another order.

    The second sheet has one shorthand and 900 parts.
    """
    for property_count, seconds in [(15, 5), (1000, 10)]:
        sheet = re.sub(r"\bp-\d*0:", "p:", as_parts(make_sheet(10_000, 16, (1, 4), property_count)))
        output = compare(sheet, run(["shorten", "-"], sheet, seconds=seconds), seconds=seconds)
        assert output.splitlines()[1:] == [f"  {style} is unchanged" for style in STYLES]

        lines = sheet.splitlines()
        shuffled = "\n".join(lines[:3] + rng.sample(lines[3:], len(lines) - 3))
        output = compare(sheet, shuffled, exit_code=4, seconds=seconds)
        before, after = read_rules(sheet), read_rules(shuffled)
        block = output.split("\n\nc\n")[1].split("\n\n")[0]
        changed = re.findall(r"^  (\S+): (\S+) before, (\S+) now" + EXAMPLE, block, re.M)
        for name, was, now, state in rng.choices(changed, k=10):
            on = set(state.split())
            assert was == values(before, on)["c", name] != values(after, on)["c", name] == now, state

        swapped = re.findall(r"^  (\S+) now outranks (\S+)" + EXAMPLE, block, re.M)
        for higher, lower, state in rng.choices(swapped, k=10):
            was, now = (ranked_winners(rules, set(state.split())) for rules in [before, after])
            assert was.index(("c", lower)) < was.index(("c", higher)), state
            assert now.index(("c", higher)) < now.index(("c", lower)), state


@check
def many_groups():
    check_groups(lambda at: f"p{at % 10}")
    check_groups(lambda at: "p" if at % 10 == 0 else f"p-{at % 300}")

    # No two of these rules compete, so every group is whole.
    named = check_groups(lambda at: f"p{at}")
    assert len(named) > 9000 and named == sorted(named, key=lambda styles: (-len(styles), styles))


@check
def passing_parts():
    """Thousands of parts of one shorthand pass each other, and no state shows it."""
    for own, other in [("c0", "c11"), ("c0 and c11", "c1 and c12")]:
        heads = [f"s0 when {own}", f"all when {other}", f"all when {own} and {other}"]
        hidden = [f"{head} {{ p-{n}: {v} }}\n" for n in range(3333) for v, head in enumerate(heads)]
        check_parts("", hidden)
        apart = [f"{head} {{ p-{n}: 1 }}\n" for head in heads[:2] for n in range(5000)]
        check_parts(f"never {own} and {other}\n", apart)


@check
def token_lists():
    """Each rule has tokens of its own, so they all join into one."""
    for style_count, per_rule, seconds in [(5, 1, 2), (20, 1, 5), (20, 4, 20)]:
        tokens = [f"--token-{n}: 1" for n in range(10_000 * per_rule)]
        rules = [f"all {{ {'; '.join(tokens[at : at + per_rule])} }}\n" for at in range(0, len(tokens), per_rule)]
        for command in ["shorten", "report"]:
            output = run([command, "-"], names(style_count, 16) + "".join(rules), seconds=seconds)
            assert output.endswith(f"\n\nall {{ {'; '.join(tokens)} }}\n")


@check
def token_growth():
    for styles in [["all"], ["s0", "s1, s2"], ["s0", "s1", "s2"]]:
        heads = [own + rng.choice(["", f" when {rng.choice(SIXTEEN)}"]) for own in styles]
        check_growth("", heads)
        check_growth("all { --token: 0 }\n", heads)
    check_growth("", ["s0", "s1", "s2"], is_shared=True)


@check
def unused_conditions():
    """Each of 100 styles has 100 variables of its own, and no rule uses a condition."""
    rules = "".join(f"s{n % 100} {{ --t{n}: 1 }}\n" for n in range(10_000))
    expected = run(["diff", "-"], names(100, 0) + "\n" + rules, seconds=30)
    assert expected.count("\n    in every state\n") == 4950 * 200
    assert without_counts(run(["diff", "-"], names(100, 16) + rules, seconds=30)) == without_counts(expected)


@check
def themes():
    """Few styles set each variable. Conditions that few rules use mustn't cost much."""
    for style_count, rule_count, has_defaults in [(60, 2000, True), (100, 1000, False), (200, 500, False)]:
        rules = [
            (", ".join(f"s{style}" for style in rng.sample(range(style_count), rng.randint(1, 2))), f"--t{n}: v{n}")
            for n in range(rule_count)
        ]
        defaults = "".join(f"all {{ --t{n}: 0 }}\n" for n in range(rule_count) if has_defaults)
        plain = names(style_count, 0) + defaults
        wide = names(style_count, 16) + "never c3 and c15\n" + defaults
        for styles, body in rules:
            when = f" when {' and '.join(rng.sample(SIXTEEN, 2))}" if rng.random() < 0.02 else ""
            plain += f"{styles} {{ {body} }}\n"
            wide += f"{styles}{when} {{ {body} }}\n"

        # A mask is 128 times as large with the conditions.
        growth = work("diff", wide) / work("diff", plain)
        assert growth < 12, f"conditions made diff take {growth:.0f} times as long for {style_count} styles"


if __name__ == "__main__":
    main()
