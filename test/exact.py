#!/usr/bin/env python3
"""Checks every line of `report`, `shorten` and `compare` in every state, on sheets of 9 to 24 conditions.

The answers are worked out from the sheet's text, with a Python integer for each set of states.
"""
import itertools
import re
import sys
from collections import Counter, defaultdict, namedtuple
from contextlib import contextmanager

from harness import check, compare, main, rng, run

STYLES = ["a", "b", "c"]
Declaration = namedtuple("Declaration", "line slot styles terms property value important")

# How many times each kind of answer has been checked.
seen = Counter()


@contextmanager
def seeing(*kinds):
    """The drawn sheets have to give each of these kinds of answer, or a wrong one could go unnoticed."""
    seen.clear()
    yield
    assert set(+seen) == set(kinds), seen


def make_sheet(condition_count, rule_count, value_count):
    names = [f"c{i}" for i in range(condition_count)]
    one, two, three, four, five, six, seven = rng.sample(names, 7)
    constraints = [f"one of {one}, {two}, {three}", f"at most one of {four}, {five}"]
    constraints += [f"never {six} and not {seven}", f"never {names[-1]} and {rng.choice(names[:-1])}"]
    lines = [f"styles {', '.join(STYLES)}", f"conditions {', '.join(names)}"]
    lines += rng.sample(constraints, rng.randint(1, 4))

    # Rules come back for other styles, which makes accidents, and for their own, which kills them.
    patches = []
    for _ in range(rule_count):
        chosen = dict.fromkeys(rng.choices(names + names[-2:] * 2, k=rng.randint(0, 4)))
        when = " when " * bool(chosen) + " and ".join(rng.choice(["", "not "]) + c for c in chosen)
        body = "; ".join(
            f"p{rng.randrange(2)}: v{rng.randrange(value_count)}"
            + " !important" * (len(chosen) > 2 and rng.random() < 0.1)
            for _ in range(rng.randint(1, 2))
        )
        patches.append(rng.choice(patches) if patches and rng.random() < 0.4 else f"{when} {{ {body} }}")
        lines.append(rng.choice(STYLES + ["all", "a, b"]) + patches[-1])

    # Few rules seldom make an accident by themselves.
    tied = [f" when {names[-k]} and not {names[k]} {{ p1: v{k} !important }}" for k in [1, 2]]
    lines += ["a" + tied[0], "all" + tied[1], "c" + tied[0]]
    return "\n".join(lines)


class Sheet:
    def __init__(self, text, conditions=None, properties=("p0", "p1")):
        self.lines = text.splitlines()
        self.conditions = conditions or re.search(r"^conditions (.*)", text, re.M)[1].split(", ")
        constraints = re.findall(r"^(never|one of|at most one of) (.*)", text, re.M)
        self.allowed = self.matching([])
        for kind, rest in constraints:
            if kind == "never":
                self.allowed &= ~self.matching(rest.split(" and "))
                continue
            group = rest.split(", ")
            choices = group if kind == "one of" else group + [None]
            self.allowed &= union(self.matching(only(on, group)) for on in choices)

        self.rules = {}
        for line, rule in enumerate(self.lines, 1):
            if found := re.fullmatch(r"(.*?)(?: when (.*))? \{ (.*) \}", rule):
                styles = tuple(STYLES if found[1] == "all" else found[1].split(", "))
                terms = frozenset(found[2].split(" and ") if found[2] else [])
                body = re.findall(r"([\w-]+): (\w+)( !important)?", found[3])
                self.rules[line] = [Declaration(line, slot, styles, terms, *d) for slot, d in enumerate(body)]
        self.declarations = [one for rule in self.rules.values() for one in rule]
        self.properties = list(dict.fromkeys(one.property for one in self.declarations))
        self.wins = {key: self.cascade(*key) for key in itertools.product(STYLES, properties)}

    def matching(self, terms):
        states = 1
        for at, name in enumerate(self.conditions):
            off = 0 if name in terms else states
            states = off if f"not {name}" in terms else off | states << (1 << at)
        return states

    def stack(self, style, property):
        own = [one for one in self.declarations if style in one.styles and one.property == property]
        return sorted(own, key=rank, reverse=True)

    def cascade(self, style, property):
        """Returns the states that each winner has. None has those in which the property is unset."""
        left, wins = self.allowed, {}
        for one in self.stack(style, property):
            if won := left & self.matching(one.terms):
                wins[one] = won
                left ^= won
        return {**wins, None: left} if left else wins

    def values(self, style, property, is_flagged=lambda _: False):
        states = defaultdict(int)
        for one, won in self.wins[style, property].items():
            states[(one.value, is_flagged(one)) if one else ("(unset)", False)] |= won
        return states


def rank(one):
    return (bool(one.important), len(one.terms), one.line, one.slot)


def only(on, group):
    return [name if name == on else f"not {name}" for name in group]


def union(sets):
    total = 0
    for states in sets:
        total |= states
    return total


def lowest(states):
    return (states & -states).bit_length() - 1


def check_dead(sheet, text):
    live = {one for wins in sheet.wins.values() for one in wins}
    whole = [rule for rule in sheet.rules.values() if live.isdisjoint(rule)]
    parts = [[one] for one in sheet.declarations if one not in live and sheet.rules[one.line] not in whole]
    assert text.startswith(f"Dead rules: {len(whole)} of {len(sheet.rules)}\n")
    listed = re.findall(r"^  line (\d+): (.*)\n    (.*)", text, re.M)
    assert len(listed) == len(whole + parts)
    for losers, (line, shown, cause) in zip(whole + parts, listed):
        assert int(line) == losers[0].line
        assert "; ".join(f"{one.property}: {one.value}{one.important}" for one in losers) in shown
        assert ("{" in shown) == (losers in whole)
        blamed = [int(number) for number in re.findall(r"\d+", cause)]
        states = sheet.allowed & sheet.matching(losers[0].terms)
        assert (cause == "matches no allowed state") == (states == 0)
        for loser in losers:
            for style in loser.styles:
                stack = sheet.stack(style, loser.property)
                above = [one for one in stack[: stack.index(loser)] if one.line in blamed]
                assert states & ~union(sheet.matching(one.terms) for one in above) == 0, line
        seen["dead"] += 1


def differences(sheet, left, right):
    """Returns the states of each property, pair of values and verdict, in the order of printing."""
    found = []
    for property in sheet.properties:
        sides = []
        for own, other in [(left, right), (right, left)]:
            twins = {(one.terms, one.value) for one in sheet.stack(other, property)}
            sides.append(sheet.values(own, property, lambda one: (one.terms, one.value) in twins))
        regions = defaultdict(int)
        for (a, a_is_twin), (b, b_is_twin) in itertools.product(*sides):
            if a != b and (states := sides[0][a, a_is_twin] & sides[1][b, b_is_twin]):
                regions[property, a, b, a_is_twin and b_is_twin] |= states
        found += sorted(regions.items(), key=lambda item: lowest(item[1]))
    return found


def check_differences(sheet, text):
    summary, *sections = text.strip("\n").split("\n\n")
    sections = {section.split("\n")[0]: section for section in sections}
    verdicts = []
    for left, right in itertools.combinations(STYLES, 2):
        expected = differences(sheet, left, right)
        count = bin(union(states for _, states in expected)).count("1")
        names = ", ".join(dict.fromkeys(key[0] for key, _ in expected))
        accidents = [key[3] for key, _ in expected]
        how = " ONLY BY ACCIDENT," if all(accidents) else ", partly by accident," if any(accidents) else ""
        verdict = f"differ{how} in {count:,} state{'s' * (count != 1)}: {names}" if count else "are identical"
        verdicts.append(((count, len(expected)), f"  {left} and {right} {verdict}"))

        listed = re.split(r"\n(?=  \S)", sections.pop(f"{left} and {right}", ""))[1:]
        assert len(listed) == len(expected), (left, right)
        for (key, states), shown in zip(expected, listed):
            check_difference(sheet, left, right, key, states, shown.split("\n"))

    heading = f"Differences in {bin(sheet.allowed).count('1'):,} allowed states, closest pair first"
    assert summary.split("\n") == [heading] + [line for _, line in sorted(verdicts)]
    assert not sections


def check_difference(sheet, left, right, key, states, lines):
    property, a, b, is_accident = key
    if is_accident:
        assert lines.pop().startswith("    accident: "), lines
    heading, *whens, example = lines
    assert heading == f"  {property}: {a} in {left}, {b} in {right}"
    selectors = read_selectors(whens)
    assert union(map(sheet.matching, selectors)) & sheet.allowed == states, lines

    sources = " against ".join(source(sheet, style, property, states) for style in [left, right])
    assert example == f"{example_text(sheet, states)} ({sources})", example
    seen["accident" if is_accident else "difference"] += 1
    seen["last condition"] += any(sheet.conditions[-1] in terms for terms in selectors)


def read_selectors(whens):
    return [[] if when == "    in every state" else when[len("    when ") :].split(" and ") for when in whens]


def example_text(sheet, states):
    on = " ".join(name for at, name in enumerate(sheet.conditions) if lowest(states) >> at & 1)
    return f"    see it with: {on or 'all conditions off'}"


def source(sheet, style, property, states):
    """Names the winner in the lowest of these states."""
    one = next(one for one, won in sheet.wins[style, property].items() if won >> lowest(states) & 1)
    return f"line {one.line}" if one else "no rule"


def check_shortened(sheet, text):
    short = Sheet(text)
    assert short.conditions == sheet.conditions and short.allowed == sheet.allowed
    assert len(short.rules) <= len(sheet.rules) and len(short.declarations) <= len(sheet.declarations)
    for key in sheet.wins:
        assert short.values(*key) == sheet.values(*key), key
    seen["shortened"] += len(short.rules) < len(sheet.rules)


def check_report(condition_count, rule_count, value_count):
    text = make_sheet(condition_count, rule_count, value_count)
    report = run(["report", "-"], text)
    dead, diff, short = re.split(r"^(?=Differences in |// Shortened )", report, flags=re.M)
    sheet = Sheet(text)
    try:
        check_dead(sheet, dead)
        check_differences(sheet, diff)
        check_shortened(sheet, short)
    except AssertionError:
        print(text, file=sys.stderr)
        raise


def edited(text):
    """Moves and changes some rules, adds a constraint, and lists the conditions in another order."""
    styles, conditions, *lines = text.splitlines()
    names = conditions.removeprefix("conditions ").split(", ")
    rng.shuffle(names)
    for _ in range(4):
        lines.insert(rng.randrange(len(lines)), lines.pop(rng.randrange(len(lines))))
        at = rng.randrange(len(lines))
        lines[at] = lines[at].replace(": v", ": w", 1).replace(" !important", "")
    extra = [f"never {names[0]} and {names[1]} and {names[2]}", f"c when {names[3]} and extra {{ p0: v0 }}"]
    return "\n".join([styles, f"conditions extra, {', '.join(names)}"] + lines + extra)


def outranking(sheet, style, higher, lower):
    """Returns the states in which both properties are set, and the first ranks higher."""
    return union(
        won & union(states for other, states in sheet.wins[style, lower].items() if other and rank(one) > rank(other))
        for one, won in sheet.wins[style, higher].items()
        if one
    )


def style_changes(before, after, style, partner, properties):
    """Returns the heading, properties, states and sources of each entry, in the order of printing."""
    found = []
    for property in properties:
        sides = before.values(style, property).items(), after.values(partner, property).items()
        regions = [(a, b, own & other) for ((a, _), own), ((b, _), other) in itertools.product(*sides) if a != b]
        for a, b, states in sorted((one for one in regions if one[2]), key=lambda one: lowest(one[2])):
            sources = f"{source(before, style, property, states)} against {source(after, partner, property, states)}"
            found.append((f"{property}: {a} before, {b} now", [property], states, f" ({sources})"))
            seen["value"] += 1
    for higher, lower in [properties, properties[::-1]]:
        if states := outranking(before, style, lower, higher) & outranking(after, partner, higher, lower):
            sources = " over ".join(source(after, partner, property, states) for property in [higher, lower])
            found.append((f"{higher} now outranks {lower}", properties, states, f" ({sources})"))
            seen["rank"] += 1
    return found


def counted(states):
    count = bin(states).count("1")
    return f"{count:,} state{'s' * (count != 1)}"


def check_changes(before, after, text):
    shared = before.allowed & after.allowed
    summary = [f"Compared in {counted(shared)} that both files allow"]
    only = [("old", before.allowed & ~shared), ("new", after.allowed & ~shared)]
    entries = [(f"{counted(states)} only in the {file} file", [], states, "") for file, states in only if states]
    blocks = [("Allowed states", entries, before.allowed | after.allowed)]
    seen["allowed"] += len(entries)
    for style, partner in [("a", "a"), ("b", "a"), ("c", "c")]:
        title = style if style == partner else f"{style} as {partner}"
        entries = style_changes(before, after, style, partner, before.properties)
        names = ", ".join(name for name in before.properties if any(name in entry[1] for entry in entries))
        states = union(entry[2] for entry in entries)
        summary.append(f"  {title} changed in {counted(states)}: {names}" if entries else f"  {title} is unchanged")
        blocks.append((title, entries, shared))

    shown_summary, *sections = text.strip("\n").split("\n\n")
    assert shown_summary.split("\n") == summary + ["  b was added"]
    for (title, entries, possible), section in zip([one for one in blocks if one[1]], sections, strict=True):
        shown_title, *listed = re.split(r"\n  (?=\S)", section)
        assert shown_title == title
        for (heading, _, states, sources), shown in zip(entries, listed, strict=True):
            shown_heading, *whens, example = shown.split("\n")
            assert shown_heading == heading and example == example_text(before, states) + sources, shown
            assert union(map(before.matching, read_selectors(whens))) & possible == states, shown


def check_compare(condition_count, rule_count, value_count):
    """The two properties are related here, and one of the files has a condition of its own."""
    original = make_sheet(condition_count - 1, rule_count, value_count).replace("p1:", "p0-x:")
    texts = rng.sample([original, edited(original)], 2)
    declared = [name for text in texts for name in re.search(r"^conditions (.*)", text, re.M)[1].split(", ")]
    try:
        output = compare(*texts, "b=a", exit_code=4)
        check_changes(*[Sheet(text, list(dict.fromkeys(declared)), ["p0", "p0-x"]) for text in texts], output)
    except AssertionError:
        print(*texts, sep="\n\n", file=sys.stderr)
        raise


def meaning(text, properties):
    """Each of these properties keeps its rank against the others."""
    sheet = Sheet(text, properties=properties)
    ranks = [outranking(sheet, style, *two) for style in STYLES for two in itertools.combinations(properties, 2)]
    return [sheet.values(*key) for key in sheet.wins], ranks


def group(rule):
    head = re.split(r" when | \{", rule)[0]
    styles = STYLES if head == "all" else head.split(", ")
    return -len(styles), styles


def check_grouped(condition_count, rule_count, properties):
    """A rule is above one that belongs higher only if it would change something to swap the two."""
    text = make_sheet(condition_count, rule_count, value_count=3)
    text = re.sub(r"p1:", lambda _: f"{rng.choice(properties[1:] or properties)}:", text)
    text = "\n".join(text.splitlines()[: rng.choice([-3, None])] + ["a { p0: v0 }"])
    short = run(["shorten", "-"], text)
    header, *blocks = short.rstrip("\n").split("\n\n")
    rules = [rule for block in blocks for rule in block.split("\n")]
    assert blocks == ["\n".join(same) for _, same in itertools.groupby(rules, group)], text
    expected = meaning(text, properties)
    assert meaning(short, properties) == expected, text

    wanted = sorted(rules, key=group)
    assert (rules == wanted) == (meaning("\n".join([header] + wanted), properties) == expected), text
    seen["whole" if rules == wanted else "in pieces"] += 1
    for at, (upper, lower) in enumerate(zip(rules, rules[1:])):
        if group(upper) > group(lower):
            swapped = "\n".join([header] + rules[:at] + [lower, upper] + rules[at + 2 :])
            assert meaning(swapped, properties) != expected, text


# "last condition" is a `when` line that names the sheet's highest condition.
IN_REPORTS = ["dead", "difference", "accident", "last condition", "shortened"]
IN_COMPARISONS = ["value", "rank", "allowed"]


@check
def reports():
    """Forty values take more than one palette."""
    with seeing(*IN_REPORTS):
        for conditions in range(9, 21):
            check_report(conditions, rule_count=40, value_count=3)
            check_report(conditions, rule_count=80 if conditions < 19 else 40, value_count=40)
        check_report(16, rule_count=400, value_count=6)
        check_report(16, rule_count=400, value_count=40)


@check
def widest_reports():
    with seeing(*IN_REPORTS):
        for conditions in range(21, 25):
            check_report(conditions, rule_count=30, value_count=3)


@check
def comparisons():
    with seeing(*IN_COMPARISONS):
        for conditions in range(9, 21):
            check_compare(conditions, rule_count=40, value_count=3)
            check_compare(conditions, rule_count=80 if conditions < 19 else 40, value_count=40)


@check
def widest_comparisons():
    with seeing(*IN_COMPARISONS):
        for conditions in [22, 24]:
            check_compare(conditions, rule_count=20, value_count=3)


@check
def grouping():
    """Some lists have to come out wholly grouped, and in some grouping has to give way."""
    family = ["p0", "p0-x", "p0-y", "p0-y-z"]
    with seeing("whole", "in pieces"):
        for conditions, size in itertools.product(range(9, 21), [1, 2, 4]):
            check_grouped(conditions, rule_count=10, properties=family[:size])
            check_grouped(conditions, rule_count=40, properties=family[:size])
        for size in [2, 4]:
            check_grouped(24, rule_count=10, properties=family[:size])


if __name__ == "__main__":
    main()
