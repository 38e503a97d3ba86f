#!/usr/bin/env python3
"""Checks that the examples in README.md run as they're shown."""
import re
import textwrap
from pathlib import Path

from harness import check, main, run

TOP = Path(__file__).resolve().parent.parent
README = (TOP / "README.md").read_text(encoding="utf-8")
BLOCKS = [textwrap.dedent(block).strip("\n") + "\n" for block in re.findall(r"\n\n((?:    .*\n+)+)", README)]


def output_of(command):
    """The one pair of sheets that's compared has changes."""
    program, *words = command.split()
    arguments = [str(TOP / word) if word.startswith("examples/") else word for word in words]
    if program == "cat":
        return Path(arguments[0]).read_text()
    return run(arguments, "", exit_code=4 if arguments[0] == "compare" else 0)


@check
def transcripts():
    shown = [block.split("\n", 1) for block in BLOCKS if block.startswith("$ ")]
    assert shown
    for command, expected in shown:
        assert output_of(command.removeprefix("$ ")) == expected, command


@check
def table_of_commands():
    commands = re.findall(r"^\| `(\./untangle .*?)`", README, re.M)
    assert commands
    for command in commands:
        assert output_of(command), command


@check
def sheets():
    shown = [block for block in BLOCKS if block.startswith(("styles ", "// "))]
    assert shown
    for sheet in shown:
        run(["report", "-"], sheet)


if __name__ == "__main__":
    main()
