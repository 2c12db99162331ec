#!/usr/bin/env python3
"""Runs the examples in README.md that begin with $, and compares what they print."""
import pathlib
import re
import shlex
import textwrap

import cards

README = pathlib.Path(__file__).resolve().parent.parent / "README.md"

# A command, with any lines that continue it, and then the rest of its indented block.
EXAMPLE = re.compile(r"^    \$ tmp/main ((?:.*\\\n)*.*)\n((?:\n?    .*\n)*)", re.M)

text = README.read_text(encoding="utf-8")
examples = EXAMPLE.findall(text)
assert examples and len(examples) == text.count("\n    $ "), "an example couldn't be read"
for command, shown in examples:
    printed = cards.run(*shlex.split(command.replace("\\\n", "")))
    assert printed == textwrap.dedent(shown), (command, printed)
