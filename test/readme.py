#!/usr/bin/env python3
"""Runs each command in README.md, and compares what it prints with the block that comes next.

A line with just "…" stands for lines that README.md leaves out.
"""
import os
import re
import textwrap

import tool

os.chdir(tool.PROJECT)
readme = (tool.PROJECT / "README.md").read_text(encoding="utf-8")
blocks = [textwrap.dedent(block) for block in re.findall(r"(?m)(?<=\n\n)(?:^    .*\n(?:\n(?=    ))?)+", readme)]
examples = [(command, shown) for command, shown in zip(blocks, blocks[1:]) if command.startswith("tmp/triggers")]
assert examples

for command, shown in examples:
    printed = tool.run(*command.split()[1:])
    pattern = r"(?:.*\n)+".join(map(re.escape, shown.split("…\n")))
    assert re.fullmatch(pattern, printed), (command, printed)
