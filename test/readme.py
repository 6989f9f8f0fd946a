#!/usr/bin/env python3
"""Sees that README.md shows the example files as they are, and the plans that they give."""
import os
import re
import subprocess
import textwrap
from pathlib import Path

PROJECT = Path(__file__).resolve().parent.parent

readme = (PROJECT / "README.md").read_text(encoding="utf-8")
blocks = [textwrap.dedent(block) for block in re.findall(r"(?m)^    .*\n(?:\n?    .*\n)*", readme)]
for path in (PROJECT / "example").iterdir():
    assert path.read_text(encoding="utf-8") in blocks, path.name

# Each command's plan is in the block after it.
examples = [(command[1].split(), plan) for block, plan in zip(blocks, blocks[1:])
            if (command := re.search(r"(?m)^tmp/main (.*)", block))]
assert examples
for arguments, plan in examples:
    printed = subprocess.check_output([os.environ["PROGRAM"], *arguments], cwd=PROJECT,
                                      encoding="utf-8")
    assert printed == plan, arguments
