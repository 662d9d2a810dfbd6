#!/usr/bin/env python3
"""Runs the example in README.md, and checks that each command prints what's shown after it."""
import os
import re
import subprocess
import sys
from pathlib import Path

sys.dont_write_bytecode = True
from helpers import tool

project = Path(__file__).resolve().parent.parent
readme = (project / "README.md").read_text(encoding="utf-8")
steps = re.findall(r"```sh\n(.*?)```\n(?:```text\n(.*?)```)?", readme, re.DOTALL)
assert len(steps) == 3, steps

# The program is already built, so it's linked into place.
os.symlink(project / "example", "example")
os.mkdir("tmp")
os.symlink(tool.PROGRAM, "tmp/setlight")
for commands, shown in steps:
    script = commands.replace("stet build -o tmp/setlight\n", "")
    ran = subprocess.run(["sh", "-ec", script], capture_output=True, text=True)
    assert (ran.returncode, ran.stdout, ran.stderr) == (0, shown, ""), ran
