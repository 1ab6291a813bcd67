#!/usr/bin/env python3
"""Runs README.md's examples of the command, in order, and checks that they print what's shown."""
import os
import re
import shlex
import subprocess
from pathlib import Path

readme = (Path(__file__).resolve().parent.parent / "README.md").read_text(encoding="utf-8")
examples = re.findall(r"^    \$ revisit (.*)\n((?:    [^$].*\n)*)", readme, re.MULTILINE)
assert 0 < len(examples) == readme.count("$ revisit")

for arguments, shown in examples:
    command = [os.environ["PROGRAM"], *shlex.split(arguments)]
    result = subprocess.run(command, capture_output=True, text=True)
    printed = result.stdout + result.stderr
    assert printed.splitlines() == [line[4:] for line in shown.splitlines()], (arguments, printed)
