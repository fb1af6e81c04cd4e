#!/usr/bin/env python3
"""Runs README.md's examples in order, from an empty folder, and compares what they print."""
import re
import subprocess
from pathlib import Path

readme = (Path(__file__).resolve().parent.parent / "README.md").read_text()
examples = re.findall(r"^    \$ (.*)\n((?:    (?!\$ ).*\n)*)", readme, re.MULTILINE)
assert examples, "README.md has no examples"

for command, shown in examples:
    script = f'picks() {{ "$PROGRAM" "$@" 2>&1; }}; {command}'
    printed = subprocess.run(script, shell=True, stdout=subprocess.PIPE, text=True).stdout
    assert printed.splitlines() == [line[4:] for line in shown.splitlines()], (command, printed)
