#!/usr/bin/env python3
# Runs each command that README.md shows, and expects the output that's shown below it.
import os, re, subprocess, textwrap
from pathlib import Path

project = Path(__file__).resolve().parent.parent
readme = (project / "README.md").read_text(encoding="utf-8")
examples = re.findall(r"^    \$ tmp/main (.*)\n((?:    .*\n|\n)*)", readme, re.MULTILINE)
assert examples

for arguments, shown in examples:
    command = [os.environ["PROGRAM"], *arguments.split()]
    printed = subprocess.check_output(command, cwd=project, encoding="utf-8")
    assert printed == textwrap.dedent(shown).rstrip("\n") + "\n", printed
