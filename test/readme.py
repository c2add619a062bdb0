#!/usr/bin/env python3
"""Runs the example in README.md, and checks that each command prints what's shown under it."""
import os
import pathlib
import re
import subprocess

from running import PROGRAM

readme = (pathlib.Path(__file__).parent.parent / "README.md").read_text()
examples = re.findall(r"^    \$ (.*)\n((?:    [^$].*\n)*)", readme, re.MULTILINE)
assert len(examples) == readme.count("    $ ") > 0

os.symlink(PROGRAM, "keyq")
os.environ["PATH"] = os.getcwd() + os.pathsep + os.environ["PATH"]
for command, shown in examples:
    printed = subprocess.getoutput(command)
    assert printed.splitlines() == [line.strip() for line in shown.splitlines()], (command, printed)
