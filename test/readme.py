#!/usr/bin/env python3
"""Runs the commands in README.md in order, and then again, and checks that they print what it shows."""

import re
import shutil
import subprocess
from pathlib import Path

PROJECT = Path(__file__).resolve().parent.parent

shutil.copytree(PROJECT / "testdata", "testdata")
Path("tmp").mkdir()
Path("tmp/main").write_text('#!/bin/sh\nexec "$PROGRAM" "$@"\n')
Path("tmp/main").chmod(0o755)

examples = re.findall(r"^    \$ (.*)\n((?:    [^$].*\n)*)", (PROJECT / "README.md").read_text(), re.MULTILINE)
assert any(command.startswith("tmp/main ") for command, _ in examples)

for command, shown in examples * 2:
    run = subprocess.run(command, shell=True, stdout=subprocess.PIPE, stderr=subprocess.STDOUT, text=True, timeout=60)
    assert run.stdout.splitlines() == [line[4:] for line in shown.splitlines()], f"{command} printed:\n{run.stdout}"
