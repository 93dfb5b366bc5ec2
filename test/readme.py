#!/usr/bin/env python3
"""Runs the example in README.md, and expects just the output that it shows."""
import os, pathlib, re, shutil, subprocess

from helpers import FERRY

project = pathlib.Path(__file__).resolve().parent.parent
shutil.copytree(project / "sample", "march")
os.mkdir("out")
os.symlink(FERRY, "out/ferry")
os.environ["PATH"] = os.path.abspath("out") + os.pathsep + os.environ["PATH"]

# A command follows "$ ", and its output is the rest of that block up to the next one.
steps = re.findall(r"^    \$ (.*)\n((?:    [^$].*\n)*)", (project / "README.md").read_text(), re.M)
assert steps
for command, shown in steps:
    printed = subprocess.run(
        command, shell=True, stdout=subprocess.PIPE, stderr=subprocess.STDOUT, text=True, timeout=60
    ).stdout
    assert printed == re.sub(r"(?m)^    ", "", shown), (command, printed)
