#!/usr/bin/env python3
"""Runs the examples in README.md, in order, and checks that each prints what's shown."""
import os
import pathlib
import re
import subprocess

PROJECT = pathlib.Path(__file__).resolve().parent.parent

# A command may go on in lines that are indented further. Its output lasts until the next command or paragraph.
EXAMPLE = re.compile(r"^    \$ (.*\n(?: {8}.*\n)*)((?:\n*    (?!\$ ).*\n)*)", re.M)

os.mkdir("tmp")
os.symlink(os.environ["PROGRAM"], "tmp/main")
os.symlink(PROJECT / "examples", "examples")

readme = (PROJECT / "README.md").read_text()
examples = EXAMPLE.findall(readme)
assert len(examples) == readme.count("    $ ") > 0, "an example wasn't found"

for command, indented in examples:
    shown = re.sub(r"^    ", "", indented, flags=re.M)
    ran = subprocess.run(command, shell=True, stdout=subprocess.PIPE, stderr=subprocess.STDOUT, text=True)
    assert ran.returncode == (4 if "/dev/full" in command else 0), f"{command}{ran.stdout}"

    # Output that ends in dots varies from run to run.
    assert shown.endswith("...\n") or ran.stdout == shown, f"{command}printed:\n{ran.stdout}"
