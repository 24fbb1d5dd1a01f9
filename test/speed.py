#!/usr/bin/env python3
"""Checks that work that's over doesn't slow down the phases that follow it."""
import os
import pathlib
import resource
import subprocess

PROGRAM = os.environ["PROGRAM"]


def seconds_for(store, job, lines, *options):
    """Returns the time that a run spends in its own code, which a slow disk doesn't change."""
    pathlib.Path("script").write_text(f"job {job}\n{lines}")
    before = resource.getrusage(resource.RUSAGE_CHILDREN).ru_utime
    subprocess.run([PROGRAM, "run", store, "script", "--phase", "25", *options], check=True, capture_output=True)
    return resource.getrusage(resource.RUSAGE_CHILDREN).ru_utime - before


def test_finished_workers():
    crowd = "".join(f"w{n}: add hot 1\n" for n in range(400_000))
    long = "long: add hot 1\n" * 400_000
    apart = seconds_for("crowd", "x", crowd) + seconds_for("long", "x", long)
    together = seconds_for("both", "x", crowd + long)
    assert together < 3 * apart, f"{together:.1f} s together, and {apart:.1f} s apart"


test_finished_workers()
