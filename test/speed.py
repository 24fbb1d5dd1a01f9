#!/usr/bin/env python3
"""Checks that work that's over doesn't slow down the phases that follow it."""
import os
import pathlib
import resource
import subprocess

PROGRAM = os.environ["PROGRAM"]


def seconds_for(store, job, lines, *options):
    """Returns the time that a run spends in its own code, which a slow disk doesn't change."""
    pathlib.Path("script").write_text(f"job {job}\n{lines}")
    before = resource.getrusage(resource.RUSAGE_CHILDREN).ru_utime
    subprocess.run([PROGRAM, "run", store, "script", "--phase", "25", *options], check=True, capture_output=True)
    return resource.getrusage(resource.RUSAGE_CHILDREN).ru_utime - before


def lines_of(pattern, count):
    return "".join(pattern.format(n) + "\n" for n in range(count))


# Each of these is over in one phase, and leaves many workers, records or steps behind.
CROWDS = {
    "workers on one record": lines_of("w{0}: add hot 1", 400_000),
    "workers with their own records": lines_of("w{0}: add k{0} 1; get k{0}", 200_000),
    "one wide transaction": "w: " + "; ".join(f"add k{n} 1" for n in range(200_000)) + "\n",
}

LONG = "long: add hot 1\n" * 200_000

slow = []
for number, options in enumerate([[], ["--split", "add:hot", "--checkpoint", "0"]]):
    alone = seconds_for(f"long{number}", "long", LONG, *options)
    for name, crowd in CROWDS.items():
        store = f"{name} {number}"
        apart = alone + seconds_for(store, "crowd", crowd + "w: add hot 1\n", *options)
        for where, seconds in [
            ("in the same job", seconds_for(f"{store} together", "both", crowd + LONG, *options)),
            ("in an earlier job", seconds_for(store, "long", LONG, *options)),
        ]:
            if seconds > 3 * apart:
                slow.append(f"{name} {where}, with {options}: {seconds:.1f} s, and {apart:.1f} s apart")

assert not slow, "\n".join(slow)
