#!/usr/bin/env python3
"""Slows down real reads, with strace, and checks what commands say beside a run."""
import os
import pathlib
import re
import shutil
import subprocess
import sys

PROGRAM = os.environ["PROGRAM"]
IN_USE = (3, "", "hotsplit: the store is in use by another run\n")


def result_of(delay, *arguments):
    slowly = ["strace", "-o", os.devnull, "-e", f"inject=preadv2:delay_enter={delay}"]
    ran = subprocess.run([*slowly, PROGRAM, *arguments], capture_output=True, text=True, timeout=60)
    return ran.returncode, ran.stdout, ran.stderr


def output_of(delay, *arguments):
    code, printed, message = result_of(delay, *arguments)
    assert (code, message) == (0, ""), message
    return printed


def check_commands(store, delay, records):
    *others, hot = output_of(delay, "show", store).splitlines()
    assert len(others) == records, "a checkpoint was read in part"
    listed = re.search(r"job busy: (\d+) of", output_of(delay, "jobs", store))
    pooled = re.search(r"count (\d+),", output_of(delay, "percentiles", store))
    totals = [int(hot.split()[2]), int(listed[1]), int(pooled[1])]
    assert totals == sorted(totals) and all(total > 0 and total % 5 == 0 for total in totals), totals
    for writer in ["run", "forget"]:
        refused = result_of(delay, writer, store, "busy")
        assert refused == IN_USE, refused


def test_slow_reads_beside_a_run(store, records, options):
    pathlib.Path("cold").write_text("job cold\n" + "".join(f"ann: add cold{n} 1\n" for n in range(records)))
    subprocess.run([PROGRAM, "run", store, "cold"], check=True, capture_output=True)

    # `head` stops taking the run's output before the end, so the run has the store until it's killed.
    with subprocess.Popen([PROGRAM, "run", store, "busy", "--phase", "5", *options], stdout=subprocess.PIPE) as run:
        run.stdout.readline()
        with subprocess.Popen(["head", "-n", "500000"], stdin=run.stdout, stdout=subprocess.DEVNULL):
            try:
                for delay in ["200us", "1ms", "1ms", "10ms"]:
                    check_commands(store, delay, records)
            finally:
                run.kill()


if not shutil.which("strace") or result_of("1ms", "--help")[0] != 0:
    print("skipped, since strace can't run here")
    sys.exit()

pathlib.Path("busy").write_text("job busy\n" + "ann: add hot 1; tally hot 1; get none\n" * 500_000)
for records in [0, 10_000]:
    test_slow_reads_beside_a_run(f"plain{records}", records, [])
    test_slow_reads_beside_a_run(f"compacted{records}", records, ["--checkpoint", "0"])
