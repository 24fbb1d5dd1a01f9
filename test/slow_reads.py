#!/usr/bin/env python3
"""Slows down real reads, with strace, and checks what commands say beside a run."""
import os
import pathlib
import shutil
import subprocess
import sys

PROGRAM = os.environ["PROGRAM"]
SLOW_READS = "preadv2:delay_enter=1ms"


def injecting(fault):
    return ["strace", "-o", os.devnull, "-e", f"inject={fault}", PROGRAM]


def result_of(*command):
    ran = subprocess.run(command, capture_output=True, text=True, timeout=60)
    return ran.returncode, ran.stdout, ran.stderr


def test_slow_reads_beside_a_run(store, *options):
    pathlib.Path("busy").write_text("job busy\n" + "ann: add hot 1; get hot\n" * 500_000)
    command = [PROGRAM, "run", store, "busy", "--phase", "5", *options]

    # `head` stops taking its output before the end, so the run has the store until it's killed.
    with subprocess.Popen(command, stdout=subprocess.PIPE) as run:
        run.stdout.readline()
        with subprocess.Popen(["head", "-n", "500000"], stdin=run.stdout, stdout=subprocess.DEVNULL):
            try:
                total = 0
                for _ in range(5):
                    code, shown, message = result_of(*injecting(SLOW_READS), "show", store)
                    assert (code, message) == (0, ""), message
                    earlier, total = total, int(shown.removeprefix("hot = "))
                    assert total >= max(earlier, 5) and total % 5 == 0
                    for reader in ["jobs", "percentiles"]:
                        code, _, message = result_of(*injecting(SLOW_READS), reader, store)
                        assert (code, message) == (0, ""), message
                    for writer in ["run", "forget"]:
                        refused = result_of(*injecting(SLOW_READS), writer, store, "busy")
                        assert refused == (3, "", "hotsplit: the store is in use by another run\n"), refused
            finally:
                run.kill()


if not shutil.which("strace") or result_of(*injecting(SLOW_READS), "--help")[0] != 0:
    sys.exit(print("skipped, since strace can't run here"))
test_slow_reads_beside_a_run("plain")
test_slow_reads_beside_a_run("compacted", "--checkpoint", "0")
