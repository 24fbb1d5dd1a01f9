#!/usr/bin/env python3
"""Runs a large, contested job on real threads, kills it again and again, and checks every record."""
import os
import pathlib
import random
import re
import subprocess
import time

PROGRAM = os.environ["PROGRAM"]
WRITERS = ["w0", "w1", "w2", "w3"]
MATCHES_PER_WRITER = 50_000
READS = 2_000
KEEP = 10

rng = random.Random(1)
matches = {
    writer: [
        (rng.choice(["eu", "eu", "us"]), rng.randrange(5000), f"{writer}-{n}")
        for n in range(MATCHES_PER_WRITER)
    ]
    for writer in WRITERS
}


def write_script():
    with open("script", "w") as script:
        script.write("job load\n")
        for writer in WRITERS:
            for region, delay, match in matches[writer]:
                script.write(
                    f"{writer}: add {match} {delay}; add all 1; add {region}.matches 1; "
                    f"max {region}.peak {delay}; worst {region}.slow {delay} {match}; "
                    f"tally {region}.lag {delay}\n"
                )
        script.write("reader: get all; get eu.matches; get us.matches\n" * READS)


def tally_text(delays):
    """Returns what a tally of these delays prints."""
    delays = sorted(delays)
    parts = [f"count {len(delays)}"]
    for percent in [50, 95, 99]:
        delay = delays[-(-len(delays) * percent // 100) - 1]
        unit = 10 ** max(len(str(delay)) - 3, 0)
        parts.append(f"p{percent} {min(-(-delay // unit) * unit, delays[-1])}")
    return "{" + ", ".join(parts) + f", max {delays[-1]}}}"


def expected_records(committed):
    """Returns what `show` should print once each writer has committed so many of its matches."""
    numbers, cases, lags = {}, {}, {}
    for writer in WRITERS:
        for region, delay, match in matches[writer][: committed.get(writer, 0)]:
            numbers[match] = delay
            for key in ["all", f"{region}.matches"]:
                numbers[key] = numbers.get(key, 0) + 1
            numbers[f"{region}.peak"] = max(numbers.get(f"{region}.peak", delay), delay)
            cases.setdefault(f"{region}.slow", []).append((-delay, match))
            lags.setdefault(f"{region}.lag", []).append(delay)
    for key, delays in lags.items():
        numbers[key] = tally_text(delays)
    for key, found in cases.items():
        listed = ", ".join(f"{-delay} {match}" for delay, match in sorted(found)[:KEEP])
        numbers[key] = f"[{listed}]"
    return "".join(f"{key} = {numbers[key]}\n" for key in sorted(numbers))


def output_of(*arguments):
    return subprocess.run([PROGRAM, *arguments], check=True, stdout=subprocess.PIPE, text=True).stdout


def check_store(store):
    """Checks the records against the store's own counts of commits, and returns their total."""
    counts = re.findall(r"^  (\S+): (\d+)$", output_of("jobs", store), re.M)
    committed = {worker: int(count) for worker, count in counts}
    assert output_of("show", store) == expected_records(committed), f"wrong records at {committed}"
    return sum(committed.values())


def test_contested_records_are_split():
    printed = output_of("run", "whole", "script")
    assert check_store("whole") == len(WRITERS) * MATCHES_PER_WRITER + READS

    pooled = tally_text(delay for writer in WRITERS for _, delay, _ in matches[writer])
    assert output_of("percentiles", "whole").endswith(f"\nall together = {pooled}\n")

    seen = [0 if value == "none" else int(value) for value in re.findall(r" = (\S+)$", printed, re.M)]
    assert len(seen) == 3 * READS
    assert seen[0::3] == [eu + us for eu, us in zip(seen[1::3], seen[2::3])], "a read saw a part"
    assert seen[0::3] == sorted(seen[0::3]), "a total went backward"

    splits = set(re.findall(r"^  split (\S+) for (\w+) ", printed, re.M))
    hot = {("all", "add")} | {
        (f"{region}.{name}", kind)
        for region in ["eu", "us"]
        for name, kind in [("matches", "add"), ("peak", "max"), ("slow", "worst"), ("lag", "tally")]
    }
    assert splits <= hot, f"these weren't contested: {splits - hot}"

    # On one processor, the workers take turns and so don't conflict.
    if len(os.sched_getaffinity(0)) > 1:
        assert ("all", "add") in splits, "the most contested record wasn't split"


def test_a_job_of_many_short_workers_is_split():
    pathlib.Path("crowd").write_text("job crowd\n" + "".join(f"w{n % 1000}: add hot 1\n" for n in range(400_000)))
    printed = output_of("run", "crowded", "crowd")
    assert output_of("show", "crowded") == "hot = 400000\n"
    if len(os.sched_getaffinity(0)) > 1:
        assert "  split hot for add (contested: " in printed, "the only record wasn't split"


def test_the_widest_tally_is_split_and_stays_small():
    delays = [rng.randrange(2 ** rng.randrange(1, 64)) for _ in range(1_000_000)]
    lines = "".join(f"w{n % 4}: tally wide {delay}\n" for n, delay in enumerate(delays))
    pathlib.Path("spread").write_text("job spread\n" + lines)
    printed = output_of("run", "widest", "spread", "--checkpoint", "0")
    assert output_of("show", "widest") == f"wide = {tally_text(delays)}\n"
    assert sum(path.stat().st_size for path in pathlib.Path("widest").iterdir()) < 2_000_000, "it took room for each delay"
    if len(os.sched_getaffinity(0)) > 1:
        assert "  split wide for tally (contested: " in printed, "the only record wasn't split"


def test_nothing_is_split_without_sampling():
    assert "split" not in output_of("run", "unsampled", "script", "--sample", "0", "--threshold", "1")
    assert check_store("unsampled") == len(WRITERS) * MATCHES_PER_WRITER + READS


def logged_entries(store):
    """Counts the entries that name the job. Until the log is compacted, each phase has one."""
    return sum(pathlib.Path(store, name).read_bytes().count(b"load") for name in ["commits.0", "commits.1"])


def test_kills_lose_and_repeat_nothing():
    command = ["run", "killed", "script", "--phase", "2000", "--checkpoint", "1"]
    command += ["--split", "add:all", "--split", "max:eu.peak", "--split", "tally:eu.lag"]
    stored, outputs = 0, []
    for _ in range(8):
        with subprocess.Popen([PROGRAM, *command], stdout=subprocess.PIPE, text=True) as process:
            # Killing it during a repeated report would never let the job get any further.
            printed = ""
            for line in process.stdout:
                printed += line
                if line.endswith(" committed\n"):
                    break
            time.sleep(rng.uniform(0, 0.03))
            process.kill()
            printed += process.stdout.read()
        reported = stored + sum(map(int, re.findall(r"phase: (\d+) committed\n", printed)))
        outputs.append(printed)
        stored = check_store("killed")
        assert stored >= reported, "a reported commit was lost"
    outputs.append(output_of(*command))
    phases = sum(printed.count(" committed\n") for printed in outputs)
    assert 0 < logged_entries("killed") < phases, "the log was never compacted"
    assert check_store("killed") == len(WRITERS) * MATCHES_PER_WRITER + READS

    # A reading that was repeated with another value would count twice.
    readings = {line for printed in outputs for line in re.findall(r"^  reader, .* = .*\n", printed, re.M)}
    assert len(readings) == 3 * READS, "a reading was lost or changed"
    assert output_of(*command).count("\n") == 1, "a finished job printed a report"


def test_a_day_of_jobs_is_forgotten():
    names = [f"job-{n}" for n in range(288)]
    for name in names:
        pathlib.Path("five").write_text(f"job {name}\n" + "".join(f"w{n}: add k 1; tally k {n}\n" for n in range(16)))
        output_of("run", "day", "five")
    listed, records = output_of("jobs", "day").splitlines(), output_of("show", "day")
    assert len(listed) == 4896
    assert output_of("forget", "day", *names[:-3]) == "".join(f"job {name} is forgotten\n" for name in names[:-3])
    assert output_of("jobs", "day").splitlines() == listed[-3 * 17 :]
    assert output_of("show", "day") == records


def test_forget_gives_way_to_a_run_and_then_prints_and_compacts_its_report():
    reads = 300_000
    pathlib.Path("reads").write_text("job reads\n" + "ann: get k\n" * reads)

    # Its one report is far more than a pipe holds, so it has the store until it's killed.
    with subprocess.Popen([PROGRAM, "run", "held", "reads", "--phase", str(reads)], stdout=subprocess.PIPE) as process:
        process.stdout.readline()
        refused = subprocess.run([PROGRAM, "forget", "held", "reads"], capture_output=True, text=True)
        process.kill()
    assert (refused.returncode, refused.stdout) == (3, "") and "in use" in refused.stderr

    printed = output_of("forget", "held", "reads")
    assert printed.count(": k = none\n") == reads and printed.endswith("\njob reads is forgotten\n")
    assert output_of("jobs", "held") == ""
    assert sum(path.stat().st_size for path in pathlib.Path("held").iterdir()) < 100_000, "the report was kept"


write_script()
test_contested_records_are_split()
test_a_job_of_many_short_workers_is_split()
test_the_widest_tally_is_split_and_stays_small()
test_nothing_is_split_without_sampling()
test_kills_lose_and_repeat_nothing()
test_a_day_of_jobs_is_forgotten()
test_forget_gives_way_to_a_run_and_then_prints_and_compacts_its_report()
