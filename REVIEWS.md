# Reviews

## 2027-01-07, at 6f17044

I found no wrong total, percentile or reading, and no lost commit. The two bugs are both in what happens
once a store's files have been damaged from outside.

### Bugs

**1. The loss of a log's end can't always be accepted, though the log was never compacted.**

    for i in 0 1 2 3 4; do
      { echo "job j$i"; for w in 0 1 2 3; do echo "w$w: add k 1; get k"; done; } > j
      tmp/main run s j
    done
    truncate -s 900 s/commits.1    # It had 1,327 bytes before its padding.
    rm s/commits.count
    tmp/main show s

- Right: `k = 12`, from the three jobs that are whole. NOTES.md says that removing commits.count accepts
  the loss of the log's end, unless the cut is in its compacted part. This log is far below `--checkpoint`,
  no run was interrupted, and it still has all five printed reports, so it wasn't compacted.
- Seen: `show`, `jobs`, `run` and `forget` all exit with 3 and "the journal is damaged", so the whole store
  is out of reach. With only the first four jobs, the same cut (in commits.0) gives `k = 12`.
  Over 60 such jobs, 33 of 120 random cuts couldn't be accepted.

**2. If one of the log's two files is missing, the commands say things that are false.**

    tmp/main run s examples/monday.txt
    rm s/commits.1    # This one has 64 bytes, and no transaction.
    tmp/main show s

- Right: the records, or a refusal that names the missing file. All four transactions are in commits.0.
- Seen: every command says that the log "has 0 of the 4 transactions", and advises removing commits.count.
  After that, `show` and `forget` exit with 2 and "there's no store in s". A user who believes either would
  throw away a store that has lost nothing: a `run` then opens it with every record and job.

With `rm s/commits.0` in place of that, the advice is the same, and following it doesn't help.

- Right: as NOTES.md says of a missing log, the jobs can then be run again. If the store is to be refused,
  each command exits with 3, and leaves it as it is.
- Seen: `show` exits with 2 and "there's no store". Every `run` exits with 3, and the first leaves an
  empty commits.0.

### For the owner to decide

These follow README.md or NOTES.md, but could hurt a user.

- **`forget` doesn't say that a job is unfinished** (question 2 in NOTES.md). I stopped a job of two
  `add k 1` after the first, forgot it and ran it again, and got `k = 3`. Each of the last two commands
  exited with 0. A nightly `forget` before `run` would do that after any interrupted night.
- **A damaged commits.count turns off the guard without a warning.** With its first byte changed and an
  older log put back, `show` printed an old total, and `jobs` listed a forgotten job, with exit code 0.
- **A script that's cut short may still run.** With `add k 250` cut to `add k 25`, the job committed 25 and
  was complete, and the whole script was then refused. Nothing marks a script's end.
- **A worker whose name begins with `#` is taken for a comment,** so `#1: add k 5` is silently skipped.
- **A phase's report is held in memory about five times over.** One phase that printed 1.2 GB, from
  55,000 readings with `--keep 1000 --phase 100000`, took 6 GB.

### What else I tried

- 4,200 drawn runs and forgets, 1,100 of them killed, against a model of `show`, `jobs` and `percentiles`,
  with all four kinds of split, compaction, odd names and 64-bit numbers. The 23 given cases match too.
- Two writers that ran and forgot 3,300 jobs, with 83,000 calls of `show` beside them.
- 4,200 jobs in a row, each forgotten three jobs later. The store stayed under 4.5 MB.
- About 1,000 logs that were cut, zeroed, changed, swapped or missing a file. With commits.count in place,
  each gave the right totals, or was refused and left alone.
- A store that was moved, removed or overwritten during a run, reached through a link, or inside another.
  File size limits, closed and full output, and the program's own output as a script.
- A million workers, five million records, 200,000 operations in a transaction, a 50 MB label, and each
  option at its largest. The slowest were 26 s for two million delays in 300 tallies with `--phase 100`,
  23 s for a million readings of a wide tally, and 19 s for a million cases with `--keep 100000`.
