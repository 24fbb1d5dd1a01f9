# Reviews

## 2027-01-07, at 6f17044

I found no wrong total, percentile or reading, and no lost commit. The two bugs are both in what happens
once a store's files have been damaged from outside.

### Bugs

**1. The loss of a log's end can't always be accepted, though the log was never compacted.**

    for i in 0 1 2 3 4; do
      { echo "job j$i"; for w in 0 1 2 3; do echo "w$w: add k 1; get k"; done; } > j
      tmp/main run s j
    done
    truncate -s 900 s/commits.1    # It had 1,327 bytes before its padding.
    rm s/commits.count
    tmp/main show s

- Right: `k = 12`, from the three jobs that are whole. NOTES.md says that removing commits.count accepts
  the loss of the log's end, unless the cut is in its compacted part. This log is far below `--checkpoint`,
  no run was interrupted, and it still has all five printed reports, so it wasn't compacted.
- Seen: `show`, `jobs`, `run` and `forget` all exit with 3 and "the journal is damaged", so the whole store
  is out of reach. With only the first four jobs, the same cut (in commits.0) gives `k = 12`.
  Over 60 such jobs, 33 of 120 random cuts couldn't be accepted.

**2. If one of the log's two files is missing, the commands say things that are false.**

    tmp/main run s examples/monday.txt
    rm s/commits.1    # This one has 64 bytes, and no transaction.
    tmp/main show s

- Right: the records, or a refusal that names the missing file. All four transactions are in commits.0.
- Seen: every command says that the log "has 0 of the 4 transactions", and advises removing commits.count.
  After that, `show` and `forget` exit with 2 and "there's no store in s". A user who believes either would
  throw away a store that has lost nothing: a `run` then opens it with every record and job.

With `rm s/commits.0` in place of that, the advice is the same, and following it doesn't help.

- Right: as NOTES.md says of a missing log, the jobs can then be run again. If the store is to be refused,
  each command exits with 3, and leaves it as it is.
- Seen: `show` exits with 2 and "there's no store". Every `run` exits with 3, and the first leaves an
  empty commits.0.

### For the owner to decide

These follow README.md or NOTES.md, but could hurt a user.

- **`forget` doesn't say that a job is unfinished** (question 2 in NOTES.md). I stopped a job of two
  `add k 1` after the first, forgot it and ran it again, and got `k = 3`. Each of the last two commands
  exited with 0. A nightly `forget` before `run` would do that after any interrupted night.
- **A damaged commits.count turns off the guard without a warning.** With its first byte changed and an
  older log put back, `show` printed an old total, and `jobs` listed a forgotten job, with exit code 0.
- **A script that's cut short may still run.** With `add k 250` cut to `add k 25`, the job committed 25 and
  was complete, and the whole script was then refused. Nothing marks a script's end.
- **A worker whose name begins with `#` is taken for a comment,** so `#1: add k 5` is silently skipped.
- **A phase's report is held in memory about five times over.** One phase that printed 1.2 GB, from
  55,000 readings with `--keep 1000 --phase 100000`, took 6 GB.

### What else I tried

- 4,200 drawn runs and forgets, 1,100 of them killed, against a model of `show`, `jobs` and `percentiles`,
  with all four kinds of split, compaction, odd names and 64-bit numbers. The 23 given cases match too.
- Two writers that ran and forgot 3,300 jobs, with 83,000 calls of `show` beside them.
- 4,200 jobs in a row, each forgotten three jobs later. The store stayed under 4.5 MB.
- About 1,000 logs that were cut, zeroed, changed, swapped or missing a file. With commits.count in place,
  each gave the right totals, or was refused and left alone.
- A store that was moved, removed or overwritten during a run, reached through a link, or inside another.
  File size limits, closed and full output, and the program's own output as a script.
- A million workers, five million records, 200,000 operations in a transaction, a 50 MB label, and each
  option at its largest. The slowest were 26 s for two million delays in 300 tallies with `--phase 100`,
  23 s for a million readings of a wide tally, and 19 s for a million cases with `--keep 100000`.

## 2027-01-07, at 6a89237

I looked where the review above didn't: real system calls that fail or are slow, older builds, and uneven
workers. I found no lost commit. Its two bugs are still open, since the code hasn't changed.

### Bugs

**1. Beside a run whose sync fails, `show` and `jobs` print a phase that is never committed.**

    printf 'job a\nw: add k 1\n' > a; printf 'job b\nw: add k 100\n' > b
    tmp/main run s a
    # The disk takes two seconds over the phase's sync, and then fails it.
    strace -o trace -e inject=fdatasync:error=EIO:delay_enter=2s:when=1 tmp/main run s b &
    sleep 1; tmp/main show s; tmp/main jobs s
    wait; tmp/main show s; tmp/main jobs s

- Right: `k = 1` and no job b, both times, or else a failure. README.md says that `jobs` prints what has
  been committed, and that not even a power cut can undo what these commands print.
- Seen: `k = 101` and `job b: 1 of 1 committed`, with exit code 0. The run then exits with 3, and the store
  has `k = 1` and no job b. Someone who went by `jobs` wouldn't run b again. Only the run's sync was made to
  fail, and not the readers' own.

**2. Beside a run, a command whose reads are slow fails, and may call a sound store damaged.**

    awk 'BEGIN { print "job busy"; for (i = 0; i < 3000000; i++) print "w" i % 4 ": add hot 1" }' > j
    tmp/main run s j --phase 25 --checkpoint 0 > out &
    sleep 3
    for i in $(seq 100); do    # Each read takes a millisecond longer.
      strace -o trace -e inject=preadv2:delay_enter=1ms tmp/main show s
    done 2>&1 | sort | uniq -c

- Right: the total so far, each time. NOTES.md says that `show`, `jobs` and `percentiles` work beside a run.
  Nothing is damaged: the run exits with 0, and `show` then prints `hot = 3000000`.
- Seen: most calls, and often all, exit with 3 and one of these:
  - `can't read "s/commits.count: it has changed since it was read"`. This one needs neither option. With
    `--phase 25` alone, 0.2 ms a read was enough for half of the calls to fail.
  - `the journal is damaged`. I only saw this and the next when runs had `--checkpoint 0`.
  - In a few calls of 100, `the log is damaged: it has 0 of the 310900 transactions that were committed`,
    with the advice to remove commits.count.
- `jobs` and `percentiles` fail too, and so do a second `run` and `forget`, where they should say that the
  store is in use. Without the delay, none of 280,000 calls failed, even on a busy machine.

**3. Workers that have finished slow down every later phase.**

    awk 'BEGIN { print "job x"; for (i = 0; i < 1000000; i++) print "w" i ": add hot 1"
      for (i = 0; i < 1000000; i++) print "long: add hot 1" }' > j
    tmp/main run s j --phase 25 > out

- Right: about 8 s. As jobs of their own, with the same option, the two halves take 1.4 s and 6 s.
- Seen: 176 s, though all but one worker finish in the first phase. It takes a great many workers, such as
  one for each match, and a small `--phase`. Without that option, it's 2.2 s.

**4. A folder that holds just a store named `from` can't be made a store.**

    tmp/main run s/from examples/monday.txt
    tmp/main run s examples/monday.txt

- Right: a new store in s, as when the inner one has another name, or the outer one is made first.
- Seen: exit code 3, and advice to finish "an earlier Stet's DATA_MOVE" or restore a backup. Nothing is lost.

### For the owner to decide

- **One long worker can keep a contested job from being split.** Take your 400,000 `add hot 1` from 1,000
  workers, and add one worker with 6,400 `add other 1`. The default `--phase` becomes 400, so all the
  contention is in `joined phase: 400400 committed`, and `hot` is then split for 0 updates. That follows
  your rule, but README.md's list of the jobs that go unsplit doesn't have this case.
- **Many `--split` options are slow on a job with many records.** 20,000 of them, on a million records, took
  37 s, against 1.4 s with none.

### What else I tried

- About 4,800 runs, forgets and shows in which a real system call failed, once or from then on. No total or
  reading was lost or doubled.
- 700 races of six runs, a `show` and a `forget` on a store that didn't exist yet. 1,600 runs stopped by
  SIGKILL, SIGINT, SIGTERM, SIGHUP or SIGQUIT, beside readers. Readers saw whole transactions, and the
  final totals were right.
- 531 drawn jobs with CRLF lines and two million readings. Each reading saw whole transactions and its
  worker's own updates. Each split's reason, and whether it stayed split, followed NOTES.md.
- Stores from five earlier builds open in this one. Those builds refuse a store that's too new for them,
  and leave it as it is.
- A 2.3 GB report that was lost and then repeated, transactions of 500,000 records, scripts from pipes,
  odd store paths, and a limit of eight open files.
