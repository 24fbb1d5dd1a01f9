# hotsplit

hotsplit stores statistics about delays, such as those of every match that a game's servers host. It's for
the case where many workers record at once, and all of them want the same few regional totals.

You give it a script of transactions, which add to counts, raise maximums, keep the worst cases and tally
delays for percentiles. It runs the script's workers on real threads, and keeps the results in a folder,
which is called a store. When the workers collide on a record, it splits that record into a private piece
for each of them, and rejoins the pieces later. It reports which records it split, and why.

It's proved that a rejoined record is exact, and that a tally's figures are right. Recovery from a kill or a
power cut is tested, but not proved. [Proofs and tests](#proofs-and-tests) has the full lists.

## Recording a day's matches

Run these commands from the top of a fresh checkout. The first builds the program as `tmp/main`.

    stet build

A script names a job, and then has one transaction on each line, after the name of the worker that submits it.

    $ cat examples/saturday.txt
    job saturday

    # Three workers record matches, and a fourth watches one region's totals.
    ann: add eu.matches 1; tally eu.lag 87; max eu.peak 87; worst eu.slow 87 match-1
    bob: add eu.matches 1; tally eu.lag 95; max eu.peak 95; worst eu.slow 95 match-2
    ann: add eu.matches 1; tally eu.lag 40; max eu.peak 40; worst eu.slow 40 match-3
    eve: add us.matches 1; tally us.lag 20; max us.peak 20; worst us.slow 20 match-4
    joe: get eu.matches; get eu.lag

Run it on a new store named `data`. So short a script has no real contention, so `--split` asks for two splits.

    $ tmp/main run data examples/saturday.txt --split add:eu.matches --split tally:eu.lag
    journal: commits wasn't in data, so a new empty one was created there
    split phase: 4 committed
      split eu.matches for add (asked for), rejoined 3 updates in 2 pieces
      split eu.lag for tally (asked for), rejoined 3 updates in 2 pieces
      joe, line 8: waits for eu.matches
    joined phase: 1 committed
      joe, line 8: eu.matches = 3
      joe, line 8: eu.lag = {count 3, p50 87, p95 95, p99 95, max 95}
    job saturday is complete: 5 committed now, 0 earlier

The first line, on standard error, only says that the store is new. A run goes in phases, and prints a report
of each once it's safely on the disk. In the split phase, ann and bob each updated their own pieces of the two
records, and joe had to wait to read them. The pieces were then rejoined, and joe ran in the joined phase.

Now read the totals, and then the percentiles of each region and of both together.

    $ tmp/main show data
    eu.lag = {count 3, p50 87, p95 95, p99 95, max 95}
    eu.matches = 3
    eu.peak = 95
    eu.slow = [95 match-2, 87 match-1, 40 match-3]
    us.lag = {count 1, p50 20, p95 20, p99 20, max 20}
    us.matches = 1
    us.peak = 20
    us.slow = [20 match-4]
    $ tmp/main percentiles data
    eu.lag = {count 3, p50 87, p95 95, p99 95, max 95}
    us.lag = {count 1, p50 20, p95 20, p99 20, max 20}
    all together = {count 4, p50 40, p95 95, p99 95, max 95}

To add the next day's matches, run a script with another job name on the same store. Running the same script
again adds nothing.

## Commands

| Command | What it does |
|-|-|
| `run STORE SCRIPT` | Runs a script, and creates the store if there's none. After a kill, run it again to resume. `run --help` lists its options. |
| `show STORE [KEY...]` | Prints these records, or all of them in order. |
| `percentiles STORE [KEY...]` | Prints these records' tallies, or all of them, and then pools them. See [Percentiles](#percentiles). |
| `jobs STORE` | Prints how many transactions each job and each of its workers has committed. |
| `forget STORE JOB...` | Stops listing these jobs, and frees their names. See [Forgetting jobs](#forgetting-jobs). |

The exit code is 1 for a script or a `--keep` that's refused, 2 for a wrong argument or a missing
script, store or job, 3 if the store fails, is damaged or is in use, and 4 if output was lost.

Only one `run` or `forget` can use a store at a time, and a second fails without waiting for it. `show`,
`percentiles` and `jobs` work beside either. They print only what's committed, with every phase that was
reported before they began, and wait for the disk if they have to. A run that's under way never waits for them.

## Scripts

A script begins with `job NAME`. Each later line is one transaction, written
`WORKER: OPERATION; OPERATION ...`. Blank lines are skipped. So are lines that begin with `#`, even if that
was meant as part of a worker's name.

Each KEY names a record. A record has a number, a list of worst cases and a tally of delays, and all three
start out empty.

| Operation | What it does |
|-|-|
| `add KEY N` | Adds N to the number. |
| `max KEY N` | Raises the number to N. |
| `worst KEY N LABEL` | Offers a case with delay N to the list, which keeps the 10 longest, or `--keep`. |
| `tally KEY N` | Counts one delay of N in the tally. A negative N is a bad line. |
| `get KEY` | Prints the record. |

A job's name belongs to the exact text of its script, comments included, until the job is forgotten. Another
script with that name is refused. Nothing marks a script's end, so one that was cut short may still run, and
the whole one is then refused.

## Percentiles

`get` and `show` print a tally after any number and list:

    eu = 3 [95 m2] {count 3, p50 87, p95 95, p99 95, max 95}

A tally rounds its delays up to three significant digits, so that it needn't take room for each. 0 to 1000
stay as they are, 1001 becomes 1010, and 12345 becomes 12400. The count and the max are exact.
Percentile P is the rounded delay whose rank, from the smallest, is the count times P/100, rounded up. If
the max is less than that, it's the max. So it's never below the true delay, and at most 1% above it.

`percentiles` prints the tally of each chosen record, in byte order. Its last line pools them, as if all
their delays had gone into one record.

    $ tmp/main percentiles data us.lag mars eu.lag
    eu.lag = {count 3, p50 87, p95 95, p99 95, max 95}
    mars = none
    us.lag = {count 1, p50 20, p95 20, p99 20, max 20}
    all together = {count 4, p50 40, p95 95, p99 95, max 95}
    $ tmp/main percentiles data --prefix eu. --at 99.9 --over 50
    eu.lag = {count 3, p99.9 95, max 95, over 50: 2}
    all together = {count 3, p99.9 95, max 95, over 50: 2}

A KEY is always chosen, and prints `none` if it has no tally. With no KEY and no `--prefix`, every record
that has a tally is chosen. A record is listed and pooled once, however often it was chosen.

| Option | What it does |
|-|-|
| `--prefix TEXT` | Also chooses every record that has a tally and whose key begins with TEXT. |
| `--at P` | Prints percentile P in place of the usual three. P is digits, perhaps with a point and one to three more. It's above 0 and at most 100, and is printed as typed. |
| `--over N` | Also prints exactly how many delays are above N. N is a whole number of 64 bits, 0 or more, that rounding leaves as it is. |

All three can be repeated, and each `--at` and `--over` is printed in the order given. A wrong P or N
exits with 2.

## When records are split

A record can be split for any one of the four kinds of update. A run with something to split alternates
between two phases:

- In a **split phase**, workers update their own pieces without locks. A transaction that reads a
  split record, or brings it another kind of operation, waits.
- The pieces are then rejoined, and in the **joined phase** every transaction can run.

You can ask for a split with `--split KIND:KEY`. But a run also samples the conflicts between its workers, and
finds the contested records itself. The numbers here vary from run to run.

    $ awk 'BEGIN { print "job busy"; for (i = 0; i < 200000; i++)
        print "w" i % 4 ": add match-" i " " i % 90 "; add us.matches 1" }' > tmp/busy.txt
    $ tmp/main run tmp/busy tmp/busy.txt
    journal: commits wasn't in tmp/busy, so a new empty one was created there
    joined phase: 12500 committed
    split phase: 12500 committed
      split us.matches for add (contested: 114 of 114 sampled conflicts were on add), rejoined 12500 updates in 4 pieces
    joined phase: 784 committed
    split phase: 12500 committed
      split us.matches for add (still busy: 4 workers made 12500 updates), rejoined 12500 updates in 4 pieces
    ...

Conflicts only take effect in the next phase. In a phase, a worker runs up to `--phase` transactions. By
default that's 10,000. But if sampling is on and a run begins with at least 10,000 transactions left in
all, it's a sixteenth of the most that any one worker has left, rounded up, and at most 10,000.

So these jobs are still too short to be split, unless `--split` asks:

- One with fewer than 10,000 transactions left, if it has no `--phase`.
- One in which no worker has more than one transaction left, or more than a `--phase` that's given.

A few workers with little more than 10,000 between them may also go unsplit, since their turns are too
short to reach `--threshold`. And one long worker can lengthen the default `--phase` so much that the others
finish in the first phase, before anything is split.

## If a run is interrupted

Each phase is synced to a log in the store's folder, with its report, before it's rejoined or printed. So if
a run fails or is killed, run the same script again, and it resumes where it stopped.

That run first prints the report of the last phase that was committed, unless the store knows that it was
printed. The report has the readings of its own time, and its first line ends in `earlier`. You may have seen
it already. After a run that exits with 0, nothing is repeated.

Here a full disk loses the first report of [examples/monday.txt](examples/monday.txt):

    $ tmp/main run tmp/other examples/monday.txt --split add:eu.matches > /dev/full
    journal: commits wasn't in tmp/other, so a new empty one was created there
    hotsplit: output was lost: standard output: the disk is full
    $ tmp/main run tmp/other examples/monday.txt
    split phase: 3 committed earlier
      split eu.matches for add (asked for), rejoined 3 updates in 2 pieces
      cat, line 7: waits for eu.matches
    joined phase: 1 committed
      cat, line 7: eu.matches = 3
      cat, line 7: eu.peak = 95
    job monday is complete: 1 committed now, 3 earlier

## Forgetting jobs

`forget` drops the jobs that you're done with, and prints a line for each, once and in the order given.
It doesn't warn you if one of them is unfinished.

    $ tmp/main forget data saturday
    job saturday is forgotten

`jobs` no longer lists them, and what they added to the records stays. Another script with a forgotten
name is a new job, which is listed last. But the same script, which means exactly the same text, never
counts twice:

- If its job had finished, it commits nothing, and says that the job is complete. It stays unlisted, and
  its name stays free.
- If not, it resumes where it stopped. `jobs` lists it again, last, with its earlier part.
- While another listed job has its name, it's refused.

To count a script again on purpose, change it, if only by a comment. The store keeps a trace of each
forgotten script for good. That's about 40 bytes, with each worker's count if it was unfinished.

If any name isn't one that `jobs` lists, it forgets none of them, and exits with 2. It never creates a
store. Once a job is reported forgotten, no kill or power cut brings it back, and an interrupted `forget`
has forgotten all of its jobs or none. Put `--` before a name that begins with a dash.

If a job's last run failed or was killed, the store may have a report that its next run would have
printed. `forget` prints such reports first, so that no reading or split is lost.

    $ tmp/main run tmp/third examples/monday.txt --split add:eu.matches > /dev/full
    journal: commits wasn't in tmp/third, so a new empty one was created there
    hotsplit: output was lost: standard output: the disk is full
    $ tmp/main forget tmp/third monday
    last report of job monday:
    split phase: 3 committed earlier
      split eu.matches for add (asked for), rejoined 3 updates in 2 pieces
      cat, line 7: waits for eu.matches
    job monday is forgotten

## If a store is damaged

A store's log has two files, commits.0 and commits.1. A third, commits.count, says how much was committed.
Every command refuses a log that has less than that, and exits with 3, since old totals would otherwise pass
for current ones. [NOTES.md](NOTES.md) says how to accept such a loss, and when one can go unnoticed.

If just one of the log's files is lost, every command names it, exits with 3 and changes nothing. Between
runs that succeed, one of them is a spare of 64 bytes. If that's the one that was lost, so that the other is
larger, an empty file in its place brings the whole store back.

## Proofs and tests

The proofs stop at the store in memory, and at the order in which the program logs, applies and prints. What
comes back from the disk, and the wording of what's printed, are left to the tests. The two lists below have
the same headings, and any rule that isn't in the first is not proved.

`stet prove --thorough` checks the proofs, and `stet test --thorough --scripts` runs the tests.

### What's proved

These rules are proved of the code that runs. The proofs take for granted that running the workers on
several cores gives each one's own result, in order.

**Records**

- Rejoining is exact. After a phase commits, each split record is what applying each of that phase's
  committed updates once would have made it (`run_phase` in src/engine.stet).
- The order of updates of one kind makes no difference (src/laws.stet).
- A worker sends a record that isn't split each of its updates once, in the script's order.
- `add` and `max` compute the sum and the maximum, and a list keeps exactly the worst cases.

**Percentiles**

- Counting a delay, or merging two tallies, gives the tally of just those delays, in any order.
- A tally's count, its max and each count over a target are exact. A percentile follows
  [its rule](#percentiles), so it's never below the true delay or more than 1% above it. All that holds up to
  the 64-bit limit.
- `percentiles` chooses just the records that it should, each once and in byte order.
- Pooling records gives the tally of all their delays.

**Phases**

- While a record is split, no worker reads or updates its shared copy, and its pieces are all of one kind.
  When the phase ends, the shared copy has the rejoined value.
- A worker stops short of its turn only at a transaction that has to wait, and notes that line and a record
  that it waits for.
- Nothing waits in a joined phase, and a run never has two split phases in a row.
- `--phase`, `--sample` and `--threshold` are taken as given, and the default `--phase` is at most 10,000.
  With sampling on and at least 10,000 transactions left, that default is less than the longest worker has
  left, unless none has more than one.

**Reports**

- A run that succeeds has printed one report for each commit, with a line for every split.
- Each commit stores its report, and never in place of another. A run drops a report only after printing it,
  and succeeds only once its job has none left.
- Dropping a report changes no record, no count and no other job's report.
- Until its job is complete, a run prints nothing but that job's reports.

**Recovery**

- A phase's pieces are rejoined, and its report is stored, only after the log has accepted that phase.
- Each commit stores how far each worker has got, and a resumed job starts from those counts.
- A run succeeds only once those counts cover the whole script, or if the store has that script as finished
  and forgotten.
- Opening or reading a store fails if its log has less than the count that was read from commits.count.
- A commit or a `forget` updates commits.count only after the log, and a `forget` adds one to the count.

**Forgetting**

- Forgetting drops just the jobs that were named, and happens only if the store has every one of them. It
  changes no record, and the other jobs keep their counts, reports and order.
- It leaves a trace of each job's script, and drops no earlier one. A job that's listed again has the counts
  in its trace.
- `forget` first prints those jobs' stored reports, and then has the log accept one entry that names them
  all. Only then are they dropped, and until then it prints nothing else.

**Sharing a store**

- Reading a store for `show`, `percentiles` or `jobs` succeeds only if a sync did.
- Unless its folder can't be locked, those three only call a store damaged or missing after taking a lock
  that keeps writers out. `run` and `forget` take their lock before they read commits.count.

### What's only tested

**Records**

- An update to a record that isn't split is applied and stored. Most records are never split.
- The results match running the transactions one at a time, in each worker's order, and a `get` sees whole
  transactions. The tests compare them with an independent model (src/model.tests).
- A list keeps as many cases as `--keep` says.
- Good scripts and names are accepted, and bad ones are refused.

**Percentiles**

- P and N are read correctly, and each figure is printed under its own name.
- The command lists and pools the records that it chose.
- The printed figures are the model's, however the delays are divided among jobs, workers, pieces and records
  (src/percentiles.tests).

**Phases**

- Conflicts are sampled, and the right records are split (src/splitting.tests).
- The default `--phase` is a sixteenth, and the phases obey `--phase`, `--sample` and `--threshold`.
- A run ends, and finished work doesn't slow down its later phases (test/speed.py).

**Reports**

- The text that any command prints is right.
- A report describes the phase that ran, with each `get`'s reading and the right reasons and numbers. It still
  has its lines when a later `run` or `forget` prints it.
- Every reading and split is printed, a repeat says `earlier`, and nothing is repeated after a success. The
  tests put a fault at each file operation, and draw sequences of kills, power cuts, failing disks, lost output
  and other jobs (src/interruptions.tests).
- Printed reports don't pile up, even if every job is killed.

**Recovery**

- The log, a checkpoint and `show` give back what was in memory, even after a kill or a power cut. Splits that
  were asked for meet a kill, a power cut and a failing disk at each file operation. Splits that conflicts
  caused meet a kill or a full disk at each write and sync of their first phases, with and without a power cut
  after it. Both are run for all four kinds, with and without compaction (src/crashes.tests). test/load.py
  kills the real program under load.
- The right count is written to commits.count and read back, and a finished job's count outlasts a power cut.
- Damage is found, and a refused log is left as it is. The tests cut off, zero and change a log at places all
  along it, and remove either of its files (src/damage.tests).
- The log is compacted as `--checkpoint` says.
- Older stores open and keep their unprinted reports (src/old_stores.tests). A record without a tally is
  logged just as it was before there were any.

**Forgetting**

- A trace is right, and so no script counts twice. Drawn sequences of runs, lost output, forgets and power
  cuts leave the jobs that a model has (src/forgetting.tests).
- `forget` is all or nothing, and lasts once it's reported, with a fault at each file operation and beside
  other commands. It creates no store.

**Sharing a store**

- A reader prints a state that was committed, with every phase reported before it began. The `run` or `forget`
  beside it may be at any point, and may go on, fail or be killed (src/readers.tests).
- A reader's sync covers what it prints, so a power cut can't undo that.
- The locks are held for long enough, so a sound store is never refused, and two runs at once count nothing
  twice. test/slow_reads.py slows down the real program's reads beside a run, if strace is there.

## Speed and limits

On four cores, two million transactions that each update three hot records take 2.0 s, against
2.6 s with `--sample 0`, which turns detection off. Loading the script is 1.6 s of each. The store
and the script are held in memory, which came to 590 MB for that run. A run reads the store's log twice
before it starts, which takes 0.7 s for two million records.

Reports go through the log, so a job that prints 150 MB of readings takes 1.7 s, of which about 0.5 s is for
logging them. A phase's report is held in memory about five times over, so one of 1.2 GB takes 6 GB.

Inserting a case takes time in proportion to `--keep`, which starts to show beyond some thousands: a million
cases take 19 s with `--keep 100000`. Thousands of `--split` options are slow too: 20,000 on a million records
take 37 s.

Workers that have finished cost later phases nothing. With `--phase 25`, a million one-line workers and one
with a million lines take 5.0 s together, and 1.6 s and 3.2 s apart. After a kill, or on a store that an
earlier build wrote last, `show`, `percentiles` and `jobs` may read the log twice, until the next run.

A tally has a count for each rounded delay that it has seen, and there are about 15,000 of those in all.
Two million delays in one record take 0.5 s, or 1.2 s if they're of every size. A `get` takes time in
proportion to the tally's counts, up to 70 µs. `percentiles` takes 1.3 s for a million records. Short phases
are slow with many large tallies: two million delays in 300 of them take 26 s with `--phase 100`.

One `forget` of 3,000 jobs takes 0.02 s. Name many jobs at once if you can: until the log is next compacted,
each `forget` adds about 0.01 ms per thousand jobs in the store to every reading of it.

Overflow of a record's 128-bit number stops the program. It would take 2^64 additions. So does
overflow of a tally's count, or a pool's, which would take 2^63 delays.

`run` can't create a store in a folder that already has a store named `from` in it.

## The code

- src/main.stet is the command. src/scripts.stet reads a script, and src/reports.stet words what's printed.
- src/engine.stet runs a job in phases. src/turns.stet is one worker's part of a phase, and src/planner.stet
  decides what the next one splits.
- src/stores.stet is a store in memory, and src/logs.stet is its format on the disk. src/database.stet writes
  it, and src/readers.stet tells how other commands read it meanwhile.
- The tests of whole commands have a file for each subject, such as src/damage.tests. They share
  src/harness.tests, src/probes.tests and src/samples.tests.
