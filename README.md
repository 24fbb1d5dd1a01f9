# hotsplit

A transactional store for statistics, for when every writer wants the same few totals. It samples
the conflicts between workers, and splits the contested records into a private piece for each
worker. It then alternates between two phases:

- In a **split phase**, workers update their own pieces without locks. A transaction that reads a
  split record, or brings it another kind of operation, waits.
- The pieces are then rejoined, and in the **joined phase** every transaction can run.

Workers run on real threads. Each phase is synced to a log in the store's folder before it's
rejoined or reported.

## Running it

Build it with `stet build`, which writes `tmp/main`. Here is [examples/monday.txt](examples/monday.txt),
with a split forced, since so short a script has no conflicts:

    $ tmp/main run data examples/monday.txt --split add:eu.matches
    split phase: 3 committed
      split eu.matches for add (asked for), rejoined 3 updates in 2 pieces
      cat, line 7: waits for eu.matches
    joined phase: 1 committed
      cat, line 7: eu.matches = 3
      cat, line 7: eu.peak = 95
    job monday is complete: 4 committed now, 0 earlier
    $ tmp/main show data
    eu.matches = 3
    eu.peak = 95
    eu.slow = [95 match-2, 87 match-1, 40 match-3]

Given real contention, it finds the records itself. The numbers vary from run to run.

    $ awk 'BEGIN { print "job busy"; for (i = 0; i < 200000; i++)
        print "w" i % 4 ": add match-" i " " i % 90 "; add us.matches 1" }' > tmp/busy.txt
    $ tmp/main run data tmp/busy.txt
    joined phase: 40000 committed
    split phase: 40000 committed
      split us.matches for add (contested: 972 of 972 sampled conflicts were on add), rejoined 40000 updates in 4 pieces
    joined phase: 2500 committed
    split phase: 40000 committed
      split us.matches for add (still busy: 4 workers made 40000 updates), rejoined 40000 updates in 4 pieces
    ...

| Command | What it does |
|-|-|
| `run STORE SCRIPT` | Runs a script, creating the store if there's none. After a kill, run it again to resume. `run --help` lists its options. |
| `show STORE [KEY...]` | Prints these records, or all of them in order. |
| `jobs STORE` | Prints how many transactions each job and each of its workers has committed. |

The exit code is 1 for a script or a `--keep` that's refused, 2 for a wrong argument or a missing
script or store, 3 if the store fails or is in use, and 4 if output was lost.

## Scripts

A script begins with `job NAME`. Each later line is one transaction, written
`WORKER: OPERATION; OPERATION ...`. Blank lines, and lines that begin with `#`, are skipped.
A record has a number and a list of worst cases, and both start out empty.

| Operation | What it does |
|-|-|
| `add KEY N` | Adds N to the number. |
| `max KEY N` | Raises the number to N. |
| `worst KEY N LABEL` | Offers a case with delay N to the list, which keeps the 10 longest, or `--keep`. |
| `get KEY` | Prints the record. |

## What's proved

- Gathering updates of one kind into pieces and rejoining them gives the same record as applying
  each once, and the order of such updates makes no difference (src/laws.stet). That the engine
  hands over every update and every piece exactly once is only tested.
- `add` and `max` compute the sum and the maximum, and a list keeps exactly the worst cases.
- A worker never reads or updates the shared copy of a split record, and its pieces are all of the
  kind that their records are split for.
- A worker stops early only at a transaction that has to wait, nothing waits in a joined phase, and
  a joined phase is planned after every split phase.
- A phase is reported only after its commit has succeeded, and a commit rejoins its pieces only
  after the log has accepted them. What the batch holds, and recovering it, are only tested.

## What's only tested

- Recovery, by simulating a kill, a power cut and a failing disk at each file operation, and by
  killing the real program under load (src/crashes.tests, test/load.py).
- That results match running the transactions one at a time, in each worker's order, against an
  independent model (src/model.tests), and that readers see whole transactions.
- Sampling, the choice of what to split, the reports, parsing, and two commands at once.

Overflow of a record's 128-bit number is checked at run time. It would take 2^64 additions.

## Speed

On four cores, two million transactions that each update three hot records take 2.0 s, against
2.6 s with `--sample 0`, which turns detection off. Loading the script is 1.6 s of each. The store
and the script are held in memory, which came to 590 MB for that run. Inserting a case takes time in
proportion to `--keep`, which starts to show beyond some thousands.
