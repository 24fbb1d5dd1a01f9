# Notes

## Open questions about the spec
None.

## Rules that must always hold
1. A rejoined record is exactly what applying each committed operation once would have made it.
2. A commit that was reported is never lost, and no transaction of a script counts twice in a store. That
   holds whenever the program is killed or the power fails, even during a rejoin, and whatever is forgotten.
3. A record is split for only one kind of operation at a time. A transaction that reads it, or brings it
   another kind, waits for the joined phase, and then runs.
4. A transaction is seen whole or not at all, and each worker's take effect in the script's order.
5. Every split is reported, with its reason. Once a job is reported complete, each of its splits and readings
   has been printed at least once, however often it was interrupted.
6. A report is only ever of a phase that was committed, and repeating it never changes a record or a reading.
7. A percentile is never below the true delay of its rank, and never more than 1% above it. Counts, `max`
   and `over` are exact.
8. The same committed delays give the same figures, however they were divided among workers, pieces,
   jobs or pooled records, and whenever a run was killed.
9. A `forget` changes no record and no other job, and forgets all of its jobs or none, even if it's
   interrupted. Once a job is reported forgotten, no kill or power cut brings it back.
10. What `show`, `jobs` and `percentiles` print was committed, and includes every phase reported before
    they began.
11. A sound store is never called damaged or missing.

## Other rules
README.md and SPEC.md give the rest.

### Scripts and options
- A script with a bad line, or one that isn't UTF-8, is refused whole, before the store is opened. One with
  no transactions doesn't claim its job's name.
- Keys, labels and names are single printable words. A key or a label has no `;`, and a worker's name no `:`.
- A script's N is a whole number of 64 bits, signed. `--over N` is read in the same way, so its largest is
  9220000000000000000. It's printed as a plain number, so `+05` is printed as 5.
- Equal delays are ranked by label, in byte order. A case that's offered twice is listed twice.
- `--keep` is fixed when the store is created.
- An empty `--prefix` chooses every record that has a tally. One that matches nothing isn't an error.

### Workers, splits and phases
- Different workers' transactions interleave in any order, so a `get`, or a record that takes both
  `add` and `max`, can differ between runs. A phase's readings are printed worker by worker.
- A worker whose transaction waits doesn't run ahead, even if its later ones could run.
- A record's number, list and tally don't affect each other, but it's split as a whole.
- A conflict is another worker's update to a record while a sampled transaction is on its way to lock it. It
  never aborts the transaction. On one core there are none, so only `--split` splits. A transaction has at
  most one for each record, which counts toward a kind of update only if it does nothing else to the record.
- A record is split when, in one phase, one kind of update has `--threshold` of its sampled conflicts and more
  than half of them. By default, one transaction in 8 is sampled, and `--threshold` is 8.
- It stays split while at least two workers update it, with at least 16 updates in the phase and 16
  for each worker that waits for it. One named by `--split` always stays. Each run starts afresh.
- The joined phase between two split phases runs what the longest turn of the first fell short of `--phase`,
  and at least a sixteenth of `--phase`. With nothing to split, all phases are joined and of full length.
- The default `--phase` is worked out once as a run begins, so a resumed run can have another. It applies
  with `--split` too.

### Reports
- A report counts as printed once it's written to standard output. The store is only told so for a job's
  final report. If it can't record that, the run exits with 3, without saying that the job is complete. If
  the log loses only that entry, nothing is refused, and the report is repeated.
- A run that's refused prints no report, and leaves the stored one for the next.

### Forgetting
- `forget` names every job that it can't find. A job that's already forgotten is one of those, so repeating
  a `forget` that was interrupted after it took effect exits with 2.
- A `forget` that can't print a stored report forgets nothing. One that can't print its `is forgotten`
  lines has forgotten all of its jobs. Both exit with 4.
- An unfinished job that was forgotten is listed again as its run begins, even if that commits nothing.

### Commands beside each other
- `show`, `jobs` and `percentiles` see whole phases, with their pieces rejoined. They wait for a commit that's
  under way. They may wait until the run ends if it can't update commits.count, if that file is removed, or
  before they call a store damaged.
- If a run's changes spoil a read, the reader tries again, and the run puts off compaction until the reader
  or the job is done. So the log can grow past `--checkpoint` meanwhile.
- A `run` or `forget` only waits for readers as it begins. It does so only if their first read failed, or if
  commits.count is missing, comes from an earlier build or is behind the log, as after a kill.
- Copy a store only while no `run` or `forget` is using it, or the copy's commits.count may be ahead of its log.

### The store's files
- Printed reports and forgotten jobs' names stay in the log until it's next compacted. After that, the store
  has at most one report for each job whose last run failed. A run with nothing to commit compacts it too, if
  that's due, and so does a `forget`, by the default `--checkpoint`.
- If a sync fails and its phase can't be removed from the log either, that phase counts as committed, as
  it would after a kill. A power cut before the next `run` or `forget` may still lose it.
- commits.count counts every transaction, even a forgotten job's, and each `forget` as one more. It's written
  before each phase is reported, and synced before a job is reported complete or forgotten. A failure of
  either only prints a warning, and can leave the file behind the log, as can a power cut during a job. Until
  the next `run` or `forget`, losing the part of the log that it hasn't counted looks like a crash. The same
  goes, with no warning, if the file is damaged or missing, or is restored from the same old backup as the log.
- A log that's refused is left as it is. Removing commits.count accepts the loss of its end, which brings back
  any jobs that were forgotten there. Running the lost jobs again then makes it good. The next `run` or
  `forget` removes the broken last batch, and keeps at most 256 KB of that in commits.torn.
- Some damage is refused even without commits.count, and so can't be accepted. One kind is damage before the
  log's last batch. Another is a cut in its compacted part, and opening a log of any length can compact all
  that it has. The third is the loss of just one of its two files, unless the other is empty, as when a
  store's creation was interrupted.
- A store from an earlier build opens, but may have no commits.count, and no report to repeat. A script that
  such a build forgot is only recognized if that `forget` hadn't been compacted out of the log. In turn, a
  build refuses a store that has logged something newer than it knows, such as a report, a tally, or a
  forgotten script that has been resumed or compacted.
