# Notes

## Open questions about the spec
None.

## Rules that must always hold
1. A rejoined record is exactly what applying each committed operation once would have made it.
2. A commit that was reported is never lost, and none is applied twice, whenever the program is
   killed or the power fails, even during a rejoin.
3. Nobody reads a record while it's split. The transaction waits for the joined phase, and then runs.
4. A record is split for only one kind of operation at a time. Any other kind waits like a read.
5. A transaction is seen whole or not at all, and each worker's take effect in the script's order.
6. Every record that's split is reported, with the reason.
7. Once a job is reported complete, every one of its readings and splits has been printed at least once,
   however often it was interrupted.
8. A report is only ever of a phase that was committed, and repeating it never changes a record or a
   reading.
9. A percentile is never below the true delay of its rank, and never more than 1% above it. Counts, `max`
   and `over` are exact.
10. The same committed delays give the same figures, however they were divided among workers, pieces,
    jobs or pooled records, and whenever a run was killed.
11. Forgetting a job changes no record, and no other job.
12. Once a job is reported forgotten, no kill or power cut brings it back. An interrupted `forget` has
    forgotten all of its jobs or none.
13. The same script never counts twice in a store, whatever was forgotten or interrupted in between.
14. What `show`, `jobs` and `percentiles` print was committed, and includes every phase reported before
    they began.
15. A sound store is never called damaged or missing.

## Other rules
- A worker whose transaction waits doesn't run ahead, even if its later ones could run.
- A script whose job was forgotten by an earlier build is only recognized if that `forget` hadn't been
  compacted out of the log.
- An unfinished job that was forgotten is listed again as its run begins, even if that commits nothing.
- A log that has lost its end is refused until the user accepts the loss, since old totals would
  otherwise pass for current ones.
- A job's name belongs to the exact text of its script, comments included, until the job is forgotten.
  Another script with that name is refused. A script with no transactions doesn't claim its name.
- A script with a bad line, or one that isn't UTF-8, is refused whole, before the store is opened.
- Keys, labels and names are single printable words. A key or a label has no `;`, and a worker's
  name no `:`, nor a `#` at its start, which would make the line a comment. N is a whole number of 64
  bits, and may be negative, except in a `tally`.
- Equal delays are ranked by label, in byte order. A case that's offered twice is listed twice.
- A tally takes room for each rounded delay that it has seen, and not for each delay. A job without
  `tally` isn't noticeably slower or larger than it was before there were tallies.
- A record's number, list and tally don't affect each other, but it's split as a whole. So while it's
  split for `tally`, an `add` to it waits.
- `--over N` is read like a script's N, and printed as a plain number, so `+05` is printed as 5. The
  64-bit limit is signed, so the largest N is 9220000000000000000.
- An empty `--prefix` chooses every record that has a tally. One that matches nothing isn't an error.
- By default, one transaction in 8 is sampled, and `--threshold` is 8.
- `--keep` is fixed when the store is created.
- Different workers' transactions interleave in any order, so a `get`, or a record that takes both
  `add` and `max`, can differ between runs. A phase's readings are printed worker by worker.
- A conflict is another worker's update to a record while a sampled transaction is on its way to lock
  it. It never aborts the transaction. On one core there are none, so only `--split` splits.
- A transaction has at most one conflict for each record. That counts toward a kind of update only if
  the transaction does nothing else to the record.
- A record is split when, in one phase, one kind of update has `--threshold` of its sampled conflicts
  and more than half of them.
- It stays split while at least two workers update it, with at least 16 updates in the phase and 16
  for each worker that waits for it. One named by `--split` always stays. Each run starts afresh.
- Phases are measured in transactions, not time. In a split phase, each worker runs up to `--phase`.
  If another is due, the joined phase between them runs what the longest turn fell short of that, and
  at least a sixteenth of it. With nothing to split, all phases are joined and of full length.
- The default `--phase` is worked out once, from what's left as a run begins, so a resumed run can have
  another. It applies with `--split` too.
- A report counts as printed once it's written to standard output. The store is only told so for a
  job's final report, so after any failure the next run may repeat one that was printed in full.
- If the store can't record that the final report was printed, the run exits with 3, without saying that
  the job is complete. If the log loses only that entry, nothing is refused, and the report is repeated.
- A run that's refused prints no report, and leaves the stored one for the next.
- Printed reports stay in the log until it's next compacted. After that, the store has at most one report
  for each job whose last run failed. A run with nothing to commit compacts it too, if that's due.
- A store from before reports were logged has none to repeat. Once a run has logged one, the program of
  that time can't open the store. Nor can a program from before tallies, once one has been logged, or one
  from before forgotten scripts were recognized, once one has been resumed or compacted.
- Only one `run` or `forget` can use a store at a time, and a second fails without waiting for it. `show`,
  `jobs` and `percentiles` work beside it, see whole phases with their pieces rejoined, and sync the store
  before they print.
- Those three wait for a commit that's under way. If the run can't update commits.count, or that file is
  removed, they may wait until the run ends. They also do that before they call a store damaged.
- If a run's changes spoil a read, the reader tries again, and the run puts off compaction until the reader
  or the job is done. So the log can grow past `--checkpoint` meanwhile.
- A `run` or `forget` only waits for readers as it begins, and only if they're reading a store whose
  commits.count is behind its log, as after a kill, is missing or comes from an earlier build, or if their
  first read failed.
- If a sync fails and its phase can't be removed from the log either, that phase counts as committed, as
  it would after a kill. A power cut before the next `run` or `forget` may still lose it.
- `forget` names every job that it can't find. A job that's already forgotten is one of those, so repeating
  a `forget` that was interrupted after it took effect exits with 2.
- A `forget` that can't print a stored report forgets nothing. One that can't print its `is forgotten`
  lines has forgotten all of its jobs. Both exit with 4.
- A forgotten job's name stays in the log until it's next compacted. `forget` compacts it too, if that's
  due by the default `--checkpoint`.
- commits.count goes on counting a forgotten job's transactions, and counts each `forget` as one more. So a
  log that has lost a `forget` is refused too, and accepting that loss brings its jobs back.
- A log that has lost just one of its two files is refused even without commits.count, unless the other
  is empty, as when a store's creation was interrupted.
- A log that's damaged, cut off or missing is refused if it lacks a transaction that the store's file
  commits.count has counted. Removing that file accepts the loss of the log's end, and running the jobs
  again then makes it good. Damage before the log's last batch, and a cut in its compacted part, are
  refused even without that file. Opening a log can rewrite it, however short it is, and all that it had
  then counts as compacted. So the loss of a log's end can't always be accepted.
- commits.count is written before each phase is reported, and synced before a job is reported complete or
  forgotten. A failure of either only prints a warning. After that, or a power cut during a job, it can be
  behind, and a store from before it existed has none. Until the next `run` or `forget`, losing the part of
  the log that it hasn't counted looks like a crash. The same goes if the file itself is damaged or lost,
  or is restored from the same old backup as the log, and no warning is printed for those.
- A log that's refused is left as it is. Once its loss is accepted, the next `run` or `forget` removes
  its broken last batch, and keeps at most 256 KB of that in commits.torn.
- Copy a store only while no `run` or `forget` is using it, or the copy's commits.count may be ahead of its log.
