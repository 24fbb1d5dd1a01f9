// The terms and lemmas for the claims about a store. Nothing here runs.
part of stores

// Returns the last value that the batch gives a key, before its pieces.
pub spec fn latest(records: [(Text, Record)], key: Str, earlier: Record) -> Record {
  (owner, record) = records.last() else return earlier
  if owner == key { record } else { latest(records[..records.size - 1], key, earlier) }
}

// Says that each record has the batch's value for it, or else its earlier one, with each of its
// pieces rejoined once.
pub spec fn Store.has_records_of(self, batch: Batch, earlier: Store) -> Bool {
  every key: Text {
    every bar: Case {
      view_of(@record(key), bar)
        == view_of(latest(batch.records, key, earlier.record(key)), bar)
          .rejoined_all(batch.pieces, key, @keep)
    }
  }
}

// How many of a worker's transactions in a job are committed.
pub spec fn Store.progress(self, job: Str, worker: Str) -> Int {
  if @jobs.get(job) is some(found) { found.committed.get(worker) else 0 } else { 0 }
}

pub spec fn latest_progress(jobs: [(Text, Job)], job: Str, worker: Str, earlier: Int) -> Int {
  (name, last) = jobs.last() else return earlier
  if name == job and last.committed.get(worker) is some(count) { return count }
  latest_progress(jobs[..jobs.size - 1], job, worker, earlier)
}

// Says that each worker has the batch's count for it, or else its earlier one.
pub spec fn Store.has_progress_of(self, batch: Batch, earlier: Store) -> Bool {
  every job: Text {
    every worker: Text {
      @progress(job, worker)
        == latest_progress(batch.jobs, job, worker, earlier.progress(job, worker))
    }
  }
}

pub spec fn latest_report(jobs: [(Text, Job)], job: Str, earlier: Str?) -> Str? {
  (name, last) = jobs.last() else return earlier
  if name == job { try last.report } else { latest_report(jobs[..jobs.size - 1], job, earlier) }
}

// Says that each job has the batch's report for it, or else its earlier one.
pub spec fn Store.has_reports_of(self, batch: Batch, earlier: Store) -> Bool {
  every job: Text {
    @report(job) == latest_report(batch.jobs, job, earlier.report(job))
  }
}

// Says that the job has no report, and that no other report, record or count has changed.
pub spec fn Store.has_dropped_report(self, job: Str, earlier: Store) -> Bool {
  identical(@records, earlier.records) and every name: Text {
    @report(name) == (if name == job { none } else { earlier.report(name) })
      and every worker: Text { @progress(name, worker) == earlier.progress(name, worker) }
  }
}

// Says that just these jobs are gone, and that the others are as they were, in the same order.
pub spec fn Store.has_forgotten_jobs(self, names: Set<Text>, earlier: Store) -> Bool {
  identical(@jobs.entry_list(), earlier.jobs.entry_list().filter(job => not names.has(job.key)))
}

// How many transactions the jobs with these names have committed.
spec fn named_total(jobs: [MapEntry<Text, Job>], names: Set<Text>) -> Int {
  jobs.sum(job => if names.has(job.key) { job.value.committed.values().sum() } else { 0 })
}

// Each committed transaction belongs either to a job that's forgotten or to one that's kept.
proof fn forgotten_and_kept(jobs: Map<Text, Job>, names: Set<Text>) {
  claim every kept: Map<Text, Job> {
    if identical(kept.entry_list(), jobs.entry_list().filter(job => not names.has(job.key))) {
      named_total(jobs.entry_list(), names) + kept.values().sum(job => job.committed.values().sum())
        == jobs.values().sum(job => job.committed.values().sum())
    }
  }
}
