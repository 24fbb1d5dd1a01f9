// What a store holds in memory. It changes by applying a whole batch, dropping a printed report,
// forgetting jobs or listing one again. Each is done in the same way whether it has just been
// committed or is being replayed from the log.
part stores_proofs

import bytes { Bytes }
import ./records { Piece, Record }
import ./scripts { Digest }
import ./tallies { Tally }
import ./views { view_of }
import ./worst { Case, Keep }

// How far a script has got. `committed` counts each worker's transactions, from its first.
pub data Job {
  digest: Digest,
  total: Size,
  committed: Map<Text, Size> = Map(),
  report: Text? = none,  // This is the report of its last phase, until that has been printed.
}

pub fn Job.committed_count(self) -> Int { @committed.values().sum() }

// Takes the counts and the report that `progress` has, and returns how many transactions that adds.
fn Job.advance(edit self, progress: Job) -> Int {
  claim result == @committed.values().sum() - (old @committed).values().sum()
  claim @report == progress.report
  claim every worker: Text {
    @committed.get(worker) == (progress.committed.get(worker) else (old @committed).get(worker))
  }

  var added = 0
  for worker, count in progress.committed {
    added += count - (@committed.get(worker) else 0)
    @committed[worker] = count
  }

  @report = progress.report
  added
}

// What a store keeps of a forgotten job, so that its script can't count twice.
pub type Trace = finished | unfinished(Job)

fn Job.trace(self) -> Trace {
  if @committed_count() == @total { :finished } else { :unfinished(Job { ..self, report: none }) }
}

// What one phase committed. The jobs' counts and reports travel with the changes, so that a crash
// can't separate them.
pub data Batch {
  jobs: List<(Text, Job)> = [],        // Each lists only the workers that had a turn.
  records: List<(Text, Record)> = [],  // These are the new values of records that weren't split.
  pieces: List<(Text, Piece)> = [],
}

pub Batch is Bytes

pub type Store {
  pub readonly keep: Keep,
  pub readonly records: Map<Text, Record> = Map(),
  pub readonly jobs: Map<Text, Job> = Map(),
  pub readonly traces: Map<Digest, Trace> = Map(),
  // This goes up by one for each transaction and for each `forget`. It never goes down, so a
  // watermark can rely on it.
  pub readonly revision: Size = 0,
  // These are the ones that no job has: those of forgotten jobs, and of each `forget` itself.
  pub readonly unlisted_revisions: Size = 0,
}
  claim @revision == @unlisted_revisions + @jobs.values().sum(job => job.committed.values().sum())

pub fn Store.new(keep: Keep) -> Store { Store { keep } }

pub fn Store.record(self, key: Str) -> Record { @records.get(key) else Record {} }

pub fn Store.tally(self, key: Str) -> read Tally? { (try (try @records.get(key)).tally).value }

// Returns the report of the job's last phase, if it may not have been printed.
pub fn Store.report(self, job: Str) -> Str? { try (try @jobs.get(job)).report }

pub fn Store.drop_report(edit self, job: Str) {
  claim @has_dropped_report(job, old self)

  if edit @jobs.get(job) is some(found) { found.report = none }
}

// Returns how many transactions these jobs have committed between them.
fn Store.committed_by(self, names: Set<Text>) -> Int {
  claim result == named_total(@jobs.entry_list(), names)

  @jobs.map((name, job) => if names.has(name) { job.committed_count() } else { 0 }).sum()
}

// Removes these jobs and their reports, and keeps their traces. That's a revision itself.
pub fn Store.forget_jobs(edit self, names: Set<Text>) {
  claim @has_forgotten_jobs(names, old self)
  claim every name in names { not @jobs.has(name) }
  claim identical(@records, old @records) and @keep == old @keep
  claim @revision == old @revision + 1

  // Each of their scripts leaves a trace, and no earlier trace is dropped.
  claim every name in names {
    if (old @jobs).get(name) is some(job) { @traces.has(job.digest) }
  }

  claim every digest, _ in old @traces { @traces.has(digest) }

  for name in names {
    if @jobs.get(name) is some(job) { @traces[job.digest] = job.trace() }
  }

  proof forgotten_and_kept(@jobs, names)
  @unlisted_revisions += @committed_by(names) + 1
  @revision += 1
  @jobs.retain((name, _) => not names.has(name))
}

// Returns the trace that a run of this script goes by. It has none while a job has its name.
pub fn Store.trace(self, name: Str, digest: Digest) -> read Trace? {
  if @jobs.has(name) { none } else { @traces.get(digest) }
}

// Lists a job again, last, if it was forgotten before it had finished.
pub fn Store.relist(edit self, name: Str, digest: Digest) {
  claim identical(@records, old @records) and @revision == old @revision
  claim if (old self).trace(name, digest) is some(:unfinished(job)) { @jobs.get(name) == job }

  some(:unfinished(found)) = @trace(name, digest) else return
  job = copy found
  @traces.swap_remove(digest)
  @unlisted_revisions -= job.committed_count()
  @jobs[name] = job
}

// This and `add_unlisted` restore from a checkpoint what forgotten jobs have left behind.
pub fn Store.add_trace(edit self, digest: Digest, take trace: Trace) { @traces[digest] = trace }

pub fn Store.add_unlisted(edit self, revisions: Size) {
  @unlisted_revisions += revisions
  @revision += revisions
}

pub fn Store.apply(edit self, take batch: Batch) {
  claim @keep == old @keep and @unlisted_revisions == old @unlisted_revisions
  claim @has_records_of(old batch, old self)
  claim @has_progress_of(old batch, old self)
  claim @has_reports_of(old batch, old self)

  Batch { jobs, records, pieces } = take batch
  for at, (key, record) in take records {
    invariant every other: Text {
      identical(@record(other), latest((old batch).records[..at], other, (old self).record(other)))
    }

    @records[key] = record
  }

  spec replaced = self
  for at, (key, piece) in pieces {
    invariant every other: Text {
      every bar: Case {
        view_of(@record(other), bar)
          == view_of(replaced.record(other), bar).rejoined_all(pieces[..at], other, @keep)
      }
    }

    @records.get_or_insert(key, Record {}).rejoin(piece, @keep)
  }

  for at, (name, progress) in jobs {
    invariant every other: Text {
      every worker: Text {
        @progress(other, worker)
          == latest_progress(jobs[..at], other, worker, (old self).progress(other, worker))
      }
    }

    invariant every other: Text {
      @report(other) == latest_report(jobs[..at], other, (old self).report(other))
    }

    edit job = @jobs.get_or_insert(name, Job {
      digest: progress.digest,
      total: progress.total,
      report: none,
    })

    @revision += job.advance(progress)
  }
}

// Passes `put` the batches that rebuild this store's jobs and records. They're small, so that a
// checkpoint doesn't need a second copy of the store in memory.
pub fn Store.dump(self, records_per_batch: Size, put: fn(Batch)) {
  var batch = Batch { jobs: @jobs.map((name, job) => (copy name, copy job)) }
  for key, record in @records {
    batch.records.push((key, record))
    if batch.records.size >= records_per_batch { put(replace(edit batch, Batch {})) }
  }

  put(batch)
}
