// What a store holds. It changes only by whole batches, in the same way whether a batch has just
// been committed or is being replayed after a crash.
import bytes { Bytes }
import ./records { Piece, Record }
import ./worst { Keep }

// How far a script has got. `committed` counts each worker's transactions, from its first.
pub data Job { digest: [u8; 32], total: Size, committed: Map<Text, Size> = Map() }

pub fn Job.committed_count(self) -> Int { @committed.values().sum() }

// What one phase committed. The jobs' counts travel with the changes, so that a crash can't
// separate them.
pub data Batch {
  jobs: List<(Text, Job)> = [],        // Each lists only the workers that had a turn.
  records: List<(Text, Record)> = [],  // These are the new values of records that weren't split.
  pieces: List<(Text, Piece)> = [],
}

pub Batch is Bytes

pub type Store {
  pub readonly keep: Keep,
  pub readonly records: Map<Text, Record> = Map(),
  pub readonly jobs: Map<Text, Job> = Map(),
  pub readonly committed: Size = 0,  // This counts the transactions of all the jobs.
}

pub fn Store.new(keep: Keep) -> Store { Store { keep } }

pub fn Store.record(self, key: Str) -> Record { @records.get(key) else Record {} }

pub fn Store.apply(edit self, take batch: Batch) {
  Batch { jobs, records, pieces } = take batch
  for (key, record) in take records { @records[key] = record }
  for (key, piece) in pieces { @records.get_or_insert(key, Record {}).rejoin(piece, @keep) }
  for (name, progress) in jobs {
    edit job = @jobs.get_or_insert(name, Job { digest: progress.digest, total: progress.total })
    for worker, count in progress.committed {
      @committed += count - (job.committed.get(worker) else 0)
      job.committed[worker] = count
    }
  }
}

// Passes `put` the batches that rebuild this store. They're small, so that a checkpoint doesn't
// need a second copy of the store in memory.
pub fn Store.dump(self, records_per_batch: Size, put: fn(Batch)) {
  var batch = Batch { jobs: @jobs.map((name, job) => (copy name, copy job)) }
  for key, record in @records {
    batch.records.push((key, record))
    if batch.records.size >= records_per_batch { put(replace(edit batch, Batch {})) }
  }

  put(batch)
}
