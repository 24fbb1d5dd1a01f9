// A store that's open for writing. Each change goes to the log before it's applied in memory.
// src/readers.stet tells how other commands read the store meanwhile.
import bytes
import error
import io
import server/wal
import ./locks
import ./logs { Entry }
import ./scripts { Digest }
import ./stores { Batch, Store }
import ./watermarks { Watermark }
import ./worst { Keep }

// Only one process at a time can have a folder's Database open.
pub unique type Database {
  pub readonly store: Store,
  log: wal.BlockingLog,
  watermark_writer: watermarks.Writer,
  lock: io.Lock,
}

// What `open` does if the folder has no store. To refuse is to fail with :missing, having written
// nothing.
pub type IfMissing = create(keep: Keep) | refuse

// Recovers the store that's in the folder.
pub fn open(folder: Path, if_missing: IfMissing) -> Database {
  claim before watermarks.read(_) { locks.lock_to_write returned _ }
  claim before wal.open_blocking(_, _, _) {
    if_missing is :create(_) or logs.replay returned some(_)
  }

  claim if succeeds { wal.BlockingLog.is_ok returned true }
  claim if succeeds {
    any watermarks.read(_) returned watermark { result.store.revision >= watermark.revision }
  }

  if if_missing is :create(_) { make_folder(folder) }
  lock = locks.lock_to_write(folder)
  watermark = watermarks.read(folder)
  keep = inspect_log(folder, watermark, if_missing)
  recover(folder, lock, keep, watermark)
}

fn make_folder(folder: Path) {
  (if not io.exists(folder) { io.make_private_folders(folder) }) catch e {
    fail error.other("can't make {e.unquoted()}")
  }
}

// Opening a log creates it, or discards its broken end, so one that's to be refused has to be found
// first. Returns the `keep` to use if the log is then empty.
fn inspect_log(folder: Path, watermark: Watermark, if_missing: IfMissing) -> Keep {
  match if_missing {
    :create(keep) => {
      // No log falls short of a watermark of 0, so that spares a replay.
      if watermark.revision > 0 {
        _ = logs.replay(folder, watermark)
      } else {
        logs.check_files(folder, watermark)
      }

      keep
    }
    :refuse => {
      logs.replay(folder, watermark)?.keep
        else fail error.failed("the store's creation was interrupted", :missing, :system)
    }
  }
}

fn recover(folder: Path, take lock: io.Lock, keep: Keep, watermark: Watermark) -> Database {
  var replayed: Store? = none
  var log = wal.open_blocking(folder, logs.name, entry => logs.replay_entry(edit replayed, entry))

  // Otherwise a power failure could undo commits that were just replayed.
  if not log.is_ok() {
    fail error.other("there's no room on the disk to recover the log")
  }

  watermark.check(folder, replayed?.revision else 0)
  if replayed is none { log.append(bytes.encode(Entry.created(keep))) }
  store = replayed else Store.new(keep)
  watermark_writer = watermarks.open(folder, store)
  Database { store, log, watermark_writer, lock }
}

// The log is compacted once it has grown by this much, or by the store's size if that's more.
pub fn Database.set_checkpoint_size(edit self, size: Size) { @log.set_checkpoint_size(size) }

// Every change that a reader can see is made here, in the order that readers rely on.
fn Database.log_and_apply(edit self, take entry: Entry) {
  @log.append(bytes.encode(entry))
  entry.apply_to(edit @store)
  @watermark_writer.set(@store)
}

// Makes the batch durable, and only then applies it, which rejoins its pieces. So a kill during the
// rejoin loses nothing but memory, and the next `open` rejoins the same pieces from the log.
pub fn Database.commit(edit self, take batch: Batch) {
  claim before Store.apply(_, applied) {
    wal.BlockingLog.append(_, bytes.encode(Entry.batch(applied))) returned _
  }

  claim before watermarks.Writer.set(_, _) { wal.BlockingLog.append returned _ }
  claim if succeeds { @store.has_records_of(old batch, old @store) }
  claim if succeeds { @store.has_progress_of(old batch, old @store) }
  claim if succeeds { @store.has_reports_of(old batch, old @store) }
  claim @store.keep == old @store.keep
  claim if succeeds { wal.BlockingLog.append returned _ } else { identical(@store, old @store) }

  @log_and_apply(:batch(batch))
}

// Drops a report that has been printed. Only a job's final one costs a sync, since in the log any
// other is replaced by the job's next batch.
pub fn Database.drop_report(edit self, job: Str, is_final: Bool) {
  claim if succeeds { @store.has_dropped_report(job, old @store) }
  claim if succeeds and is_final {
    wal.BlockingLog.append(_, bytes.encode(Entry.printed(job))) returned _
  }

  if is_final { @log.append(bytes.encode(Entry.printed(job))) }
  @store.drop_report(job)
}

// The jobs go in one entry, so that a crash can't forget only some of them.
pub fn Database.forget_jobs(edit self, names: Set<Text>) {
  claim wal.BlockingLog.append.calls.size <= 1
  claim if succeeds {
    wal.BlockingLog.append(_, bytes.encode(Entry.forgotten(names))) returned _
      and @store.has_forgotten_jobs(names, old @store)
  } else {
    identical(@store, old @store)
  }

  claim identical(@store.records, old @store.records)
  claim before watermarks.Writer.set(_, _) { wal.BlockingLog.append returned _ }

  @log_and_apply(:forgotten(names))
}

// Lists a forgotten job again, so that it can be resumed.
pub fn Database.relist(edit self, job: Str, digest: Digest) {
  @log_and_apply(:relisted(job, digest))
}

// Call this after dropping a report, or the checkpoint keeps a copy of it. If the job has more
// phases to come, a reader can put the checkpoint off.
pub fn Database.checkpoint_if_due(edit self, has_more_phases: Bool = false) {
  claim identical(@store, old @store)

  if has_more_phases and locks.is_compaction_put_off(@watermark_writer) { return }
  @log.checkpoint_if_due(put => logs.write_checkpoint(@store, put))
}

// Makes the watermark durable, since there may be no later run to make up for its loss.
pub fn Database.close(take self) { (take @watermark_writer).close(@store) }
