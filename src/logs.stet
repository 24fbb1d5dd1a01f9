// The format of a store's write-ahead log, and how replaying it rebuilds the store.
import bytes { Bytes }
import error
import io
import server/wal
import ./scripts { Digest }
import ./stores { Batch, Store, Trace }
import ./watermarks { Watermark }
import ./worst { Keep }

pub const name = "commits"
const records_per_checkpoint_batch = 4096

// A log has one `created`, and then any of these, in the order that they happened:
// - A `batch` for each phase.
// - A `printed` once the report of a job's final phase has been printed.
// - A `forgotten` for each `forget`, with all the jobs that it named.
// - A `relisted` when a run resumes a job that was forgotten before it had finished.
//
// A checkpoint starts the log afresh, with the jobs and records in batches. If any job has been
// forgotten, an `unlisted` and the `traces` come before those.
pub type Entry =
  | created(keep: Keep)
  | batch(Batch)
  | printed(job: Text)
  | forgotten(jobs: Set<Text>)
  | unlisted(revisions: Size)
  | traces(List<(Digest, Trace)>)
  | relisted(job: Text, digest: Digest)

pub Entry is Bytes { is_saved = true }

// Makes the entry's change, whether it has just been logged or is being replayed.
pub fn Entry.apply_to(take self, edit store: Store) {
  match take self {
    :created(_) => panic("a store is created before anything is applied to it")
    :batch(batch) => store.apply(batch)
    :printed(job) => store.drop_report(job)
    :forgotten(jobs) => store.forget_jobs(jobs)
    :unlisted(revisions) => store.add_unlisted(revisions)
    :traces(traces) => for (digest, trace) in take traces { store.add_trace(digest, trace) }
    :relisted(job, digest) => store.relist(job, digest)
  }
}

// Returns false if these bytes can't be the next entry in a log.
pub fn replay_entry(edit replayed: Store?, encoded: [u8]) -> Bool {
  entry = bytes.try_decode<Entry>(encoded) else return false
  if entry is :created(keep) {
    if replayed is not none { return false }
    replayed = Store.new(keep)
  } else {
    edit store = replayed else return false
    entry.apply_to(edit store)
  }

  true
}

// Passes `put` the entries that rebuild this store.
pub fn write_checkpoint(store: Store, put: fn([u8])) {
  put(bytes.encode(Entry.created(store.keep)))
  if store.unlisted_revisions > 0 { put(bytes.encode(Entry.unlisted(store.unlisted_revisions))) }
  traces = store.traces.map((digest, trace) => (digest, copy trace))
  if not traces.is_empty() { put(bytes.encode(Entry.traces(traces))) }
  store.dump(records_per_checkpoint_batch, part => put(bytes.encode(Entry.batch(part))))
}

fn file_size(folder: Path, number: Int) -> Int? {
  stat = io.stat("{folder}/{name}.{number}") catch e {
    fail error.other("can't read {e.unquoted()}")
  }

  stat?.size
}

// Fails if just one of the log's two files is lost, which `wal` takes for no log, or makes afresh.
pub fn check_files(folder: Path, watermark: Watermark) {
  (missing, other_size) = match (file_size(folder, 0), file_size(folder, 1)) {
    (none, some(size)) => (0, size)
    (some(size), none) => (1, size)
    else => return
  }

  // An empty file by itself is what's left if a store's creation was interrupted.
  if other_size > 0 or watermark.revision > 0 {
    fail error.other("the log's file {folder}/{name}.{missing} is missing")
  }
}

// Replays the log without changing it. Fails if it falls short of the watermark, or else with
// :missing if there's no log. Returns none if the store's creation was interrupted.
pub fn replay(folder: Path, watermark: Watermark) -> Store? {
  claim if succeeds { (result?.revision else 0) >= watermark.revision }

  check_files(folder, watermark)
  var replayed: Store? = none
  wal.read(folder, name, encoded => replay_entry(edit replayed, encoded)) catch e {
    if e.cause is :missing { watermark.check(folder, 0) }
    fail e
  }

  watermark.check(folder, replayed?.revision else 0)
  replayed
}
