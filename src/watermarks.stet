// The watermark is a file beside the log, which says how far the log is known to be committed. It
// has two uses:
// - A log that has lost its end looks like one whose writer crashed, but falls short of it.
// - A reader can tell from it whether the entries that it has read are committed.
//
// The file has three parts, which are the fields of `Watermark`. It's written after each change has
// been synced to the log, and is itself synced only as a `run` or `forget` completes. So a crash
// can leave it behind the log, or torn, but never ahead. src/locks.stet also uses the file as a
// lock.
import error
import io
import splitmix
import ./stores { Store }

pub const file_name = "commits.count"

// A part is 0 if the file lacks it, as one from an earlier build lacks all but the first.
pub data Watermark {
  revision: Size = 0,
  jobs: Size = 0,    // This is how many are listed.
  writer: Size = 0,  // This is the Writer's id, from its first commit until it's closed.
}

// Says that the store has no change that came after this was written. Every change that a reader
// can see either raises the revision, or leaves it and lists one more job.
pub fn Watermark.covers(self, store: Store) -> Bool {
  (store.revision, store.jobs.size) <= (@revision, @jobs)
}

pub fn Watermark.has_writer_of(self, other: Watermark) -> Bool {
  @writer != 0 and @writer == other.writer
}

// Fails if the log gave an earlier revision than this. Users never meet that word, so the message
// counts each `forget` as a transaction.
pub fn Watermark.check(self, folder: Path, log_revision: Size) {
  claim fails == (log_revision < @revision)

  if log_revision < @revision {
    fail error.other(
      "the log is damaged: it has {log_revision} of the {@revision} transactions that were committed. To go on without the rest, remove {folder}/{file_name}"
    )
  }
}

const part_size = 16

// The second half is a check on the first. A torn write fails it, and so does a file of zeros.
fn encode_part(value: Size) -> List<u8> {
  concat([u64(value).le_bytes(), (~splitmix.mix(u64(value))).le_bytes()])
}

// A part that can't be trusted is 0, which promises nothing.
fn decode_part(part: [u8]) -> Size {
  value = Size.of(part.le64(0) else return 0) else return 0
  if part.starts_with(encode_part(value)) { value } else { 0 }
}

fn contents_for(store: Store, writer: Size) -> List<u8> {
  concat([encode_part(store.revision), encode_part(store.jobs.size), encode_part(writer)])
}

// Call this before reading the log, since a writer may add to both meanwhile.
pub fn read(folder: Path) -> Watermark {
  // `io.read` would fail if a writer kept changing the file. Here the parts' checks see to that.
  // A Writer only replaces the file's first bytes, so any after those are left unread.
  var contents = [u8(0); 3 * part_size]
  _ = io.open("{folder}/{file_name}").read_at(0, edit contents) catch e {
    if e.reason is :missing | :not_folder { return Watermark {} }
    fail error.other("can't read {e.unquoted()}")
  }

  parts = contents.chunks(part_size).map(part => decode_part(part))
  Watermark { revision: parts[0], jobs: parts[1], writer: parts[2] }
}

pub unique type Writer { folder: Path, pub readonly file: io.File, id: Size }

// The transactions are already durable, so a failure here mustn't fail their commit.
fn overwrite(file: io.File, contents: [u8]) {
  file.write_at(0, contents) catch e { Log.line("hotsplit: can't update {e.unquoted()}") }
}

// An id is random so that a reader can tell one writer from the next, and is never 0, which means
// that there's none. The range keeps it within a Size.
fn new_writer_id() -> Size { 1 + Random.below(1 << 55) }

// Only the process that has the log open may have its Writer.
pub fn open(folder: Path, recovered: Store) -> Writer {
  file = io.open_to_write("{folder}/{file_name}", durable: false) catch e {
    fail error.other("can't open {e.unquoted()}")
  }

  // The last run may have died between a commit and its watermark.
  overwrite(file, contents_for(recovered, writer: 0))
  Writer { folder, file, id: new_writer_id() }
}

pub fn Writer.set(self, store: Store) { overwrite(@file, contents_for(store, @id)) }

// Makes the watermark outlast a power cut. It takes a new file, since once a sync of the old one
// has failed, no later sync can be trusted. As with `set`, a failure loses no transaction.
pub fn Writer.close(take self, store: Store) {
  io.save("{@folder}/{file_name}", contents_for(store, writer: 0)) catch e {
    Log.line("hotsplit: can't save {e.unquoted()}")
  }
}
