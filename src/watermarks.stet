// A log that has lost its end looks like one whose writer crashed. To tell them apart, a file
// beside the log says which revision of the store it's known to hold.
//
// The file is written after each of the log's syncs, and is itself synced only when a job is
// complete. So a crash can leave it behind the log, or torn, but never ahead. That also tells a
// reader which of the log's entries have been committed.
import error
import io
import splitmix
import ./stores { Store }

pub const file_name = "commits.count"

// A part is 0 if the file lacks it, as one from an earlier build lacks all but the first.
pub data Watermark {
  revision: Size = 0,
  jobs: Size = 0,    // This is how many are listed.
  writer: Size = 0,  // This is the Writer's id, from its first commit until it's closed.
}

// Says that the store has no change that came after this was written. Every change that a reader
// can see either raises the revision, or leaves it and lists one more job.
pub fn Watermark.covers(self, store: Store) -> Bool {
  (store.revision, store.jobs.size) <= (@revision, @jobs)
}

pub fn Watermark.has_writer_of(self, other: Watermark) -> Bool {
  @writer != 0 and @writer == other.writer
}

// Fails if the log gave an earlier revision than this. Users never meet that word, so the message
// counts each `forget` as a transaction.
pub fn Watermark.check(self, folder: Path, found: Size) {
  claim fails == (found < @revision)

  if found < @revision {
    fail error.other(
      "the log is damaged: it has {found} of the {@revision} transactions that were committed. To go on without the rest, remove {folder}/{file_name}"
    )
  }
}

const part_size = 16

// The second half is a check on the first. A torn write fails it, and so does a file of zeros.
fn encode(count: Size) -> List<u8> {
  concat([u64(count).le_bytes(), (~splitmix.mix(u64(count))).le_bytes()])
}

// Contents that can't be trusted promise nothing. A Writer only replaces the file's first bytes, so
// any after those don't count.
fn decode(contents: [u8]) -> Size {
  count = Size.of(contents.le64(0) else return 0) else return 0
  if contents.starts_with(encode(count)) { count } else { 0 }
}

fn contents_for(store: Store, writer: Size) -> List<u8> {
  concat([encode(store.revision), encode(store.jobs.size), encode(writer)])
}

// Call this before reading the log, since a writer may add to both meanwhile.
pub fn read(folder: Path) -> Watermark {
  // `io.read` would fail if a writer kept changing the file. Here the parts' checks see to that.
  var contents = [u8(0); 3 * part_size]
  _ = io.open("{folder}/{file_name}").read_at(0, edit contents) catch e {
    if e.reason is :missing | :not_folder { return Watermark {} }
    fail error.other("can't read {e.unquoted()}")
  }

  parts = contents.chunks(part_size).map(part => decode(part))
  Watermark { revision: parts[0], jobs: parts[1], writer: parts[2] }
}

pub unique type Writer { folder: Path, pub readonly file: io.File, id: Size }

// The transactions are already durable, so a failure here mustn't fail their commit.
fn overwrite(file: io.File, contents: [u8]) {
  file.write_at(0, contents) catch e { Log.line("hotsplit: can't update {e.unquoted()}") }
}

// Only the process that has the log open may have its Writer.
pub fn open(folder: Path, recovered: Store) -> Writer {
  file = io.open_to_write("{folder}/{file_name}", durable: false) catch e {
    fail error.other("can't open {e.unquoted()}")
  }

  // The last run may have died between a commit and its watermark.
  overwrite(file, contents_for(recovered, writer: 0))
  Writer { folder, file, id: 1 + Random.below(1 << 55) }
}

pub fn Writer.set(self, store: Store) { overwrite(@file, contents_for(store, @id)) }

// Makes the count outlast a power cut. It takes a new file, since once a sync of the old one has
// failed, no later sync can be trusted. As with `set`, a failure loses no transaction.
pub fn Writer.close(take self, store: Store) {
  io.save("{@folder}/{file_name}", contents_for(store, writer: 0)) catch e {
    Log.line("hotsplit: can't save {e.unquoted()}")
  }
}
