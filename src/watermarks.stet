// A log that has lost its end looks like one whose writer crashed. To tell them apart, a file
// beside the log says how many transactions it's known to hold.
//
// The file is written after each of the log's syncs, and is itself synced only when a job is
// complete. So a crash can leave it behind the log, or torn, but never ahead.
import error
import io
import splitmix

const file_name = "commits.count"

// The second half is a check on the first. A torn write fails it, and so does a file of zeros.
fn encode(count: Size) -> List<u8> {
  concat([u64(count).le_bytes(), (~splitmix.mix(u64(count))).le_bytes()])
}

// Contents that can't be trusted promise nothing. A Writer only replaces the file's first bytes, so
// any after those don't count.
fn decode(contents: [u8]) -> Size {
  count = Size.of(contents.le64(0) else return 0) else return 0
  if contents.starts_with(encode(count)) { count } else { 0 }
}

// Call this before reading the log, since a writer may add to both meanwhile.
pub fn read(folder: Path) -> Size {
  contents = io.read("{folder}/{file_name}") catch e {
    if e.reason is :missing | :not_folder { return 0 }
    fail error.other("can't read {e.unquoted()}")
  }

  decode(contents)
}

// Fails if the log gave fewer transactions than its watermark.
pub fn check(folder: Path, watermark: Size, found: Size) {
  claim fails == (found < watermark)

  if found < watermark {
    fail error.other(
      "the log is damaged: it has {found} of the {watermark} transactions that were committed. To go on without the rest, remove {folder}/{file_name}"
    )
  }
}

pub unique type Writer { folder: Path, file: io.File }

// Only the process that has the log open may have its Writer.
pub fn open(folder: Path) -> Writer {
  file = io.open_to_write("{folder}/{file_name}", durable: false) catch e {
    fail error.other("can't open {e.unquoted()}")
  }

  Writer { folder, file }
}

// The transactions are already durable, so a failure here mustn't fail their commit.
pub fn Writer.set(self, count: Size) {
  @file.write_at(0, encode(count)) catch e { Log.line("hotsplit: can't update {e.unquoted()}") }
}

// Makes the count outlast a power cut. It takes a new file, since once a sync of the old one has
// failed, no later sync can be trusted. As with `set`, a failure loses no transaction.
pub fn Writer.close(take self, count: Size) {
  io.save("{@folder}/{file_name}", encode(count)) catch e {
    Log.line("hotsplit: can't save {e.unquoted()}")
  }
}
