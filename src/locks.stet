// The two locks by which commands share a store. src/readers.stet tells when a reader takes each.
//
// - The store's folder. A writer keeps it locked for as long as it has the log open. A reader
//   shares the lock only when it can't otherwise trust what it has read.
// - The watermark's file. A reader shares this lock to put off compaction. A writer only takes it
//   for an instant, to find out whether any reader has it.
import error
import io
import tasks
import ./watermarks

// Returns none if another process holds it.
fn try_lock(folder: Path, shared: Bool) -> io.Lock? {
  io.lock("{folder}/", 0s, shared) catch e {
    if e.reason is :busy { return none }
    if e.reason is :missing {
      fail error.failed("there's no such folder", :missing, :system)
    }

    fail error.other("can't lock {e.unquoted()}")
  }
}

// Returns none if there's a writer. Otherwise none can begin until the lock is dropped.
pub fn keep_writers_out(folder: Path) -> io.Lock? { try_lock(folder, shared: true) }

pub fn has_writer(folder: Path) -> Bool { try_lock(folder, shared: true) is none }

// Waits for readers, but fails with :busy if there's another writer.
pub fn lock_to_write(folder: Path) -> io.Lock {
  loop {
    if take try_lock(folder, shared: false) is some(lock) { return lock }
    if has_writer(folder) { fail error.failed("the store has a writer", :busy, :system) }
    _ = tasks.sleep(1ms)
  }
}

// Asks the writer not to compact the log until the result is dropped. Returns none if it can't.
pub fn put_off_compaction(folder: Path) -> io.File? {
  file = io.open("{folder}/{watermarks.file_name}") catch _ { return none }
  file.lock(0s, shared: true) catch _ { return none }
  file
}

pub fn is_compaction_put_off(watermark_writer: watermarks.Writer) -> Bool {
  {
    watermark_writer.file.lock(0s)
    watermark_writer.file.unlock()
  } catch e {
    return e.reason is :busy
  }

  false
}
