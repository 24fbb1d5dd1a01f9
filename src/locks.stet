// A writer keeps the store's folder locked for as long as it has the log open. A reader shares that
// lock only when it can't otherwise trust what it has read.
import error
import io
import tasks

// Returns none if another process holds it.
fn try_lock(folder: Path, shared: Bool) -> io.Lock? {
  io.lock("{folder}/", 0s, shared) catch e {
    if e.reason is :busy { return none }
    if e.reason is :missing {
      fail error.failed("there's no such folder", :missing, :system)
    }

    fail error.other("can't lock {e.unquoted()}")
  }
}

// Returns none if there's a writer. Otherwise none can begin until the lock is dropped.
pub fn keep_writers_out(folder: Path) -> io.Lock? { try_lock(folder, shared: true) }

pub fn has_writer(folder: Path) -> Bool { try_lock(folder, shared: true) is none }

// Waits for readers, but fails with :busy if there's another writer.
pub fn lock_to_write(folder: Path) -> io.Lock {
  loop {
    if take try_lock(folder, shared: false) is some(lock) { return lock }
    if has_writer(folder) { fail error.failed("the store has a writer", :busy, :system) }
    _ = tasks.sleep(1ms)
  }
}
