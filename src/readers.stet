// Reads a store for `show`, `percentiles` and `jobs`, while a `run` or `forget` may be writing it.
//
// A writer locks the store's folder. For each change, it appends an entry to the log, syncs the
// log, and then updates the watermark. Now and then it compacts the log. So a reader that just
// replayed the log could see an entry whose sync is about to fail, or take a compaction for damage.
// Nor can a reader lock first, since a writer that's under way must never wait. It does this:
//
// 1. It reads the watermark and replays the log, with no lock. The store that it gets is committed
//    if the watermark covers it, or comes to while the same writer is at work.
// 2. Otherwise it tries to lock writers out. If it can, nothing is changing, so it replays the log
//    again, and that settles it. Only this replay can find a store damaged or missing.
// 3. If a writer has the lock, it goes back to 1. Once a replay has failed, it has the writer put
//    off compaction during each later try.
// 4. Last, it syncs the store.
//
// src/locks.stet has the locks, and src/watermarks.stet has the watermark's file.
import error
import io
import tasks
import ./locks
import ./logs
import ./stores { Store }
import ./watermarks

// This is step 1. It waits until the last entry that it read is committed, and returns none if it
// can't learn that, as when the writer fails or has been killed. Its own failure may be the
// writer's doing, and says nothing about the store.
fn try_without_lock(folder: Path) -> Store? {
  claim if succeeds and result is some(store) {
    any watermarks.read(_) returned watermark { store.revision >= watermark.revision }
      and last watermarks.read(_) returned latest
      and latest.covers(store)
  }

  watermark = watermarks.read(folder)
  store = try logs.replay(folder, watermark)
  if watermark.covers(store) { return store }
  loop {
    // A later writer may have committed something else in that entry's place.
    latest = watermarks.read(folder)
    if latest != watermark and not latest.has_writer_of(watermark) { return none }
    if latest.covers(store) { return store }
    if not locks.has_writer(folder) { return none }
    _ = tasks.sleep(1ms)
  }
}

// This is steps 1 to 3.
fn retry_until_settled(folder: Path) -> Store? {
  // Beside a writer, a sound store can look damaged or missing. So only this lock can settle that.
  claim if fails or result is none {
    locks.keep_writers_out failed
      or any locks.keep_writers_out(_) returned lock { lock is not none }
  }

  claim before logs.replay(_, watermark) {
    last watermarks.read(_) returned latest and watermark == latest
  }

  claim if succeeds {
    last logs.replay(_, watermark) returned _ and (result?.revision else 0) >= watermark.revision
  }

  claim if succeeds {
    any watermarks.read(_) returned watermark { (result?.revision else 0) >= watermark.revision }
  }

  var has_failed = false
  loop {
    // Without this, a slow reader might never get through the log between two compactions.
    _reprieve = if has_failed { locks.put_off_compaction(folder) } else { none }
    confirmed = try_without_lock(folder) catch _ {
      has_failed = true
      none
    }

    if confirmed is not none { return confirmed }

    // With no writer, the log has just what the next one will recover.
    if take locks.keep_writers_out(folder) is some(_lock) {
      return logs.replay(folder, watermarks.read(folder))
    }

    _ = tasks.sleep(1ms)
  }
}

// Returns what's committed, and changes nothing. Like `logs.replay`, it fails with :missing or
// returns none if there's no store.
pub fn read_and_sync(folder: Path) -> Store? {
  claim if succeeds { io.sync_tree returned _ }
  claim if succeeds {
    any watermarks.read(_) returned watermark { (result?.revision else 0) >= watermark.revision }
  }

  store = retry_until_settled(folder)

  // A writer may have been killed before a sync, and what's returned has to outlast a power cut.
  io.sync_tree(folder) catch e { fail error.other("can't sync {e.unquoted()}") }
  store
}
