import system { FakeDisk }

with Fs, Disk, FileInfo, FileControl = FakeDisk.new()

fn add_to_total(edit database: Database, amount: Int) {
  database.commit(Batch { pieces: [("total", :sum(amount))] })
}

// The log's files grow in large steps, so their size says little about a short log.
fn entries_in_log() -> Int {
  var count = 0
  wal.read("db", log_name, _ => {
    count += 1
    true
  })

  count
}

test "pieces are rejoined once, both live and from the log" {
  var database = open("db", 3)
  add_to_total(edit database, 5)
  add_to_total(edit database, 6)
  expect database.store.record("total").number == 11
  expect read("db") == database.store
}

test "checkpoints keep the log small, and lose nothing" {
  var database = open("db", 3)
  database.set_checkpoint_size(100)
  for _ in 0..300 {
    add_to_total(edit database, 1)
    database.checkpoint_if_due()
  }

  expect entries_in_log() < 10
  expect read("db") == database.store and database.store.record("total").number == 300
}

test "a batch that can't be logged isn't applied" {
  var database = open("db", 3)
  add_to_total(edit database, 5)
  Disk.write_at.answer_next(:failed(:full))
  expect add_to_total(edit database, 6) fails error.Error { .. }
  expect database.store.record("total").number == 5
  expect read("db") == database.store
}

test "a log begins with its one `created`, and holds nothing unknown" {
  var replayed: Store? = none
  expect not replay(edit replayed, bytes.encode(Entry.batch(Batch {})))
  expect replay(edit replayed, bytes.encode(Entry.created(3)))
  expect not replay(edit replayed, bytes.encode(Entry.created(3)))
  expect not replay(edit replayed, "junk")
}

test "a watermark that can't be read isn't taken for a missing one" {
  open("db", 3).close()
  Fs.denied = ["db/commits.count"]
  expect read("db") fails error.Error { .. }
}
