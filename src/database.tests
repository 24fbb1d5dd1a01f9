import system { FakeDisk }
import ./readers { read_and_sync }
import ./stores { Job }

with Fs, Disk, FileInfo, FileControl = FakeDisk.new()

fn add_to_total(edit database: Database, amount: Int) {
  database.commit(Batch { pieces: [("total", :sum(amount))] })
}

// The log's files grow in large steps, so their size says little about a short log.
fn entries_in_log() -> Int {
  var count = 0
  wal.read("db", logs.name, _ => {
    count += 1
    true
  })

  count
}

test "pieces are rejoined once, both live and from the log" {
  var database = open("db", :create(3))
  add_to_total(edit database, 5)
  add_to_total(edit database, 6)
  expect database.store.record("total").number == 11
  expect read_and_sync("db") == database.store
}

test "checkpoints keep the log small, and lose nothing" {
  var database = open("db", :create(3))
  database.set_checkpoint_size(100)
  for _ in 0..300 {
    add_to_total(edit database, 1)
    database.checkpoint_if_due()
  }

  expect entries_in_log() < 10
  expect read_and_sync("db") == database.store and database.store.record("total").number == 300
}

test "a reader can put off a compaction, but not a commit, until it's done or the job is" {
  var database = open("db", :create(3))
  database.set_checkpoint_size(0)
  reprieve = locks.put_off_compaction("db")
  for _ in 0..20 {
    add_to_total(edit database, 1)
    database.checkpoint_if_due(has_more_phases: true)
  }

  expect entries_in_log() == 21
  has_more_phases = each(false, true)
  if has_more_phases { _ = take reprieve }
  database.checkpoint_if_due(has_more_phases)
  expect entries_in_log() == 2
}

test "a batch that can't be logged isn't applied" {
  var database = open("db", :create(3))
  add_to_total(edit database, 5)
  Disk.write_at.answer_next(:failed(:full))
  expect add_to_total(edit database, 6) fails error.Error { .. }
  expect database.store.record("total").number == 5
  expect read_and_sync("db") == database.store
}

fn open_with_two_jobs() -> Database {
  var database = open("db", :create(3))
  job = Job { digest: [7; 32], total: 9, committed: Map.of_pairs([("ann", 4)]) }
  database.commit(Batch { jobs: [("first", job), ("second", job)] })
  database
}

test "a job stays forgotten, and its revisions stay counted, in the log and in a checkpoint" {
  var database = open_with_two_jobs()
  database.forget_jobs(Set.of<Text>(["first"]))
  expect database.store.jobs.keys() == ["second"] and database.store.revision == 9
  expect read_and_sync("db") == database.store

  database.set_checkpoint_size(0)
  database.checkpoint_if_due()
  wal.read("db", logs.name, record => not record.contains("first"))
  expect read_and_sync("db") == database.store
}

test "a job that's listed again has its counts, from the log and from a checkpoint" {
  var database = open_with_two_jobs()
  database.forget_jobs(Set.of<Text>(["first"]))
  database.set_checkpoint_size(each(0, 1 << 20))
  database.checkpoint_if_due()
  database.relist("first", [7; 32])
  expect database.store.jobs.keys() == ["second", "first"] and database.store.revision == 9
  expect database.store.jobs["first"].committed_count() == 4
    and read_and_sync("db") == database.store
}

test "a log in which an earlier program began a forgotten script afresh has the later counts" {
  var database = open_with_two_jobs()
  database.forget_jobs(Set.of<Text>(["first"]))
  job = Job { digest: [7; 32], total: 9, committed: Map.of_pairs([("ann", 1)]) }
  database.commit(Batch { jobs: [("first", job)] })
  store = read_and_sync("db") else panic("there's a store")
  expect store.revision == 10 and store.jobs["first"] == job
  expect store.trace("first", job.digest) is none
}

test "a job isn't forgotten if that can't be logged" {
  var database = open_with_two_jobs()
  Disk.write_at.answer_next(:failed(:full))
  expect database.forget_jobs(Set.of<Text>(["first"])) fails error.Error { .. }
  expect database.store.jobs.size == 2 and read_and_sync("db") == database.store
}

test "a watermark that can't be read isn't taken for a missing one" {
  open("db", :create(3)).close()
  Fs.denied = ["db/commits.count"]
  expect read_and_sync("db") fails error.Error { .. }
}
