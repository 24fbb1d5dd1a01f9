import system { FakeDisk }
import ./readers

with Fs, Disk, FileInfo, FileControl = FakeDisk.new()

data Stopped {}

// Returns the numbers that the script's `get`s saw.
fn run_script(edit db: Database, text: Str, length: phases.Length) -> List<Int?> {
  var seen = List<Int?>()
  run(edit db, scripts.parse(text), Policy { length }, report => {
    for line in report.lines() {
      if line.cut_text(" = ").1 is some(number) { seen.push(number.to_int()) }
    }
  })

  seen
}

test "a worker sees its own updates, in order, and those of earlier jobs" {
  var db = database.open("db", :create(3))
  expect run_script(edit db, "job a\nw: get k; add k 2; get k\nw: max k 7\nw: get k", 2)
    == [none, 2, 7]
  expect run_script(edit db, "job b\nw: add k 1; get k", 2) == [8]
  expect readers.read_and_sync("db") == db.store
}

test "a job that was stopped goes on where it left off, and then does nothing more" {
  var db = database.open("db", :create(3))
  text = "job j\na: add k 1\na: add k 10\nb: add k 100\na: add k 1000"
  expect run(
    edit db,
    scripts.parse(text),
    Policy { length: 1 },
    _ => fail Stopped {},
  ) fails Stopped {}
  expect db.store.record("k").number == 101
  for _ in 0..2 {
    _ = run_script(edit db, text, 1)
    expect db.store.record("k").number == 1111
  }
}

test "a job's name can't be used for another script" {
  var db = database.open("db", :create(3))
  _ = run_script(edit db, "job j\na: add k 1", 1)
  expect run_script(edit db, "job j\na: add k 1\na: add k 2", 1) fails NameTaken {}
  expect db.store.record("k").number == 1
}

test "in any order of the workers, a reader sees all of a transaction or none" {
  var db = database.open("db", :create(3))
  text = "job j\n" + "a: add x 1; add y 1\nb: add y 2; add x 2\nc: get x; get y\n".repeat(3)
  seen = simulate(only: [], () => run_script(edit db, text, 2))
  expect seen.size == 6 and seen.chunks(2).all(pair => pair[0] == pair[1])
  expect db.store.record("x").number == 9 and db.store.record("y").number == 9
}
