// These tests run the real main on a simulated machine.
import server/scenarios { run_command, write_file }
import ./harness { Files, failure, with_tool }
import ./model { Observed, Submission }
import ./probes { interleaved, logged_entries }
import ./records
import ./samples { monday }

const files: Files = [("monday", monday)]

test "a job's records and progress are kept, and running it again changes nothing" with scenarios {
  with_tool(files, () => {
    expect run_command("run db monday --keep 2").stdout == """
      joined phase: 3 committed
        bob, line 4: bob.matches = 1
      job monday is complete: 3 committed now, 0 earlier

      """
    expect run_command("run db monday").stdout
      == "job monday is complete: 0 committed now, 3 earlier\n"
    expect run_command("show db").stdout
      == "bob.matches = 1\neu.matches = 3\neu.peak = 95\neu.slow = [95 m3, 87 m1]\n"
    expect run_command("show db eu.peak us.peak").stdout == "eu.peak = 95\nus.peak = none\n"
    expect run_command("jobs db").stdout == "job monday: 3 of 3 committed\n  ann: 2\n  bob: 1\n"
  })
}

test "a record can have both a number and a list" with scenarios {
  with_tool(files, () => {
    write_file("both", "job both\na: worst k 5 m1; add k -2; get untouched")
    expect run_command("run db both").exit_code == 0
    expect run_command("show db").stdout == "k = -2 [5 m1]\n"
  })
}

test "one store takes ties, negative peaks, totals past 64 bits, CR LF and an empty job"
    with scenarios {
  most = Int.max_value()
  with_tool(files, () => {
    write_file(
      "mon",
      """
        job mon
        ann: max peak -7; worst slow 95 m3
        bob: max peak -9; worst slow 95 m1
        ann: worst slow 40 m2
        bob: worst slow 95 m1
        cat: add peak 10; get peak; get slow

        """,
    )
    expect run_command("run db mon --keep 2 --split max:peak --split worst:slow").stdout == """
      split phase: 4 committed
        split peak for max (asked for), rejoined 2 updates in 2 pieces
        split slow for worst (asked for), rejoined 4 updates in 2 pieces
        cat, line 6: waits for peak
      joined phase: 1 committed
        cat, line 6: peak = 3
        cat, line 6: slow = [95 m1, 95 m1]
      job mon is complete: 5 committed now, 0 earlier

      """

    write_file(
      "tue",
      "\u{feff}job tue\r\n\r\n# From another system.\r\n#1: add big 5\r\n"
        + "ann: add big {most}; add big {most}; get big\r\nann: worst slow 96 m4; get slow\r\n",
    )
    expect run_command("run db tue --phase 1").stdout == """
      joined phase: 1 committed
        ann, line 5: big = 18446744073709551614
      joined phase: 1 committed
        ann, line 6: slow = [96 m4, 95 m1]
      job tue is complete: 2 committed now, 0 earlier

      """

    write_file("wed", "job wed\nann: add peak 100\n")
    expect run_command("run db wed --keep 3")
      == failure(1, "this store was made with --keep 2, which can't be changed")
    expect run_command("run db wed --split add:mars")
      == failure(2, "can't split mars, which the script doesn't use")
    write_file("empty", "job wed\n# No match was played.\n")
    expect run_command("run db empty").stdout == "job wed is complete: 0 committed now, 0 earlier\n"

    expect run_command("jobs db").stdout
      == "job mon: 5 of 5 committed\n  ann: 2\n  bob: 2\n  cat: 1\njob tue: 2 of 2 committed\n  ann: 2\n"
    expect run_command("show db slow mars peak big").stdout
      == "slow = [96 m4, 95 m1]\nmars = none\npeak = 3\nbig = 18446744073709551614\n"
    expect run_command("forget elsewhere mon") == failure(2, "there's no store in elsewhere")
  })
}

test "what's refused changes nothing" with scenarios {
  with_tool(files, () => {
    write_file("bad", "job bad\na: add k 1\na: add k one")
    expect run_command("run db bad")
      == failure(1, "line 3: expected a whole number that fits in 64 bits")
    expect run_command("run db missing") == failure(2, "missing: no such file or folder")
    expect run_command("run db monday --phase 0").exit_code == 2
    expect run_command("show db") == failure(2, "there's no store in db")

    expect run_command("run db monday").exit_code == 0
    before = run_command("show db")
    write_file("edited", monday + "\nann: add eu.matches 1")
    expect run_command("run db edited") == failure(1, "job monday was begun by a different script")
    write_file("tuesday", "job tuesday\nann: add eu.matches 1")
    expect run_command("run db tuesday --keep 3")
      == failure(1, "this store was made with --keep 10, which can't be changed")
    expect run_command("show db") == before
  })
}

test "a script in Latin-1 is refused, with its line" with scenarios {
  with_tool(files, () => {
    write_file("latin", concat(["job j\nann: add k 1\nann: worst k 9 Z", [u8(0xfc)], "rich\n"]))
    expect run_command("run db latin") == failure(1, "line 3: the line isn't UTF-8")
  })
}

test "a file that's given as the store is a wrong argument" with scenarios {
  with_tool(files, () => {
    expect run_command("show monday") == failure(2, "there's no store in monday")
    expect run_command("run monday monday") == failure(2, "a store has to be in a folder")
  })
}

test "whatever bytes a line has, it runs, or it's refused by its number and makes no store" (
  junk: List<u8>,
) with scenarios {
  with_tool(files, () => {
    line = concat([each("", "ann: worst k 1 m"), junk.filter(byte => byte != '\n')])
    write_file("odd", concat(["job j\n", line, "\nann: add k 1"]))
    ran = run_command("run db odd")
    if ran.exit_code == 0 {
      expect run_command("show db k").stdout.starts_with("k = ")
    } else {
      expect ran.exit_code == 1 and ran.stderr.starts_with("hotsplit: line 2: ")
      expect run_command("show db").exit_code == 2
    }
  })
}

test "a path that has no store is never blamed on a failing store" with scenarios {
  (path, can_be_made) =
    each(("new", true), ("new/db", true), ("other", true), ("monday", false), ("monday/db", false))
  with_tool(files, () => {
    write_file("other/notes", "")
    for command in ["show", "jobs", "percentiles"] {
      expect run_command("{command} {path}") == failure(2, "there's no store in {path}")
    }

    expect run_command("run {path} monday").exit_code == if can_be_made { 0 } else { 2 }
  })
}

test "a long script that differs only in its last byte is another script" with scenarios {
  with_tool(files, () => {
    for (amount, exit_code) in [(1, 0), (2, 1)] {
      write_file("long", "job long\n" + "ann: add k 1\n".repeat(1000) + "ann: add k {amount}")
      expect run_command("run db long").exit_code == exit_code
    }
  })
}

test "a reader of a split record waits, and then sees every piece" with scenarios {
  with_tool(files, () => {
    write_file("reader", monday + "\ncat: get eu.matches; get eu.slow")
    expect run_command("run db reader --split add:eu.matches --split worst:eu.slow").stdout == """
      split phase: 3 committed
        split eu.matches for add (asked for), rejoined 3 updates in 2 pieces
        split eu.slow for worst (asked for), rejoined 3 updates in 2 pieces
        bob, line 4: bob.matches = 1
        cat, line 5: waits for eu.matches
      joined phase: 1 committed
        cat, line 5: eu.matches = 3
        cat, line 5: eu.slow = [95 m3, 87 m1, 40 m2]
      job monday is complete: 4 committed now, 0 earlier

      """
  })
}

test "an update of another kind waits too" with scenarios {
  with_tool(files, () => {
    write_file("mixed", "job mixed\nann: max k 5\nbob: add k 1\nbob: add k 1")
    expect run_command("run db mixed --split add:k").stdout.contains("ann, line 2: waits for k")
    expect run_command("show db").stdout == "k = 5\n"
  })
}

test "a split is reported even if it took no updates" with scenarios {
  with_tool(files, () => {
    write_file("idle", "job idle\nann: get k")
    expect run_command("run db idle --split max:k").stdout == """
      split phase: 0 committed
        split k for max (asked for), rejoined 0 updates in 0 pieces
        ann, line 2: waits for k
      joined phase: 1 committed
        ann, line 2: k = none
      job idle is complete: 1 committed now, 0 earlier

      """
  })
}

test "a split that can't be made is refused" with scenarios {
  with_tool(files, () => {
    expect run_command("run db monday --split add:eu.peak --split max:eu.peak")
      == failure(2, "can't split eu.peak for two kinds of operation")
    expect run_command("run db monday --split add:us.peak")
      == failure(2, "can't split us.peak, which the script doesn't use")
    for pin in ["get:eu.peak", "eu.peak"] {
      expect run_command("run db monday --split {pin}").stderr.contains("must be add:KEY")
    }
  })
}

type Submissions = List<Submission> where 1 <= it.size <= 8
type ShortPhase = Int where 1 <= it <= 3

fn pin_option(key: Str, kind: records.Kind?, script: Str) -> Text {
  if kind is some(pinned) and script.contains(" {key}") {
    " --split {pinned.name}:{key}"
  } else {
    ""
  }
}

test "whatever is split, the result is that of running the transactions one at a time" (
  submissions: Submissions,
  phase: ShortPhase,
  x: records.Kind?,
  y: records.Kind?,
) with scenarios {
  script = model.script_of(submissions)
  options =
    "--keep {model.keep} --phase {phase}{pin_option("x", x, script)}{pin_option("y", y, script)}"
  with_tool(files, () => {
    write_file("script", script)
    ran = run_command("run db script {options}")
    expect ran.exit_code == 0
    shown = run_command("show db x y").stdout
    expect Observed { submissions, printed: ran.stdout, shown }.has_serial_order()
  })
}

// Runs a job many times with its workers interleaved, each time on a new store, and returns all
// that was printed.
fn interleaved_runs(run_job: fn(Str) -> Text) -> Text {
  simulate(replay: interleaved, () => List.filled_by(20, at => run_job("db{at}")).join(""))
}

// Checks a contested job against the model, and returns what it printed.
fn run_contested_job(db: Str) -> Text {
  round: List<Submission> = [
    Submission { who: :ann, operations: [:add(:x, 1), :worst(:y, 1, :p)] },
    Submission { who: :bob, operations: [:worst(:y, 2, :q), :add(:x, 2)] },
  ]
  reader = Submission { who: :cat, operations: [:max(:x, 3), :get(:x), :get(:y)] }
  submissions = round + round + round + [reader, reader, reader]
  write_file("script", model.script_of(submissions))
  ran = run_command("run {db} script --keep {model.keep} --phase 2 --sample 1 --threshold 1")
  expect ran.exit_code == 0
  shown = run_command("show {db} x y").stdout
  expect Observed { submissions, printed: ran.stdout, shown }.has_serial_order()
  ran.stdout
}

test "in any order of the workers, the splits that conflicts cause don't change the result"
    with scenarios {
  with_tool(files, () => { _ = simulate(only: [], () => run_contested_job("db")) })
}

test "that job's conflicts do cause splits" with scenarios {
  with_tool(files, () => {
    expect interleaved_runs(run_contested_job).contains("(contested: ")
  })
}

// In a phase of three transactions each, these two workers can't have more than six conflicts.
fn run_rivals(db: Str, options: Str) -> Text {
  write_file("rivals", "job rivals\n" + "ann: add k 1\nbob: add k 1\n".repeat(15))
  ran = run_command("run {db} rivals --phase 3 {options}")
  expect ran.exit_code == 0 and run_command("show {db}").stdout == "k = 30\n"
  ran.stdout
}

test "a record is split once its conflicts reach --threshold, however low that is" with scenarios {
  threshold = each(1, 2)
  with_tool(files, () => {
    printed = interleaved_runs(db => run_rivals(db, "--sample 1 --threshold {threshold}"))
    expect printed.contains("split k for add (contested: {threshold} of {threshold} ")
    expect not printed.contains("(contested: {threshold - 1} of ")
  })
}

test "nothing is split with --sample 0, or below --threshold" with scenarios {
  options = each("--sample 0 --threshold 1", "--sample 1 --threshold 7")
  with_tool(files, () => {
    expect not interleaved_runs(db => run_rivals(db, options)).contains("split")
  })
}

test "two transactions can't reach a threshold of three, however often they use the record"
    with scenarios {
  with_tool(files, () => {
    write_file("wide", "job wide\n" + "ann: add k 1; add k 1; add k 1\nbob: add k 1\n".repeat(15))
    printed =
      interleaved_runs(db => run_command("run {db} wide --phase 1 --sample 1 --threshold 3").stdout)
    expect printed.count("job wide is complete") == 20
    expect printed.lines().first_where(line => line.contains("contested")) is none
  })
}

test "with no options, one transaction in 8 is sampled, and 8 conflicts split a record" {
  expect policy_for(scripts.parse(monday), RunOptions { keep: none, phase: none, split: [] })
    == Policy { length: none, sample_interval: 8, threshold: 8 }
}

test "a record that's found is reported in every phase that splits it" with scenarios {
  with_tool(files, () => {
    write_file("busy", "job busy\n" + "ann: max k 1\nbob: max k 2\ncat: max k 3\n".repeat(40))
    printed = interleaved_runs(
      db => run_command("run {db} busy --phase 10 --sample 1 --threshold 1").stdout
    )
    splits = printed.lines().filter(line => line.starts_with("  split k for max "))
    expect splits.size == printed.count("split phase: ")
    expect splits.any(line => line.contains("(contested: "))
    expect splits.any(line => line.contains("(still busy: 3 workers made 30 updates)"))
  })
}

test "the log is compacted once it has grown by --checkpoint, and not before" with scenarios {
  script = "job long\n" + "ann: add k 1\n".repeat(30)
  (option, entries) =
    each(("--checkpoint 1", (1, 3)), ("--checkpoint 1000", (4, 15)), ("", (31, 31)))
  with_tool(files, () => {
    write_file("long", script)
    expect run_command("run db long --phase 1 {option}").exit_code == 0
    expect entries.0 <= logged_entries("long") <= entries.1
    expect run_command("show db").stdout == "k = 30\n"
  })
}

test "the model notices a lost update and a stale reading" {
  submissions = [Submission { who: :ann, operations: [:add(:x, 1), :get(:x)] }]
  for (reading, last, is_right) in [("1", "1", true), ("none", "1", false), ("1", "none", false)] {
    observed = Observed {
      submissions: copy submissions[..],
      printed: "  ann, line 2: x = {reading}\n",
      shown: "x = {last}\ny = none\n",
    }

    expect observed.has_serial_order() == is_right
  }
}
