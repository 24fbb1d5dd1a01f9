// Splitting records in a whole run, whether that's asked for or caused by conflicts.
import server/scenarios { run_command, write_file }
import ./harness { Files, failure, with_tool }
import ./model { Observed, Submission }
import ./probes { interleaved }
import ./records
import ./samples { monday }

const files: Files = [("monday", monday)]

test "a reader of a split record waits, and then sees every piece" with scenarios {
  with_tool(files, () => {
    write_file("reader", monday + "\ncat: get eu.matches; get eu.slow")
    expect run_command("run db reader --split add:eu.matches --split worst:eu.slow").stdout == """
      split phase: 3 committed
        split eu.matches for add (asked for), rejoined 3 updates in 2 pieces
        split eu.slow for worst (asked for), rejoined 3 updates in 2 pieces
        bob, line 4: bob.matches = 1
        cat, line 5: waits for eu.matches
      joined phase: 1 committed
        cat, line 5: eu.matches = 3
        cat, line 5: eu.slow = [95 m3, 87 m1, 40 m2]
      job monday is complete: 4 committed now, 0 earlier

      """
  })
}

test "an update of another kind waits too" with scenarios {
  with_tool(files, () => {
    write_file("mixed", "job mixed\nann: max k 5\nbob: add k 1\nbob: add k 1")
    expect run_command("run db mixed --split add:k").stdout.contains("ann, line 2: waits for k")
    expect run_command("show db").stdout == "k = 5\n"
  })
}

test "a split is reported even if it took no updates" with scenarios {
  with_tool(files, () => {
    write_file("idle", "job idle\nann: get k")
    expect run_command("run db idle --split max:k").stdout == """
      split phase: 0 committed
        split k for max (asked for), rejoined 0 updates in 0 pieces
        ann, line 2: waits for k
      joined phase: 1 committed
        ann, line 2: k = none
      job idle is complete: 1 committed now, 0 earlier

      """
  })
}

test "a split that can't be made is refused" with scenarios {
  with_tool(files, () => {
    expect run_command("run db monday --split add:eu.peak --split max:eu.peak")
      == failure(2, "can't split eu.peak for two kinds of operation")
    expect run_command("run db monday --split add:us.peak")
      == failure(2, "can't split us.peak, which the script doesn't use")
    for pin in ["get:eu.peak", "eu.peak"] {
      expect run_command("run db monday --split {pin}").stderr.contains("must be add:KEY")
    }
  })
}

type Submissions = List<Submission> where 1 <= it.size <= 8
type ShortPhase = Int where 1 <= it <= 3

fn pin_option(key: Str, kind: records.Kind?, script: Str) -> Text {
  if kind is some(pinned) and script.contains(" {key}") {
    " --split {pinned.name}:{key}"
  } else {
    ""
  }
}

test "whatever is split, the result is that of running the transactions one at a time" (
  submissions: Submissions,
  phase: ShortPhase,
  x: records.Kind?,
  y: records.Kind?,
) with scenarios {
  script = model.script_of(submissions)
  options =
    "--keep {model.keep} --phase {phase}{pin_option("x", x, script)}{pin_option("y", y, script)}"
  with_tool(files, () => {
    write_file("script", script)
    ran = run_command("run db script {options}")
    expect ran.exit_code == 0
    shown = run_command("show db x y").stdout
    expect Observed { submissions, printed: ran.stdout, shown }.has_serial_order()
  })
}

// Runs a job many times with its workers interleaved, each time on a new store, and returns all
// that was printed.
fn interleaved_runs(run_job: fn(Str) -> Text) -> Text {
  simulate(replay: interleaved, () => List.filled_by(20, at => run_job("db{at}")).join(""))
}

// Checks a contested job against the model, and returns what it printed.
fn run_contested_job(db: Str) -> Text {
  round: List<Submission> = [
    Submission { who: :ann, operations: [:add(:x, 1), :worst(:y, 1, :p)] },
    Submission { who: :bob, operations: [:worst(:y, 2, :q), :add(:x, 2)] },
  ]
  reader = Submission { who: :cat, operations: [:max(:x, 3), :get(:x), :get(:y)] }
  submissions = round + round + round + [reader, reader, reader]
  write_file("script", model.script_of(submissions))
  ran = run_command("run {db} script --keep {model.keep} --phase 2 --sample 1 --threshold 1")
  expect ran.exit_code == 0
  shown = run_command("show {db} x y").stdout
  expect Observed { submissions, printed: ran.stdout, shown }.has_serial_order()
  ran.stdout
}

test "in any order of the workers, the splits that conflicts cause don't change the result"
    with scenarios {
  with_tool(files, () => { _ = simulate(only: [], () => run_contested_job("db")) })
}

test "that job's conflicts do cause splits" with scenarios {
  with_tool(files, () => {
    expect interleaved_runs(run_contested_job).contains("(contested: ")
  })
}

// In a phase of three transactions each, these two workers can't have more than six conflicts.
fn run_rivals(db: Str, options: Str) -> Text {
  write_file("rivals", "job rivals\n" + "ann: add k 1\nbob: add k 1\n".repeat(15))
  ran = run_command("run {db} rivals --phase 3 {options}")
  expect ran.exit_code == 0 and run_command("show {db}").stdout == "k = 30\n"
  ran.stdout
}

test "a record is split once its conflicts reach --threshold, however low that is" with scenarios {
  threshold = each(1, 2)
  with_tool(files, () => {
    printed = interleaved_runs(db => run_rivals(db, "--sample 1 --threshold {threshold}"))
    expect printed.contains("split k for add (contested: {threshold} of {threshold} ")
    expect not printed.contains("(contested: {threshold - 1} of ")
  })
}

test "nothing is split with --sample 0, or below --threshold" with scenarios {
  options = each("--sample 0 --threshold 1", "--sample 1 --threshold 7")
  with_tool(files, () => {
    expect not interleaved_runs(db => run_rivals(db, options)).contains("split")
  })
}

test "two transactions can't reach a threshold of three, however often they use the record"
    with scenarios {
  with_tool(files, () => {
    write_file("wide", "job wide\n" + "ann: add k 1; add k 1; add k 1\nbob: add k 1\n".repeat(15))
    printed =
      interleaved_runs(db => run_command("run {db} wide --phase 1 --sample 1 --threshold 3").stdout)
    expect printed.count("job wide is complete") == 20
    expect printed.lines().first_where(line => line.contains("contested")) is none
  })
}

test "a record that's found is reported in every phase that splits it" with scenarios {
  with_tool(files, () => {
    write_file("busy", "job busy\n" + "ann: max k 1\nbob: max k 2\ncat: max k 3\n".repeat(40))
    printed = interleaved_runs(
      db => run_command("run {db} busy --phase 10 --sample 1 --threshold 1").stdout
    )
    splits = printed.lines().filter(line => line.starts_with("  split k for max "))
    expect splits.size == printed.count("split phase: ")
    expect splits.any(line => line.contains("(contested: "))
    expect splits.any(line => line.contains("(still busy: 3 workers made 30 updates)"))
  })
}

test "the model notices a lost update and a stale reading" {
  submissions = [Submission { who: :ann, operations: [:add(:x, 1), :get(:x)] }]
  for (reading, last, is_right) in [("1", "1", true), ("none", "1", false), ("1", "none", false)] {
    observed = Observed {
      submissions: copy submissions[..],
      printed: "  ann, line 2: x = {reading}\n",
      shown: "x = {last}\ny = none\n",
    }

    expect observed.has_serial_order() == is_right
  }
}
