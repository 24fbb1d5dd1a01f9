// What becomes of a report that a run couldn't print. src/interruptions.tests searches for more
// such cases.
import server/scenarios { power_loss, run_command, write_file }
import ./harness { Files, failure, lose_output, with_tool }
import ./probes { log_files, logged_entries, log_bytes }
import ./samples { example, monday }

const files: Files = [("monday", monday)]

test "a run says so if its output is lost" with scenarios {
  with_tool(files, () => lose_output("run db monday"))
}

test "a report that was lost is printed first by the job's next run" with scenarios {
  command = "run db example --split add:eu.matches"
  with_tool(files, () => {
    write_file("example", example)
    if each(false, true) {
      // The fourth sync is the first phase's, so this is a kill during its rejoin.
      expect simulate(replay: "crash(Disk.sync, 4)", () => run_command(command)).stdout == ""
    } else {
      lose_output(command)
    }

    expect run_command("run db example").stdout == """
      split phase: 3 committed earlier
        split eu.matches for add (asked for), rejoined 3 updates in 2 pieces
        cat, line 7: waits for eu.matches
      joined phase: 1 committed
        cat, line 7: eu.matches = 3
        cat, line 7: eu.peak = 95
      job monday is complete: 1 committed now, 3 earlier

      """
  })
}

test "a job's final report outlasts compaction and other jobs, and only that job prints it"
    with scenarios {
  with_tool(files, () => {
    for _ in 0..2 { lose_output("run db monday --checkpoint 0") }
    write_file("tuesday", "job tuesday\nbob: add bob.matches 1; get bob.matches")
    lose_output("run db tuesday")
    write_file("long", "job long\n" + "bob: add bob.matches 1\n".repeat(30))
    expect not run_command("run db long --phase 1 --checkpoint 0").stdout.contains("earlier\n  ")
    expect logged_entries("long") < 30
    power_loss()

    write_file("edited", monday + "\nann: add eu.matches 1")
    expect run_command("run db edited") == failure(1, "job monday was begun by a different script")
    expect run_command("run db tuesday").stdout == """
      joined phase: 1 committed earlier
        bob, line 2: bob.matches = 2
      job tuesday is complete: 0 committed now, 1 earlier

      """
    expect run_command("run db monday").stdout == """
      joined phase: 3 committed earlier
        bob, line 4: bob.matches = 1
      job monday is complete: 0 committed now, 3 earlier

      """
    expect run_command("show db bob.matches").stdout == "bob.matches = 32\n"
  })
}

test "a split is reported after a failure even if its phase committed nothing" with scenarios {
  with_tool(files, () => {
    write_file("idle", "job idle\nann: get k")
    lose_output("run db idle --split max:k")
    expect run_command("run db idle").stdout
      .starts_with("split phase: 0 committed earlier\n  split k for max (asked for), ")
  })
}

test "a compacted log keeps no report that has been printed" with scenarios {
  with_tool(files, () => {
    write_file("reads", "job reads\n" + "ann: get k\n".repeat(100))
    command = "run db reads --checkpoint 0 --phase {each(50, 100)}"
    if each(false, true) { lose_output(command) }
    expect run_command(command).stdout.count("k = none") == 100
    for path in log_files { expect not log_bytes(path).contains("k = none") }
  })
}
