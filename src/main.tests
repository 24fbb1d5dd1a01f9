// These tests run the real main on a simulated machine.
import server/scenarios { CommandResult, run_command, start_command, write_file }

const monday = """
  job monday
  ann: add eu.matches 1; max eu.peak 87; worst eu.slow 87 m1
  ann: add eu.matches 1; max eu.peak 40; worst eu.slow 40 m2
  bob: add eu.matches 1; max eu.peak 95; worst eu.slow 95 m3; add bob.matches 1; get bob.matches
  """

fn with_tool(scene: fn()) {
  scenarios.run(main, autostart: false, files: [("monday", monday)], scene)
}

fn failure(exit_code: Int, message: Str) -> CommandResult {
  CommandResult { exit_code, stderr: "hotsplit: {message}\n" }
}

test "a job's records and progress are kept, and running it again changes nothing" with scenarios {
  with_tool(() => {
    expect run_command("run db monday --keep 2").stdout == """
      joined phase: 3 committed
        bob, line 4: bob.matches = 1
      job monday is complete: 3 committed now, 0 earlier

      """
    expect run_command("run db monday").stdout
      == "job monday is complete: 0 committed now, 3 earlier\n"
    expect run_command("show db").stdout
      == "bob.matches = 1\neu.matches = 3\neu.peak = 95\neu.slow = [95 m3, 87 m1]\n"
    expect run_command("show db eu.peak us.peak").stdout == "eu.peak = 95\nus.peak = none\n"
    expect run_command("jobs db").stdout == "job monday: 3 of 3 committed\n  ann: 2\n  bob: 1\n"
  })
}

test "a record can have both a number and a list" with scenarios {
  with_tool(() => {
    write_file("both", "job both\na: worst k 5 m1; add k -2; get untouched")
    expect run_command("run db both").exit_code == 0
    expect run_command("show db").stdout == "k = -2 [5 m1]\n"
  })
}

test "what's refused changes nothing" with scenarios {
  with_tool(() => {
    write_file("bad", "job bad\na: add k 1\na: add k one")
    expect run_command("run db bad")
      == failure(1, "line 3: expected a whole number that fits in 64 bits")
    expect run_command("run db missing") == failure(2, "missing: no such file or folder")
    expect run_command("run db monday --phase 0").exit_code == 2
    expect run_command("show db") == failure(2, "there's no store in db")

    expect run_command("run db monday").exit_code == 0
    before = run_command("show db")
    write_file("edited", monday + "\nann: add eu.matches 1")
    expect run_command("run db edited") == failure(1, "job monday was begun by a different script")
    write_file("tuesday", "job tuesday\nann: add eu.matches 1")
    expect run_command("run db tuesday --keep 3")
      == failure(1, "this store was made with --keep 10, which can't be changed")
    expect run_command("show db") == before
  })
}

test "a run says so if its output is lost" with scenarios {
  with_tool(() => {
    process = start_command("run db monday")
    process.close_output()
    expect process.wait_for_exit(1m) == 4
  })
}
