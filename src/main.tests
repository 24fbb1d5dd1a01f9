// The command's arguments and options, and what it refuses. The tests of each larger subject have a
// file of their own.
import server/scenarios { run_command, write_file }
import ./harness { Files, failure, with_tool }
import ./probes { logged_entries }
import ./samples { monday }

const files: Files = [("monday", monday)]

test "a job's records and progress are kept, and running it again changes nothing" with scenarios {
  with_tool(files, () => {
    expect run_command("run db monday --keep 2").stdout == """
      joined phase: 3 committed
        bob, line 4: bob.matches = 1
      job monday is complete: 3 committed now, 0 earlier

      """
    expect run_command("run db monday").stdout
      == "job monday is complete: 0 committed now, 3 earlier\n"
    expect run_command("show db").stdout
      == "bob.matches = 1\neu.matches = 3\neu.peak = 95\neu.slow = [95 m3, 87 m1]\n"
    expect run_command("show db eu.peak us.peak").stdout == "eu.peak = 95\nus.peak = none\n"
    expect run_command("jobs db").stdout == "job monday: 3 of 3 committed\n  ann: 2\n  bob: 1\n"
  })
}

test "a record can have both a number and a list" with scenarios {
  with_tool(files, () => {
    write_file("both", "job both\na: worst k 5 m1; add k -2; get untouched")
    expect run_command("run db both").exit_code == 0
    expect run_command("show db").stdout == "k = -2 [5 m1]\n"
  })
}

test "one store takes ties, negative peaks, totals past 64 bits, CR LF and an empty job"
    with scenarios {
  most = Int.max_value()
  with_tool(files, () => {
    write_file(
      "mon",
      """
        job mon
        ann: max peak -7; worst slow 95 m3
        bob: max peak -9; worst slow 95 m1
        ann: worst slow 40 m2
        bob: worst slow 95 m1
        cat: add peak 10; get peak; get slow

        """,
    )
    expect run_command("run db mon --keep 2 --split max:peak --split worst:slow").stdout == """
      split phase: 4 committed
        split peak for max (asked for), rejoined 2 updates in 2 pieces
        split slow for worst (asked for), rejoined 4 updates in 2 pieces
        cat, line 6: waits for peak
      joined phase: 1 committed
        cat, line 6: peak = 3
        cat, line 6: slow = [95 m1, 95 m1]
      job mon is complete: 5 committed now, 0 earlier

      """

    write_file(
      "tue",
      "\u{feff}job tue\r\n\r\n# From another system.\r\n#1: add big 5\r\n"
        + "ann: add big {most}; add big {most}; get big\r\nann: worst slow 96 m4; get slow\r\n",
    )
    expect run_command("run db tue --phase 1").stdout == """
      joined phase: 1 committed
        ann, line 5: big = 18446744073709551614
      joined phase: 1 committed
        ann, line 6: slow = [96 m4, 95 m1]
      job tue is complete: 2 committed now, 0 earlier

      """

    write_file("wed", "job wed\nann: add peak 100\n")
    expect run_command("run db wed --keep 3")
      == failure(1, "this store was made with --keep 2, which can't be changed")
    expect run_command("run db wed --split add:mars")
      == failure(2, "can't split mars, which the script doesn't use")
    write_file("empty", "job wed\n# No match was played.\n")
    expect run_command("run db empty").stdout == "job wed is complete: 0 committed now, 0 earlier\n"

    expect run_command("jobs db").stdout
      == "job mon: 5 of 5 committed\n  ann: 2\n  bob: 2\n  cat: 1\njob tue: 2 of 2 committed\n  ann: 2\n"
    expect run_command("show db slow mars peak big").stdout
      == "slow = [96 m4, 95 m1]\nmars = none\npeak = 3\nbig = 18446744073709551614\n"
    expect run_command("forget elsewhere mon") == failure(2, "there's no store in elsewhere")
  })
}

test "what's refused changes nothing" with scenarios {
  with_tool(files, () => {
    write_file("bad", "job bad\na: add k 1\na: add k one")
    expect run_command("run db bad")
      == failure(1, "line 3: expected a whole number that fits in 64 bits")
    expect run_command("run db missing") == failure(2, "missing: no such file or folder")
    expect run_command("run db monday --phase 0").exit_code == 2
    expect run_command("show db") == failure(2, "there's no store in db")

    expect run_command("run db monday").exit_code == 0
    before = run_command("show db")
    write_file("edited", monday + "\nann: add eu.matches 1")
    expect run_command("run db edited") == failure(1, "job monday was begun by a different script")
    write_file("tuesday", "job tuesday\nann: add eu.matches 1")
    expect run_command("run db tuesday --keep 3")
      == failure(1, "this store was made with --keep 10, which can't be changed")
    expect run_command("show db") == before
  })
}

test "a script in Latin-1 is refused, with its line" with scenarios {
  with_tool(files, () => {
    write_file("latin", concat(["job j\nann: add k 1\nann: worst k 9 Z", [u8(0xfc)], "rich\n"]))
    expect run_command("run db latin") == failure(1, "line 3: the line isn't UTF-8")
  })
}

test "a file that's given as the store is a wrong argument" with scenarios {
  with_tool(files, () => {
    expect run_command("show monday") == failure(2, "there's no store in monday")
    expect run_command("run monday monday") == failure(2, "a store has to be in a folder")
  })
}

test "whatever bytes a line has, it runs, or it's refused by its number and makes no store" (
  junk: List<u8>,
) with scenarios {
  with_tool(files, () => {
    line = concat([each("", "ann: worst k 1 m"), junk.filter(byte => byte != '\n')])
    write_file("odd", concat(["job j\n", line, "\nann: add k 1"]))
    ran = run_command("run db odd")
    if ran.exit_code == 0 {
      expect run_command("show db k").stdout.starts_with("k = ")
    } else {
      expect ran.exit_code == 1 and ran.stderr.starts_with("hotsplit: line 2: ")
      expect run_command("show db").exit_code == 2
    }
  })
}

test "a path that has no store is never blamed on a failing store" with scenarios {
  (path, can_be_made) =
    each(("new", true), ("new/db", true), ("other", true), ("monday", false), ("monday/db", false))
  with_tool(files, () => {
    write_file("other/notes", "")
    for command in ["show", "jobs", "percentiles"] {
      expect run_command("{command} {path}") == failure(2, "there's no store in {path}")
    }

    expect run_command("run {path} monday").exit_code == if can_be_made { 0 } else { 2 }
  })
}

test "a long script that differs only in its last byte is another script" with scenarios {
  with_tool(files, () => {
    for (amount, exit_code) in [(1, 0), (2, 1)] {
      write_file("long", "job long\n" + "ann: add k 1\n".repeat(1000) + "ann: add k {amount}")
      expect run_command("run db long").exit_code == exit_code
    }
  })
}

test "with no options, one transaction in 8 is sampled, and 8 conflicts split a record" {
  expect policy_for(scripts.parse(monday), RunOptions { keep: none, phase: none, split: [] })
    == Policy { length: none, sample_interval: 8, threshold: 8 }
}

test "the log is compacted once it has grown by --checkpoint, and not before" with scenarios {
  script = "job long\n" + "ann: add k 1\n".repeat(30)
  (option, entries) =
    each(("--checkpoint 1", (1, 3)), ("--checkpoint 1000", (4, 15)), ("", (31, 31)))
  with_tool(files, () => {
    write_file("long", script)
    expect run_command("run db long --phase 1 {option}").exit_code == 0
    expect entries.0 <= logged_entries("long") <= entries.1
    expect run_command("show db").stdout == "k = 30\n"
  })
}
