// What the commands do with a store whose files have been cut, changed or lost.
import server/scenarios {
  CommandResult, power_loss, read_file_bytes, remove_file, run_command, write_file,
}
import ./harness { Files, failure, with_tool }
import ./probes { log_files, log_bytes }
import ./samples { monday }

const files: Files = [("monday", monday)]

test "a damaged log is refused, and left as it is" with scenarios {
  with_tool(files, () => {
    expect run_command("run db monday --phase 1").exit_code == 0
    var log = read_file_bytes("db/commits.0") else panic("a new store's log is commits.0")
    log[log.find_bytes("eu.matches") else panic("the first batch has this key")] = 'E'
    write_file("db/commits.0", log)
    for command in ["show db", "jobs db", "percentiles db", "run db monday", "forget db monday"] {
      expect is_refused_as_damaged(command)
    }

    expect read_file_bytes("db/commits.0") == log
  })
}

const five_jobs = ["first", "second", "third", "fourth", "fifth"]

// Each job commits one transaction, in one phase.
fn run_five_jobs(options: Str = "") {
  for job in five_jobs {
    write_file(job, "job {job}\nannabelle: add k 1")
    expect run_command("run db {job} {options}").exit_code == 0
  }
}

// A log that has certain lengths is compacted into its other file when it's opened. A cut would
// then be refused with no help from the watermark, so the five jobs' scripts have to avoid those
// lengths.
fn cut_log_in_third_job() {
  log = log_bytes(log_files[0])
  at = log.find_bytes(five_jobs[2]) else panic("the log hasn't been compacted")
  write_file(log_files[0], log[..at])
}

fn store_files() -> List<List<u8>?> {
  ["0", "1", "count", "torn"].map(ending => read_file_bytes("db/commits.{ending}"))
}

fn is_refused_as_damaged(command: Str) -> Bool {
  ran = run_command(command)
  ran.exit_code == 3 and ran.stdout == "" and ran.stderr.contains("damaged")
}

test "wherever a log is cut off or changed, it's refused and left alone, or it has every commit"
    with scenarios {
  set_time_limit(120s)
  with_tool(files, () => {
    run_five_jobs(each("", "--checkpoint 1"))
    var refusals = 0
    for path in log_files {
      log = log_bytes(path)
      used = log.find_last_where(byte => byte != 0) else 0
      for at in 0..used by 7 {
        var changed = copy log
        changed[at] ^= 1
        for damaged in [copy log[..at], log[..at] + List.filled(log.size - at, u8(0)), changed] {
          write_file(path, damaged)
          before = store_files()
          if is_refused_as_damaged("show db") {
            refusals += 1
            expect is_refused_as_damaged("run db monday")
            expect store_files() == before
          } else {
            expect run_command("show db") == CommandResult { stdout: "k = 5\n" }
          }
        }
      }

      write_file(path, log)
    }

    expect refusals > 100
  })
}

test "a log that was cut off is refused until its loss is accepted, and rerunning makes it good"
    with scenarios {
  with_tool(files, () => {
    run_five_jobs()
    cut_log_in_third_job()
    expect run_command("show db") == failure(
      3,
      "the log is damaged: it has 2 of the 5 transactions that were committed. To go on without the rest, remove db/commits.count",
    )
    for command in ["jobs db", "run db monday", "run db third", "show db"] {
      expect is_refused_as_damaged(command)
    }

    remove_file("db/commits.count")
    expect run_command("show db").stdout == "k = 2\n"
    run_five_jobs()
    expect run_command("show db").stdout == "k = 5\n"
  })
}

test "a run that refuses a log for its broken last batch leaves that batch in it" with scenarios {
  with_tool(files, () => {
    run_five_jobs()
    cut_log_in_third_job()
    before = store_files()
    expect is_refused_as_damaged("run db monday")
    expect store_files() == before
  })
}

test "a store whose log is gone isn't taken for a new one" with scenarios {
  with_tool(files, () => {
    run_five_jobs()
    for path in log_files { remove_file(path) }
    before = store_files()
    for command in ["show db", "run db monday", "jobs db", "run db monday"] {
      expect is_refused_as_damaged(command)
    }

    expect store_files() == before
  })
}

test "a store that has lost one of its log's files is refused, and told which" with scenarios {
  lost = each(log_files)
  with_tool(files, () => {
    expect run_command("run db monday").exit_code == 0
    remove_file(lost)
    expect run_command("show db") == failure(3, "the log's file {lost} is missing")
    remove_file("db/commits.count")
    expect run_command("show db") == failure(3, "the log's file {lost} is missing")
  })
}

test "an empty file can stand in for the log's spare file, but not for the other" with scenarios {
  (options, lost) = (each("", "--checkpoint 0"), each(0, 1))
  with_tool(files, () => {
    run_five_jobs(options)
    write_file(log_files[lost], "")
    if log_bytes(log_files[1 - lost]).size > 64 {
      expect run_command("show db") == CommandResult { stdout: "k = 5\n" }
      expect run_command("run db monday").exit_code == 0
      expect run_command("show db k eu.matches").stdout == "k = 5\neu.matches = 3\n"
    } else {
      expect is_refused_as_damaged("show db") and is_refused_as_damaged("run db monday")
    }
  })
}

test "whatever a store has been through, each command names a lost log file, and changes nothing"
    with scenarios {
  set_time_limit(120s)
  (options, lost) = (each("", "--checkpoint 0"), each(0, 1))
  with_tool(files, () => {
    write_file("earlier", "job earlier\nann: add k 1")
    expect run_command("run db earlier").exit_code == 0
    _ = simulate(only: [:crash, :power_loss], () => run_command("run db monday {options}"))
    (shown, saved) = (run_command("show db"), log_bytes(log_files[lost]))
    remove_file(log_files[lost])

    // A crash can empty the spare file. With only that left, nothing says that there was a store.
    if not log_bytes(log_files[1 - lost]).is_empty() and each(false, true) {
      remove_file("db/commits.count")
    }

    before = store_files()
    for command in ["show db", "jobs db", "percentiles db", "run db monday", "forget db earlier"] {
      expect run_command(command) == failure(3, "the log's file {log_files[lost]} is missing")
    }

    expect store_files() == before
    write_file(log_files[lost], saved)
    expect run_command("show db") == shown
  })
}

test "a store that has no watermark gets one from its next run" with scenarios {
  with_tool(files, () => {
    run_five_jobs()
    remove_file("db/commits.count")
    expect run_command("run db first").stdout
      == "job first is complete: 0 committed now, 1 earlier\n"
    cut_log_in_third_job()
    expect is_refused_as_damaged("show db")
  })
}

test "a watermark that an editor added a newline to still guards the log" with scenarios {
  with_tool(files, () => {
    expect run_command("run db monday").exit_code == 0
    saved = read_file_bytes("db/commits.count") else panic("a run writes a watermark")
    write_file("db/commits.count", concat([saved, "\n"]))
    run_five_jobs()
    cut_log_in_third_job()
    expect is_refused_as_damaged("show db")
  })
}

test "whatever the watermark's file held, a run that succeeds leaves the log guarded" (
  kept: Size,
  junk: List<u8>,
) with scenarios {
  with_tool(files, () => {
    run_five_jobs()
    saved = read_file_bytes("db/commits.count") else panic("a run writes a watermark")
    write_file("db/commits.count", concat([saved.first_items(kept), junk]))
    expect run_command("run db {each("first", "monday")}").exit_code == 0
    cut_log_in_third_job()
    expect is_refused_as_damaged("show db")
  })
}

test "a finished job's log is still guarded after a power cut" with scenarios {
  with_tool(files, () => {
    run_five_jobs()
    power_loss()
    cut_log_in_third_job()
    expect is_refused_as_damaged("show db")
  })
}
