// Forgetting jobs, through the real main on a simulated machine.
import sim { Sim }
import server/scenarios {
  check_all_or_nothing, check_concurrent, power_loss, read_file_bytes, remove_file, run_command,
  write_file,
}
import ./harness { Files, exit_code_without_output, failure, lose_output, output_of, with_tool }
import ./probes { log_files, log_bytes }

const monday = """
  job nightly
  ann: add eu.n 1; tally eu.t 87; worst eu.slow 87 m1
  bob: add eu.n 1; tally eu.t 95; worst eu.slow 95 m2
  ann: add eu.n 1; tally eu.t 40
  """

const audit = "job audit\ncat: max us.peak 20; get eu.n"

const tuesday = """
  job nightly
  ann: add eu.n 1; tally eu.t 1234
  ann: get eu.n; get eu.t; get eu.slow; get us.peak
  """

const nightly_listed = "job nightly: 3 of 3 committed\n  ann: 2\n  bob: 1\n"
const audit_listed = "job audit: 1 of 1 committed\n  cat: 1\n"

const files: Files = [("mon", monday), ("audit", audit), ("tue", tuesday)]

fn with_two_jobs(scene: fn()) {
  with_tool(files, () => {
    expect output_of("run db mon")
      == "joined phase: 3 committed\njob nightly is complete: 3 committed now, 0 earlier\n"
    expect output_of("run db audit") == """
      joined phase: 1 committed
        cat, line 2: eu.n = 3
      job audit is complete: 1 committed now, 0 earlier

      """
    scene()
  })
}

test "a forgotten job's name is free again, and its records stay" with scenarios {
  with_two_jobs(() => {
    expect run_command("forget db nightly mars") == failure(2, "there's no job named mars")
    expect output_of("forget db nightly nightly") == "job nightly is forgotten\n"
    expect output_of("run db tue --checkpoint 0") == """
      joined phase: 2 committed
        ann, line 3: eu.n = 4
        ann, line 3: eu.t = \{count 4, p50 87, p95 1234, p99 1234, max 1234}
        ann, line 3: eu.slow = [95 m2, 87 m1]
        ann, line 3: us.peak = 20
      job nightly is complete: 2 committed now, 0 earlier

      """
    expect output_of("jobs db") == audit_listed + "job nightly: 2 of 2 committed\n  ann: 2\n"

    before = (output_of("show db"), output_of("percentiles db"))
    expect output_of("forget db nightly audit")
      == "job nightly is forgotten\njob audit is forgotten\n"
    expect output_of("jobs db") == ""
    expect (output_of("show db"), output_of("percentiles db")) == before
  })
}

test "a finished script that's forgotten commits nothing, and its name stays free" with scenarios {
  with_two_jobs(() => {
    _ = output_of("forget db nightly")
    expect output_of("run db mon") == "job nightly is complete: 0 committed now, 3 earlier\n"
    expect output_of("show db eu.n") == "eu.n = 3\n"
    expect output_of("jobs db") == audit_listed
    expect output_of("run db tue").ends_with("is complete: 2 committed now, 0 earlier\n")
  })
}

test "an unfinished script that's forgotten resumes, and is listed last with its earlier part"
    with scenarios {
  with_tool(files, () => {
    lose_output("run db mon --phase 1")
    _ = output_of("run db audit")
    _ = output_of("forget db nightly")
    expect output_of("run db mon")
      == "joined phase: 1 committed\njob nightly is complete: 1 committed now, 2 earlier\n"
    expect output_of("show db eu.n") == "eu.n = 3\n"
    expect output_of("jobs db") == audit_listed + nightly_listed
  })
}

test "a forgotten script is known by its exact text, after compaction and another use of its name"
    with scenarios {
  script = "job nightly\nann: add n 5; tally t 87\nbob: add n 2; worst slow 95 m2\n"
  first_run = "joined phase: 2 committed\njob nightly is complete: 2 committed now, 0 earlier\n"
  with_tool(files, () => {
    write_file("mon", script)
    write_file("tue", "job nightly\nann: add n 100; get n\n")
    write_file("again", script + "# Count it again, on purpose.\n")
    expect output_of("run db mon") == first_run
    expect output_of("forget db nightly") == "job nightly is forgotten\n"
    expect output_of("run db tue --checkpoint 0") == """
      joined phase: 1 committed
        ann, line 2: n = 107
      job nightly is complete: 1 committed now, 0 earlier

      """
    expect run_command("run db mon") == failure(1, "job nightly was begun by a different script")
    expect output_of("forget db nightly") == "job nightly is forgotten\n"
    expect output_of("run db mon --checkpoint 0")
      == "job nightly is complete: 0 committed now, 2 earlier\n"
    expect output_of("run db again") == first_run
    expect output_of("show db")
      == "n = 114\nslow = [95 m2, 95 m2]\nt = \{count 2, p50 87, p95 87, p99 87, max 87}\n"
  })
}

test "each name that isn't listed is named, and no job is forgotten" with scenarios {
  with_two_jobs(() => {
    expect run_command("forget db mars audit Nightly mars")
      == failure(2, "there's no job named mars or Nightly")
    ran = run_command("forget db")
    expect ran.exit_code == 2 and ran.stdout == ""
    expect output_of("jobs db") == nightly_listed + audit_listed

    _ = output_of("forget db audit")
    expect run_command("forget db audit") == failure(2, "there's no job named audit")
  })
}

test "a job whose name looks like an option is forgotten after --" with scenarios {
  with_tool(files, () => {
    write_file("dash", "job --help\nann: add k 1")
    _ = output_of("run db dash")
    expect output_of("forget db -- --help") == "job --help is forgotten\n"
  })
}

test "forget never creates a store" with scenarios {
  path = each("new", "new/db", "other", "mon", "mon/db")
  with_tool(files, () => {
    write_file("other/notes", "")
    expect run_command("forget {path} nightly") == failure(2, "there's no store in {path}")
    for ending in ["0", "1", "count"] { expect read_file_bytes("{path}/commits.{ending}") is none }
  })
}

test "nor does it finish one whose creation was interrupted" with scenarios {
  call = each(1..=2)
  with_tool(files, () => {
    _ = simulate(replay: "crash(Disk.write_at, {call})", () => run_command("run db mon"))
    before = log_files.map(path => read_file_bytes(path))
    expect run_command("forget db nightly") == failure(2, "there's no store in db")
    expect log_files.map(path => read_file_bytes(path)) == before
    _ = output_of("run db mon --keep 3")
  })
}

test "a job is forgotten even if the line that says so is lost" with scenarios {
  with_two_jobs(() => {
    lose_output("forget db nightly")
    expect output_of("jobs db") == audit_listed
  })
}

// This leaves `watch` unfinished and `audit` finished, each with a report that wasn't printed.
fn with_lost_reports(scene: fn()) {
  with_tool(files, () => {
    _ = output_of("run db mon")
    write_file("watch", "job watch\nann: add hot 1; get eu.n\nann: get hot")
    lose_output("run db watch --split add:hot")
    lose_output("run db audit")
    scene()
  })
}

const watch_report = """
  split phase: 1 committed earlier
    split hot for add (asked for), rejoined 1 update in 1 piece
    ann, line 2: eu.n = 3
    ann, line 3: waits for hot

  """

const audit_report = "joined phase: 1 committed earlier\n  cat, line 2: eu.n = 3\n"

test "a report that was lost is printed before its job is forgotten, and never again"
    with scenarios {
  with_lost_reports(() => {
    expect output_of("forget db audit nightly watch audit")
      == "last report of job audit:\n{audit_report}last report of job watch:\n{watch_report}"
        + "job audit is forgotten\njob nightly is forgotten\njob watch is forgotten\n"
    expect output_of("run db watch") == """
      joined phase: 1 committed
        ann, line 3: hot = 1
      job watch is complete: 1 committed now, 1 earlier

      """
  })
}

test "a forget that's refused, or can't print a report, keeps every job and report" with scenarios {
  with_lost_reports(() => {
    before = output_of("jobs db")
    expect run_command("forget db watch mars") == failure(2, "there's no job named mars")
    lose_output("forget db nightly watch")
    expect output_of("jobs db") == before
    expect output_of("run db watch").starts_with(watch_report)
  })
}

test "a job that isn't forgotten keeps its report, and resumes" with scenarios {
  with_lost_reports(() => {
    expect output_of("forget db nightly") == "job nightly is forgotten\n"
    expect output_of("run db audit --checkpoint 0").starts_with(audit_report)
    ran = output_of("run db watch")
    expect ran.starts_with(watch_report) and ran.ends_with("1 committed now, 1 earlier\n")
  })
}

test "whatever fails, a forget drops all of its jobs or none, and loses no report or record"
    with scenarios {
  set_time_limit(120s)
  with_lost_reports(() => {
    (jobs, records) = (output_of("jobs db"), output_of("show db"))
    ran = simulate(() => run_command("forget db watch nightly"))
    if not Sim.has_faults() { expect ran.exit_code == 0 }
    if each(false, true) { power_loss() }

    left = output_of("jobs db")
    if left == jobs {
      expect ran.exit_code != 0 and not ran.stdout.contains("is forgotten")
      expect output_of("forget db watch nightly").contains(watch_report)
    } else {
      expect left == audit_listed and ran.stdout.contains(watch_report)
    }

    power_loss()
    expect output_of("jobs db") == audit_listed and output_of("show db") == records
    expect output_of("run db audit").starts_with(audit_report)
  })
}

test "a forget is all or nothing even if its recovery fails too" with scenarios {
  set_time_limit(120s)
  with_two_jobs(() => {
    check_all_or_nothing("forget db audit nightly", reads: ["jobs db", "show db"])
  })
}

test "whatever fails as a name is used again and the log compacted, the old job stays forgotten"
    with scenarios {
  set_time_limit(120s)
  with_two_jobs(() => {
    _ = output_of("forget db nightly")
    _ = simulate(() => run_command("run db tue --checkpoint 0"))
    if each(false, true) { power_loss() }
    expect not output_of("jobs db").contains("bob")

    _ = output_of("run db tue")
    expect output_of("jobs db") == audit_listed + "job nightly: 2 of 2 committed\n  ann: 2\n"
    expect output_of("show db eu.n") == "eu.n = 4\n"
  })
}

test "a forget beside another command acts as if one of them came first" with scenarios {
  set_time_limit(120s)
  other = each("forget db nightly", "run db mon", "run db tue --checkpoint 0", "jobs db")
  commands: List<Text> = ["forget db nightly audit", other]
  first = each(0, 1)
  with_two_jobs(() => {
    check_concurrent(commands[first], commands[1 - first], reads: ["jobs db", "show db"], busy: [
      "in use",
    ])
  })
}

test "a log that has lost a forget is refused and left alone, until the loss is accepted"
    with scenarios {
  with_two_jobs(() => {
    before = log_files.map(path => log_bytes(path))
    _ = output_of("forget db nightly")
    if each(false, true) { power_loss() }
    for at, path in log_files { write_file(path, before[at]) }
    for command in ["jobs db", "forget db audit", "run db tue"] {
      expect run_command(command) == failure(
        3,
        "the log is damaged: it has 4 of the 5 transactions that were committed. To go on without the rest, remove db/commits.count",
      )
    }

    expect log_files.map(path => log_bytes(path)) == before
    remove_file("db/commits.count")
    expect output_of("jobs db") == nightly_listed + audit_listed
  })
}

test "a store whose jobs are all forgotten still notices the loss of its log" with scenarios {
  with_two_jobs(() => {
    _ = output_of("forget db nightly audit")
    _ = output_of("run db tue --checkpoint 0")
    expect log_files.all(path => not log_bytes(path).contains("audit"))
    _ = output_of("forget db nightly")
    for path in log_files { remove_file(path) }
    ran = run_command("forget db nightly")
    expect ran.exit_code == 3 and ran.stderr.contains("it has 0 of the 8 transactions")
  })
}

type Name = a | b | c | d
type Names = List<Name> where 1 <= it.size <= 3

// Each name has two scripts, which differ only in a comment.
data Draft { name: Name, is_revised: Bool = false }

fn Draft.text(self) -> Text {
  "job {@name.name}\nann: add k 1\nann: add k 1{if @is_revised { "\n# revised" } else { "" }}"
}

// A job has a transaction for each of its two phases, and `step` loses the first report it prints.
type Event = finish(Draft) | step(Draft) | forget(Names) | cut_power
type Events = List<Event> where it.size <= 12

data Listed { draft: Draft, has_report: Bool = false }

// This is a slow model of a store. `counted` has a script once for each of its transactions that's
// in the total, and forgetting never touches it.
data Ledger { jobs: List<Listed> = [], counted: List<Draft> = [] }

fn Ledger.committed(self, draft: Draft) -> Int { @counted.count(other => other == draft) }

// Returns the run's exit code.
fn Ledger.run(edit self, draft: Draft, has_output: Bool) -> Int {
  if @jobs.any(job => job.draft.name == draft.name and job.draft != draft) { return 1 }
  if @committed(draft) < 2 and not @jobs.any(job => job.draft == draft) {
    @jobs.push(Listed { draft })
  }

  if @jobs.find_where(job => job.draft == draft) is some(at) {
    if has_output { @jobs[at].has_report = false }
    while @committed(draft) < 2 and not @jobs[at].has_report {
      @counted.push(draft)
      @jobs[at].has_report = not has_output
    }
  }

  if has_output { 0 } else { 4 }
}

fn Ledger.forget(edit self, names: [Name]) -> (Int, Text) {
  if not names.all(name => @jobs.any(job => job.draft.name == name)) { return (2, "") }
  var reports = "", lines = ""
  for name in names {
    at = @jobs.find_where(job => job.draft.name == name) else continue
    if @jobs.remove(at).has_report {
      reports.add("last report of job {name.name}:\njoined phase: 1 committed earlier\n")
    }

    lines.add("job {name.name} is forgotten\n")
  }

  (0, reports + lines)
}

fn Ledger.listing(self) -> Text {
  @jobs
    .map(job => {
      count = @committed(job.draft)
      "job {job.draft.name.name}: {count} of 2 committed\n  ann: {count}\n"
    })
    .join("")
}

test "however scripts are run, interrupted and forgotten, each counts once, as the model has it" (
  events: Events,
  compacts: Bool,
) with scenarios {
  set_time_limit(120s)
  command = "run db script --phase 1{if compacts { " --checkpoint 0" } else { "" }}"
  (a, b, c) = (Draft { name: :a }, Draft { name: :b }, Draft { name: :c })
  start: List<Event> = [:finish(c), :step(a), :finish(b)]
  with_tool(files, () => {
    var ledger = Ledger {}

    // Whatever the events did to the first scripts, each is run again at the end.
    for event in start + events + [:finish(a), :finish(b), :finish(c)] {
      match event {
        :finish(draft) => {
          write_file("script", draft.text())
          earlier = ledger.committed(draft)
          ran = run_command(command)
          expect ran.exit_code == ledger.run(draft, has_output: true)
          expect ran.exit_code != 0
            or ran.stdout.ends_with("complete: {2 - earlier} committed now, {earlier} earlier\n")
        }
        :step(draft) => {
          write_file("script", draft.text())
          expect exit_code_without_output(command) == ledger.run(draft, has_output: false)
        }
        :forget(names) => {
          ran = run_command("forget db {names.map(name => copy name.name).join(" ")}")
          expect (ran.exit_code, ran.stdout) == ledger.forget(names)
        }
        :cut_power => power_loss()
      }

      expect output_of("jobs db") == ledger.listing()
      expect output_of("show db") == "k = {ledger.counted.size}\n"
    }
  })
}

test "whatever fails as a script is run, forgotten and run again, it counts once" with scenarios {
  set_time_limit(120s)
  command = "run db mon --phase 1{each("", " --checkpoint 0")}"
  commands: List<Text> = [command, "forget db nightly", command]
  faulty = each(0..commands.size)
  with_tool(files, () => {
    lose_output(command)
    _ = output_of("forget db nightly")
    for at, next in commands {
      _ = if at == faulty { simulate(() => run_command(next)) } else { run_command(next) }
      if at == faulty and each(false, true) { power_loss() }
    }

    _ = output_of(command)
    expect output_of("show db eu.n") == "eu.n = 3\n"
  })
}
