// Interrupts a job in every way, and checks what its user has been told by all its runs together.
import server/scenarios {
  CommandResult, power_loss, run_command, set_disk_fault, start_command, wait, write_file,
}
import ./harness { lose_output, with_tool }
import ./probes { log_files, log_bytes }

// With one worker, each reading has one right answer. `own` is read in split and joined phases, and
// `hot` only in joined ones.
const script = """
  job watch
  ann: add hot 1; add own 1; get own
  ann: add hot 1; get hot
  ann: add hot 1; add own 1; get own
  ann: add hot 1; add own 1; get own
  ann: get hot
  """

const readings = [
  "  ann, line 2: own = 1",
  "  ann, line 3: hot = 2",
  "  ann, line 4: own = 2",
  "  ann, line 5: own = 3",
  "  ann, line 6: hot = 4",
]

// Cuts a run's output before each line that isn't indented, and leaves out `is complete`.
fn reports_in(printed: Str) -> List<Text> {
  var reports = List<Text>()
  for line in printed.lines() {
    if not line.starts_with("  ") { reports.push("") }
    reports[reports.size - 1].add("{line}\n")
  }

  reports.filter(report => not report.starts_with("job watch is complete: "))
}

// `reports` has what the runs have printed, without the repeats that said they were.
type User { command: Text, reports: List<Text> = [], has_seen_success: Bool = false }

fn User.see(edit self, ran: CommandResult) {
  if @has_seen_success { expect reports_in(ran.stdout).is_empty() }
  if ran.exit_code == 0 { @has_seen_success = true }
  for at, report in reports_in(ran.stdout) {
    original = report.replace(" committed earlier\n", " committed\n")
    expect report == original or at == 0
    if report == original or @reports.last() != original { @reports.push(original) }
  }

  // Each transaction has one reading, so these count what's been reported.
  seen = @reports.join("").lines().filter(line => line.contains(" = "))
  expect seen.join("\n") == readings.first_items(seen.size).join("\n")
  if ran.stdout.contains("is complete") { expect seen.size == readings.size }
  for report in @reports {
    expect report.starts_with("split phase: ") == report.contains("  split hot for add (asked for)")
  }
}

fn User.run_without_output(edit self) {
  lose_output(@command)
  @see(CommandResult { exit_code: 4 })
}

// Nothing that was reported may be missing from the store.
fn User.check_store(self) {
  reported = @reports.sum(report => report.count(" = "))
  jobs = run_command("jobs db").stdout
  committed = jobs.lines().filter_map(line => (try line.strip_prefix("  ann: ")).to_int()).sum()
  expect reported <= committed
}

fn User.finish(edit self) {
  for _ in 0..2 {
    ran = run_command(@command)
    expect ran.exit_code == 0 and ran.stdout.contains("is complete")
    @see(ran)
    power_loss()
  }

  expect run_command("show db hot own").stdout == "hot = 4\nown = 3\n"
}

fn with_user(compacts: Bool, scene: fn(edit User)) {
  options = "--phase 1 --split add:hot{if compacts { " --checkpoint 0" } else { "" }}"
  with_tool([("script", script)], () => {
    var user = User { command: "run db script {options}" }
    scene(edit user)
    user.finish()
  })
}

// A test can replay only one crash, so this times its kill instead.
fn kill_at_sync(command: Str, call: Int) -> CommandResult {
  set_disk_fault(:slow(1s), optional: true)
  process = start_command(command)
  wait(1s * call - 500ms)
  process.signal(:kill)
  exit_code = process.wait_for_exit(1m) else panic("a run ends")
  set_disk_fault(:ok)
  CommandResult { exit_code, stdout: process.stdout() }
}

// This job has a reading of its own, and is long enough to have the log compacted.
fn run_other_job(name: Str) {
  write_file("other", "job {name}\n" + "bob: add other 1\n".repeat(20) + "bob: get other")
  ran = run_command("run db other --phase 1 --checkpoint 0")
  expect ran.exit_code == 0 and not ran.stdout.contains("ann, ")
}

test "whatever fails in a run or in its resumption, each report is printed, and a repeat says so"
    with scenarios {
  set_time_limit(120s)
  with_user(each(false, true), (edit user) => {
    if each(false, true) { user.run_without_output() }
    user.see(simulate(() => run_command(user.command)))
    if each(false, true) { power_loss() }
    user.check_store()
  })
}

type Call = Int where 1 <= it <= 12
type Event = lose_output | kill(at_sync: Call) | fail_disk(at_sync: Call) | cut_power | other_job
type Events = List<Event> where it.size <= 6

test "however often a job is interrupted, each report is printed, and a repeat says so" (
  events: Events,
  compacts: Bool,
) with scenarios {
  set_time_limit(120s)
  with_user(compacts, (edit user) => {
    for at, event in events {
      match event {
        :lose_output => user.run_without_output()
        :kill(call) => user.see(kill_at_sync(user.command, call))
        :fail_disk(call) => {
          set_disk_fault(:error_after(call - 1), optional: true)
          user.see(run_command(user.command))
          set_disk_fault(:ok)
        }
        :cut_power => power_loss()
        :other_job => run_other_job("other{at}")
      }

      user.check_store()
    }
  })
}

test "wherever each job is killed, the reports that were printed don't pile up" with scenarios {
  set_time_limit(120s)
  call = each(1..=6)
  command = "run db reads --checkpoint 2000"
  with_tool([], () => {
    for job in 0..20 {
      write_file("reads", "job reads{job}\n" + "ann: get k\n".repeat(40))
      _ = kill_at_sync(command, call)
      expect run_command(command).exit_code == 0
    }

    // Each report has over 1,000 bytes, so four of them are twice --checkpoint.
    expect log_files.sum(path => log_bytes(path).utf8_lossy().count("line 2: k = none")) <= 4
  })
}
