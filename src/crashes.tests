// Kills the real main, cuts its power or fails its disk at each file operation, and checks what's
// left. A kill just after a split phase's sync is a kill during its rejoin.
import sim { Sim }
import tasks
import server/scenarios { check_all_or_nothing, power_loss, remove_file, run_command, write_file }
import ./harness { Files, with_tool }
import ./model { tally_text }
import ./probes { interleaved, log_files, logged_entries }

// Each of ann's transactions adds 1, and each of bob's 100, so a total says how often each ran.
// They take turns to have the peak, so it says whose piece was lost. `whole` has a tally that isn't
// split.
const script = """
  job mixed
  ann: add split 1; add whole 1; worst slow 1 a; max peak 2; tally lag 1001; tally whole 7
  bob: add split 100; add whole 100; worst slow 2 b; max peak 1; tally lag 1002
  ann: add split 1; add whole 1; worst slow 1 a; max peak 3; tally lag 30; tally whole 7
  bob: add split 100; add whole 100; worst slow 2 b; max peak 4; tally lag 2002; get split
  ann: add split 1; add whole 1; worst slow 1 a; max peak 6; tally lag 3001; tally whole 7
  bob: add split 100; add whole 100; worst slow 2 b; max peak 5; tally lag 0
  """

const run_job =
  "run db script --phase 1 --split add:split --split worst:slow --split max:peak --split tally:lag"

const files: Files = [("script", script)]

fn lag_after(ann: Size, bob: Size) -> Text {
  tally_text([1001, 30, 3001][..ann] + [1002, 2002, 0][..bob])
}

fn records_after(ann: Size, bob: Size) -> Text {
  if ann + bob == 0 { return "" }
  cases = List<Text>.filled(bob, "2 b") + List<Text>.filled(ann, "1 a")
  (peak, total) = (max([0, 2, 3, 6][ann], [0, 1, 4, 5][bob]), ann + 100 * bob)
  lag = lag_after(ann, bob)
  whole = if ann == 0 { "{total}" } else { "{total} {tally_text(List.filled(ann, 7))}" }
  "lag = {lag}\npeak = {peak}\nslow = [{cases.join(", ")}]\nsplit = {total}\nwhole = {whole}\n"
}

// Adds up the numbers that follow `prefix` in the text.
fn sum_after(text: Str, prefix: Str) -> Int {
  text.lines()
    .filter_map(line => (try (try line.cut_text(prefix).1).words().first()).to_int())
    .sum()
}

test "whatever fails, each commit is applied once, and none that was reported is lost"
    with scenarios {
  set_time_limit(120s)
  checkpoint = each("", " --checkpoint 1")
  with_tool(files, () => {
    printed = simulate(() => run_command(run_job + checkpoint).stdout)
    if not Sim.has_faults() {
      expect (logged_entries("mixed") < printed.count("phase: ")) == (checkpoint != "")
    }

    if each(false, true) { power_loss() }

    jobs = run_command("jobs db").stdout
    (ann, bob) = (sum_after(jobs, "ann: "), sum_after(jobs, "bob: "))
    expect ann + bob >= sum_after(printed, "phase: ")
    expect run_command("show db").stdout == records_after(ann, bob)

    expect run_command(run_job + checkpoint).exit_code == 0
    power_loss()
    expect run_command("show db").stdout == records_after(3, 3)
  })
}

test "however a job came to finish, the loss of any of it is noticed, even after a power cut"
    with scenarios {
  set_time_limit(120s)
  checkpoint = each("", " --checkpoint 1")
  with_tool(files, () => {
    _ = simulate(() => run_command(run_job + checkpoint))
    expect run_command(run_job + checkpoint).exit_code == 0
    power_loss()
    for path in log_files { remove_file(path) }
    expect run_command("show db").stderr.contains("it has 0 of the 6 transactions")
  })
}

test "a split phase is kept whole or not at all, even if its recovery fails too" with scenarios {
  with_tool(files, () => {
    expect run_command(run_job).exit_code == 0
    write_file(
      "more",
      "job more\nann: add split 1; add whole 1; max peak 8\nbob: add split 2; max peak 7; max new 7",
    )
    check_all_or_nothing("run db more --split add:split --split max:peak", reads: [
      "show db", "jobs db",
    ])
  })
}

test "two runs of a job at once don't count anything twice, and a reader sees whole phases"
    with scenarios {
  with_tool(files, () => {
    write_file("empty", "job empty")
    expect run_command("run db empty").exit_code == 0
    commands = [
      "{run_job} --checkpoint 1",
      "{run_job} --checkpoint 1",
      "show db",
      "percentiles db lag",
    ]
    results = simulate(only: [], () => tasks.map(commands, command => run_command(command)))

    runs = results[..2]
    expect runs.any(ran => ran.exit_code == 0)
    expect runs.all(
      ran => ran.exit_code == 0 or (ran.exit_code == 3 and ran.stderr.contains("in use"))
    )
    expect runs.sum(ran => sum_after(ran.stdout, "phase: ")) == 6
    expect run_command("show db").stdout == records_after(3, 3)
    expect logged_entries("mixed") < runs.sum(ran => ran.stdout.count("phase: "))

    seen = sum_after(results[2].stdout, "whole = ")
    expect results[2].exit_code == 0 and results[2].stdout == records_after(seen % 100, seen / 100)

    // These are the counts that the phases end with.
    expect results[3].exit_code == 0
    expect [(0, 0), (1, 1), (2, 2), (3, 3)].any(((ann, bob)) => {
      lag = lag_after(ann, bob)
      results[3].stdout == "lag = {lag}\nall together = {lag}\n"
    })
  })
}

test "a commit that was shown after a kill survives a power cut" with scenarios {
  with_tool(files, () => {
    _ = simulate(replay: "crash(Disk.sync, 4)", () => run_command(run_job))
    expect run_command("show db").stdout == records_after(1, 1)
    power_loss()
    expect run_command("show db").stdout == records_after(1, 1)
  })
}

// These workers are left to conflict, on a record of each kind. Their delays keep rising, so losing
// any phase's pieces changes all four records.
const rivals = ["ann", "bob", "cat"]
const rounds = 70

fn delay_of(worker: Int, round: Int) -> Int { 3 * round + (worker + round) % 3 }

fn rivals_script() -> Text {
  var text = "job rivals\n"
  for round in 0..rounds {
    for worker, name in rivals {
      delay = delay_of(worker, round)
      text.add(
        "{name}: add total {1000.pow(worker)}; max peak {delay}; worst slow {delay} {name}; tally lag {delay}\n"
      )
    }
  }

  text
}

fn rivals_records_after(committed: [Int]) -> Text {
  var total = 0, cases = List<(Int, Text)>()
  for worker, count in committed {
    total += count * 1000.pow(worker)
    for round in 0..count { cases.push((delay_of(worker, round), rivals[worker])) }
  }

  worst = cases.sorted().reversed()
  (peak, _) = worst.first() else return ""
  listed = worst.first_items(10).map(((delay, name)) => "{delay} {name}")
  lag = tally_text(cases.map(case => case.0))
  "lag = {lag}\npeak = {peak}\nslow = [{listed.join(", ")}]\ntotal = {total}\n"
}

// The search for faults leaves the workers in an order that has no conflicts, so this names its
// own.
test "a fault in a split that conflicts caused loses nothing and repeats nothing" with scenarios {
  set_time_limit(120s)
  (checkpoint, operation, last_call) = each(
    ("", "Disk.sync", 12),
    ("", "Disk.write_at", 20),
    (" --checkpoint 1", "Disk.sync", 30),
    (" --checkpoint 1", "Disk.write_at", 36),
  )

  call = each(1..=last_call)
  fault = each("crash({operation}, {call})", "error({operation}, {call}, failed(full))")
  command = "run db rivals --phase 10 --sample 1 --threshold 1{checkpoint}"
  with_tool(files, () => {
    write_file("rivals", rivals_script())
    printed = simulate(replay: "{interleaved}, {fault}", () => run_command(command).stdout)
    if each(false, true) { power_loss() }

    // The runs are alike up to their faults, so the last shows which phases the others hit.
    if call == last_call {
      for split in ["total for add", "peak for max", "slow for worst", "lag for tally"] {
        expect printed.contains("split {split} (contested: ")
        expect printed.contains("split {split} (still busy: ")
      }

      expect (logged_entries("rivals") < printed.count("phase: ")) == (checkpoint != "")
    }

    jobs = run_command("jobs db").stdout
    committed = rivals.map(name => sum_after(jobs, "{name}: "))
    expect committed.sum() >= sum_after(printed, "phase: ")
    expect run_command("show db").stdout == rivals_records_after(committed)

    expect run_command(command).exit_code == 0
    power_loss()
    expect run_command("show db").stdout == rivals_records_after([rounds; 3])
  })
}
