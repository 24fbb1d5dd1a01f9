// Kills the real main, cuts its power or fails its disk at each file operation, and checks what's
// left. A kill just after a split phase's sync is a kill during its rejoin.
import sim { Sim }
import tasks
import server/scenarios { check_all_or_nothing, power_loss, run_command, write_file }
import ./main
import ./probes { logged_batches }

// Each of ann's transactions adds 1, and each of bob's 100, so a total says how often each ran.
const script = """
  job tally
  ann: add split 1; add whole 1; worst slow 1 a
  bob: add split 100; add whole 100; worst slow 2 b
  ann: add split 1; add whole 1; worst slow 1 a
  bob: add split 100; add whole 100; worst slow 2 b; get split
  ann: add split 1; add whole 1; worst slow 1 a
  bob: add split 100; add whole 100; worst slow 2 b
  """

const run_job = "run db script --phase 1 --split add:split --split worst:slow"

fn with_tool(scene: fn()) {
  scenarios.run(main.main, autostart: false, files: [("script", script)], scene)
}

fn records_after(ann: Size, bob: Size) -> Text {
  if ann + bob == 0 { return "" }
  cases = List<Text>.filled(bob, "2 b") + List<Text>.filled(ann, "1 a")
  "slow = [{cases.join(", ")}]\nsplit = {ann + 100 * bob}\nwhole = {ann + 100 * bob}\n"
}

// Adds up the numbers that follow `prefix` in the text.
fn sum_after(text: Str, prefix: Str) -> Int {
  text.lines()
    .filter_map(line => (try (try line.cut_text(prefix).1).words().first()).to_int())
    .sum()
}

test "whatever fails, each commit is applied once, and none that was reported is lost"
    with scenarios {
  set_time_limit(120s)
  checkpoint = each("", " --checkpoint 1")
  with_tool(() => {
    printed = simulate(() => run_command(run_job + checkpoint).stdout)
    if not Sim.has_faults() {
      expect (logged_batches("tally") < printed.count("phase: ")) == (checkpoint != "")
    }

    if each(false, true) { power_loss() }

    jobs = run_command("jobs db").stdout
    (ann, bob) = (sum_after(jobs, "ann: "), sum_after(jobs, "bob: "))
    expect ann + bob >= sum_after(printed, "phase: ")
    expect run_command("show db").stdout == records_after(ann, bob)

    expect run_command(run_job + checkpoint).exit_code == 0
    power_loss()
    expect run_command("show db").stdout == records_after(3, 3)
  })
}

test "a split phase is kept whole or not at all, even if its recovery fails too" with scenarios {
  with_tool(() => {
    expect run_command(run_job).exit_code == 0
    write_file("more", "job more\nann: add split 1; add whole 1\nbob: add split 2; max peak 7")
    check_all_or_nothing("run db more --split add:split", reads: ["show db", "jobs db"])
  })
}

test "two runs of a job at once don't count anything twice, and a reader sees whole phases"
    with scenarios {
  with_tool(() => {
    write_file("empty", "job empty")
    expect run_command("run db empty").exit_code == 0
    commands = ["{run_job} --checkpoint 1", "{run_job} --checkpoint 1", "show db"]
    results = simulate(only: [], () => tasks.map(commands, command => run_command(command)))

    runs = results[..2]
    expect runs.any(ran => ran.exit_code == 0)
    expect runs.all(
      ran => ran.exit_code == 0 or (ran.exit_code == 3 and ran.stderr.contains("in use"))
    )
    expect runs.sum(ran => sum_after(ran.stdout, "phase: ")) == 6
    expect run_command("show db").stdout == records_after(3, 3)
    expect logged_batches("tally") < runs.sum(ran => ran.stdout.count("phase: "))

    seen = sum_after(results[2].stdout, "whole = ")
    expect results[2].exit_code == 0 and results[2].stdout == records_after(seen % 100, seen / 100)
  })
}

test "a commit that was shown after a kill survives a power cut" with scenarios {
  with_tool(() => {
    _ = simulate(replay: "crash(Disk.sync, 4)", () => run_command(run_job))
    expect run_command("show db").stdout == records_after(1, 1)
    power_loss()
    expect run_command("show db").stdout == records_after(1, 1)
  })
}
