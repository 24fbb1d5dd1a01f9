// What commands say of a store while another one is changing it.
import sim
import server/scenarios {
  CommandResult, HostProcess, becomes_true, checkpoint, count_files_containing, main_host,
  read_file_bytes, write_file, remove_file, run_command, set_disk_fault, start_command, wait,
}
import ./harness { Files, failure, with_tool }
import ./model { tally_text }

// Job b's first phase commits nothing if `k` is split for `max`, but it does get the job listed.
const files: Files = [
  ("a", "job a\nw: add k 1; tally t 1"),
  ("b", "job b\n" + "w: add k 100; tally t 2\n".repeat(2)),
  ("c", "job c\n" + "w: add k 1000; tally t 3\n".repeat(2)),
]

const readers: List<Text> = ["show db k", "jobs db", "percentiles db"]

// How much of each job is committed, or none if it isn't listed.
data State { a: Size? = 1, b: Size? = none, c: Size? = none }

// What each of the readers prints.
fn State.readings(self) -> List<CommandResult> {
  (b, c) = (@b else 0, @c else 0)
  var jobs = ""
  for (name, committed, total) in [("a", @a, 1), ("b", @b, 2), ("c", @c, 2)] {
    if committed is some(count) {
      jobs.add("job {name}: {count} of {total} committed\n  w: {count}\n")
    }
  }

  tally = tally_text([1] + List.filled(b, 2) + List.filled(c, 3))
  [
    CommandResult { stdout: "k = {1 + 100 * b + 1000 * c}\n" },
    CommandResult { stdout: jobs },
    CommandResult { stdout: "t = {tally}\nall together = {tally}\n" },
  ]
}

fn with_job_a(scene: fn()) {
  with_tool(files, () => {
    expect run_command("run db a").exit_code == 0
    scene()
  })
}

fn result_of(process: HostProcess) -> CommandResult {
  exit_code = process.wait_for_exit(5m) else panic("a command ends")
  CommandResult { exit_code, stdout: process.stdout(), stderr: process.stderr() }
}

fn fail_syncs(count: Int) {
  main_host().edit_disk(disk => { disk.failing_syncs = count })
}

test "a phase whose sync is slow and then fails is never shown" with scenarios {
  with_job_a(() => {
    set_disk_fault(:slow(2s))
    run = start_command("run db b")
    expect becomes_true(1m, () => count_files_containing("joined phase: 2") > 0)
    fail_syncs(1)
    started = readers.map(reader => start_command(reader))
    expect result_of(run).exit_code == 3
    expect readers.map(reader => run_command(reader)) == State {}.readings()
    expect started.map(process => result_of(process)) == State {}.readings()
  })
}

// A command that changes the store, and the store as it is before that and after each commit.
data Writer { command: Text, states: List<State> }

fn each_writer() -> Writer {
  phases = [State {}] + [0, 1, 1, 2].map(count => State { b: count })
  each(
    Writer { command: "run db b --phase 1 --split max:k", states: phases },
    Writer { command: "run db b --phase 1 --split max:k --checkpoint 0", states: phases },
    Writer { command: "forget db a", states: [State {}, State { a: none }] },
  )
}

const most_operations = 240

type Fate = goes_on | fails_to_sync | is_killed

test "wherever a writer is, and whatever becomes of it, a reader prints a commit, and a recent one"
    with scenarios {
  set_time_limit(120s)
  (writer, operation, fate) = (each_writer(), each(1..=most_operations), each(Fate.all))
  with_job_a(() => {
    since = checkpoint()
    (_, beside) = sim.pause_at_file_operation(
      operation,
      1m,
      () => run_command(writer.command),
      caller => {
        reported = since.output().count("phase: ") + since.output().count("is forgotten")
        started = readers.map(reader => start_command(reader))
        wait(100ms)

        // Any that are still waiting only go on once another job has taken the writer's place.
        for process in started { process.signal(:stop) }
        if fate is :fails_to_sync { fail_syncs(1) }
        if fate is :is_killed { sim.kill(caller) }
        (reported, started)
      },
    )

    if operation == most_operations { expect beside is none }
    (reported, started) = beside else return
    fail_syncs(0)
    now = readers.map(reader => run_command(reader))
    last = writer.states.find_last_where(state => state.readings() == now)
      else panic("the store has whole commits")
    expect run_command("run db c").exit_code == 0

    allowed = writer.states[reported..=last] + [State { ..writer.states[last], c: 2 }]
    for at, process in started {
      process.signal(:cont)
      expect allowed.map(state => state.readings()[at]).has(result_of(process))
    }
  })
}

test "a reader has every phase that was reported, even if the watermark is left behind"
    with scenarios {
  with_job_a(() => {
    before = read_file_bytes("db/commits.count") else panic("a run writes a watermark")
    set_disk_fault(:slow(1s))
    run = start_command("run db b --phase 1")
    expect becomes_true(1m, () => run.stdout().contains("phase: "))
    remove_file("db/commits.count")
    write_file("db/commits.count", before)
    expect becomes_true(1m, () => run.stdout().count("phase: ") == 2)
    started = readers.map(reader => start_command(reader))
    expect started.map(process => result_of(process)) == State { b: 2 }.readings()
  })
}

test "a run doesn't wait for a reader of a store that was left in good order" with scenarios {
  operation = each(1..=60)
  with_job_a(() => {
    (shown, ran) = sim.pause_at_file_operation(
      operation,
      1m,
      () => run_command("show db k"),
      _ => start_command("run db b").wait_for_exit(10s) == 0,
    )

    expect ran != false and (operation < 60 or ran is none)
    expect shown == State {}.readings()[0] or shown == State { b: 2 }.readings()[0]
  })
}

// Has a process wait for `delay` after every few file operations, while the others go on. A read
// from an open file doesn't count as one, so test/slow_reads.py has to delay those.
fn result_when_slowed(process: HostProcess, operations: Int, delay: Duration) -> CommandResult {
  for _ in 0..300 {
    if process.exit_code() is not none { break }
    _ = sim.pause_at_file_operation(
      operations + 1,
      1m,
      () => wait(10ms),
      _ => process.signal(:stop),
    )
    wait(delay)
    process.signal(:cont)
  }

  result_of(process)
}

test "however it's held up, a reader prints a commit during a run, and a writer gives way"
    with scenarios {
  set_time_limit(120s)
  (operations, delay) = (each(1..=12), each(700ms, 1900ms, 5300ms))
  (command, options) = (each("show db k", "run db c", "forget db a"), each("", "--checkpoint 0"))
  with_job_a(() => {
    write_file("long", "job long\n" + "w: add k 100\n".repeat(2000))
    set_disk_fault(:slow(1s))
    run = start_command("run db long --phase 1 {options}")
    expect becomes_true(1m, () => run.stdout().contains("phase: "))
    ran = result_when_slowed(start_command(command), operations, delay)
    expect run.exit_code() is none
    if command.starts_with("show") {
      expect ran.stderr == "" and ran.exit_code == 0
      expect ran.stdout.starts_with("k = ") and ran.stdout.ends_with("01\n")
    } else {
      expect ran == failure(3, "the store is in use by another run")
    }
  })
}
