// hotsplit: the command that drives a store.
import cli
import error
import io
import system
import ./database { Database }
import ./delays { Target }
import ./engine
import ./phases
import ./pins { Pin }
import ./planner { Policy, Threshold }
import ./pools
import ./queries { Percent, Query }
import ./readers
import ./reports
import ./scripts { Script }
import ./stores { Store }
import ./worst { Keep }

const default_keep = 10

// A statistics store that splits its most contested records among the workers.
//
// A script begins with `job NAME`, and each later line is `WORKER: OPERATION; OPERATION ...`. The
// operations are `add KEY N`, `max KEY N`, `worst KEY N LABEL`, `tally KEY N` and `get KEY`.
//
// `tally` counts one delay of N, which is 0 or more. `get` and `show` print a tally's count, p50,
// p95, p99 and max. Delays are rounded up to three significant digits, so a percentile can be up to
// 1% too high. The count and the max are exact.
type Command =
  | run(store: cli.File, script: cli.File, RunOptions)  // run a script, or resume it
  | show(store: cli.File, keys: List<Text>)             // print these records, or all of them
  // print each chosen record's tally, and then all of them pooled. With no KEYS and no --prefix,
  // every record that has a tally is chosen
  | percentiles(store: cli.File, keys: List<Text>, PercentileOptions)
  | jobs(store: cli.File)  // print how much of each job is committed
  // stop listing these jobs, and free their names. What they added to the records stays, and the
  // same script never adds it again. If a job's last run was interrupted, its last report is
  // printed first
  | forget(store: cli.File, job: JobNames)

type JobNames = List<Text> where it.size > 0

data RunOptions {
  keep: Keep?,  // how many worst cases the lists of a new store keep, if not 10
  // the most transactions that a worker runs in a phase. By default it's 10000, or if sampling is
  // on and at least 10000 are left in all, a sixteenth of the most that one worker has left,
  // rounded up, and at most 10000
  phase: phases.Length?,
  sample: Size = 8,  // look for conflicts in one of every N transactions, or in none if N is 0
  threshold: Threshold = 8,  // split a record after this many sampled conflicts in a phase
  // split a record whether or not it's contested. KIND is add, max, worst or tally
  split: List<Pin>,
  checkpoint: Size = 4 << 20,  // compact the log once it has grown by at least this many bytes
}

data PercentileOptions {
  prefix: List<Text>,  // also choose every record that has a tally and whose key begins with TEXT
  // print percentile P, in place of 50, 95 and 99. P is above 0 and at most 100, with at most three
  // digits after a point
  at: List<Percent>,
  // also print exactly how many delays are above N, which is 0 or more, and has at most three
  // significant digits
  over: List<Target>,
}

Command is cli.Cli
RunOptions is cli.Cli { split as "--split KIND:KEY" }

PercentileOptions is cli.Cli {
  prefix as "--prefix TEXT", at as "--at P", over as "--over N"
}

type Failure = refused(Text) | unusable(Text) | store_failed(Text) | output_lost(Text)

fn print(text: Str) {
  claim if succeeds { io.printed() == text.bytes }

  io.write_stdout(text) catch e { fail Failure.output_lost("output was lost: {e.unquoted()}") }
}

fn store_failure(e: error.Error) -> Failure {
  :store_failed(
    if e.cause is :busy { "the store is in use by another run" } else { e.operator_message() }
  )
}

// The log's errors don't tell this mistake from a failing disk.
fn is_file_in_the_way(folder: Path) -> Bool {
  _ = io.Folder.open_to_read(folder) catch e { return e.reason is :not_folder }
  false
}

fn read_script(file: cli.File) -> Script {
  contents = io.read(file.path()) catch e { fail Failure.unusable("{e.unquoted()}") }
  scripts.parse_bytes(contents) catch e {
    fail Failure.refused("line {e.line}: {e.problem.message}")
  }
}

fn policy_for(script: Script, options: RunOptions) -> Policy {
  claim if succeeds {
    result.length == options.phase
      and result.sample_interval == options.sample
      and result.threshold == options.threshold
  }

  pinned = pins.resolve(options.split, script) catch problem {
    fail Failure.unusable(match problem {
      :unused(key) => "can't split {key}, which the script doesn't use"
      :two_kinds(key) => "can't split {key} for two kinds of operation"
    })
  }

  Policy {
    length: options.phase,
    sample_interval: options.sample,
    threshold: options.threshold,
    pinned,
  }
}

// Says that the text is the job's report, and is marked if it comes from an earlier run.
spec fn is_stored_report(text: Str, script: Script) -> Bool {
  last Store.report(_, script.job) returned some(report)
    and text == if Database.commit called { report } else { reports.earlier_phase_lines(report) }
}

fn run(folder: Path, script: Script, options: RunOptions) {
  // All that's printed before the job is complete is its report, as the store has it.
  claim before print(text) { engine.run returned _ or is_stored_report(text, script) }

  // A report stays in the store until it has been printed.
  claim before Database.drop_report(_, job, _) {
    job == script.job and last print(text) returned _ and is_stored_report(text, script)
  }

  // A run that succeeds has finished its job, and printed a report of every phase that it
  // committed.
  claim if succeeds { engine.run returned _ }
  claim if succeeds { reports.phase_lines.calls.size == Database.commit.calls.size }
  claim if succeeds {
    after reports.phase_lines(_, _) returned lines { print(lines) called }
  }

  claim if succeeds { io.write_stdout never failed }

  policy = policy_for(script, options)
  var db = database.open(folder, if_missing: :create(options.keep else default_keep)) catch e {
    if is_file_in_the_way(folder) { fail Failure.unusable("a store has to be in a folder") }
    fail store_failure(e)
  }

  if options.keep is some(keep) and keep != db.store.keep {
    fail Failure.refused("this store was made with --keep {db.store.keep}, which can't be changed")
  }

  db.set_checkpoint_size(options.checkpoint)
  first_revision = db.store.revision
  engine.run(edit db, script, policy, report => print(report)) catch e {
    fail match e {
      engine.NameTaken(_) => Failure.refused("job {script.job} was begun by a different script")
      error.Error(problem) => store_failure(problem)
      Failure(failure) => failure
    }
  }

  // A run forgets nothing, so each of its revisions is a transaction.
  committed = db.store.revision - first_revision
  (take db).close()
  print(reports.completion_line(script, committed))
}

fn no_store(folder: cli.File) -> Failure { :unusable("there's no store in {folder}") }

// This is for a command that needs the store to exist already.
fn lookup_failure(folder: cli.File, e: error.Error) -> Failure {
  if e.cause is :missing or is_file_in_the_way(folder.path()) {
    no_store(folder)
  } else {
    store_failure(e)
  }
}

fn read_store(folder: cli.File) -> Store {
  store = readers.read_and_sync(folder.path()) catch e { fail lookup_failure(folder, e) }
  store else fail no_store(folder)
}

fn forget(folder: cli.File, names: [Text]) {
  // It forgets just the jobs that were named, all at once, and only if the store has each of them.
  claim Database.forget_jobs.calls.size <= 1
  claim before Database.forget_jobs(db, jobs) {
    every job: Text { jobs.has(job) == names.has(job) }
      and every job in names { db.store.jobs.has(job) }
  }

  // No report goes with its job unless it has been printed.
  claim before Database.forget_jobs(db, jobs) {
    every job in jobs {
      if db.store.report(job) is some(report) {
        print(reports.last_report_lines(job, report)) returned _
      }
    }
  }

  // It prints nothing but those reports until the jobs are forgotten.
  claim before print(text) {
    Database.forget_jobs returned _ or last reports.last_report_lines returned text
  }

  claim if succeeds { Database.forget_jobs returned _ }

  var db = database.open(folder.path(), if_missing: :refuse) catch e {
    fail lookup_failure(folder, e)
  }

  jobs = Set.of(names)
  unknown = jobs.keys().filter(job => not db.store.jobs.has(job))
  if not unknown.is_empty() {
    fail Failure.unusable("there's no job named {unknown.join(" or ")}")
  }

  // No later run could print these.
  for job in jobs {
    if db.store.report(job) is some(report) { print(reports.last_report_lines(job, report)) }
  }

  db.forget_jobs(jobs) catch e { fail store_failure(e) }
  db.checkpoint_if_due()
  (take db).close()
  print(reports.forgotten_lines(jobs))
}

fn show(store: Store, keys: [Text]) {
  var text = ""
  for key in if keys.is_empty() { store.records.keys().sorted() } else { copy keys } {
    text.add(reports.record_line(key, store.record(key).summary()))
  }

  print(text)
}

fn percentiles(store: Store, keys: [Text], options: PercentileOptions) {
  query = Query {
    percents: if options.at.is_empty() { queries.usual.percents } else { options.at },
    targets: options.over,
  }

  print(reports.percentile_lines(store, pools.choose(store, keys, options.prefix), query))
}

fn execute(command: Command) {
  match command {
    :run(store, script, options) => run(store.path(), read_script(script), options)
    :show(store, keys) => show(read_store(store), keys)
    :percentiles(store, keys, options) => percentiles(read_store(store), keys, options)
    :jobs(store) => print(reports.job_lines(read_store(store)))
    :forget(store, names) => forget(store, names)
  }
}

fn main() -> u8 {
  command = cli.read<Command>("hotsplit") catch e { return cli.report(e) }
  execute(command) catch failure {
    (exit_code, message) = match failure {
      :refused(message) => (u8(1), message)
      :unusable(message) => (u8(2), message)
      :store_failed(message) => (u8(3), message)
      :output_lost(message) => (u8(4), message)
    }

    return io.report(exit_code, "hotsplit: {system.unquoted_line(message)}")
  }

  0
}
