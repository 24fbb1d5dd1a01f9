// Runs a script's workers side by side, in phases, and logs each phase as one batch.
import cores
import ./database { Database }
import ./phases { Phase }
import ./planner { Planner, Policy }
import ./scripts { Script }
import ./slots { Slot, Slots }
import ./stores { Batch, Job, Store }
import ./turns { Turn }

// The store has a job of this name, which came from another script.
pub data NameTaken {}

// A phase that has ended. It has a turn for each worker that had work left.
pub data Outcome { phase: read Phase, workers: [Size], turns: List<Turn> }

// Returns how many of each worker's transactions earlier runs have committed.
fn resume(store: Store, script: Script) -> List<Size> {
  job = store.jobs.get(script.job) else return List.filled(script.workers.size, 0)
  if job.digest != script.digest { fail NameTaken {} }
  script.workers.map(worker => job.committed.get(worker.name) else 0)
}

type Run { script: read Script, committed: List<Size>, slots: List<Slot> }

fn Run.is_unfinished(self, worker: Size) -> Bool {
  @committed[worker] < @script.workers[worker].transactions.size
}

fn Run.run_turns(edit self, workers: [Size], phase: Phase, store: Store) -> List<Turn> {
  queues = workers.map(
    worker => @script.workers[worker].transactions[@committed[worker]..].first_items(phase.length)
  )
  with Slots = edit @slots {
    cores.map(queues, queue => turns.run(queue, phase, store.keep))
  }
}

// Moves the workers past their turns, and returns what has to be logged for them.
fn Run.end_turns(edit self, outcome: Outcome) -> Batch {
  var job = Job { digest: @script.digest, total: @script.transaction_count() }, batch = Batch {}
  for at, turn in outcome.turns {
    worker = outcome.workers[at]
    @committed[worker] += turn.committed
    job.committed[@script.workers[worker].name] = @committed[worker]
    for key in turn.changed {
      batch.records.push((@script.keys[key], @slots[key].take_change()))
    }

    for key, share in turn.shares { batch.pieces.push((@script.keys[key], share.piece)) }
  }

  batch.jobs.push((@script.job, job))
  batch
}

// Gives the split records' slots the values that the store has rejoined.
fn Run.reload_splits(edit self, phase: Phase, store: Store) {
  for key, _ in phase.splits { @slots[key] = Slot.new(store.record(@script.keys[key])) }
}

// Runs what's left of the script, and passes each phase to `report` once it's durable.
pub fn run<E>(
  edit database: Database,
  script: Script,
  take policy: Policy,
  report: fn(Outcome) fails E,
) {
  var running = Run {
    script,
    committed: resume(database.store, script),
    slots: script.keys.map(key => Slot.new(database.store.record(key))),
  }

  var workers = List.filled_by(script.workers.size, worker => Size(worker))
  var plan = Planner.new(policy)
  loop {
    workers.retain(worker => running.is_unfinished(worker))
    if workers.is_empty() { return }

    phase = plan.phase
    outcome = Outcome { phase, workers, turns: running.run_turns(workers, phase, database.store) }
    database.commit(running.end_turns(outcome))
    running.reload_splits(phase, database.store)
    report(outcome)
    plan.advance(outcome.turns)
  }
}
