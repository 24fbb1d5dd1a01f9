// Runs a script's workers side by side, in phases, and logs each phase as one batch.
part engine_proofs

import cores
import ./database { Database }
import ./phases { Phase }
import ./planner { Planner, Policy }
import ./records { Piece, Record, Update }
import ./reports { Outcome }
import ./scripts { KeyId, Script }
import ./slots { Slot, Slots }
import ./stores { Batch, Job, Store, latest }
import ./turns { Share, Turn, is_share_of, updates_to }
import ./views { View, view_of }
import ./worst { Case }

// The store has a job of this name, which came from another script.
pub data NameTaken {}

// Returns how many of each worker's transactions earlier runs have committed.
fn resume(store: Store, script: Script) -> List<Size> {
  claim fails == (store.jobs.get(script.job) is some(begun) and begun.digest != script.digest)
  claim if succeeds {
    result.size == script.workers.size and every at, worker in script.workers {
      result[at] == store.progress(script.job, worker.name)
    }
  }

  job = store.jobs.get(script.job) else return List.filled(script.workers.size, 0)
  if job.digest != script.digest { fail NameTaken {} }
  script.workers.map(worker => job.committed.get(worker.name) else 0)
}

type Run { script: read Script, committed: List<Size>, slots: List<Slot> }

fn Run.is_unfinished(self, worker: Size) -> Bool {
  @committed[worker] < @script.workers[worker].transactions.size
}

fn Run.left(self, worker: Size) -> Size {
  @script.workers[worker].transactions.size - @committed[worker]
}

fn Run.run_turns(edit self, workers: [Size], phase: Phase, store: Store) -> List<Turn> {
  claim identical(@script, old @script) and @committed == old @committed
  claim result.size == workers.size
  claim every at, turn in result {
    @committed[workers[at]] + turn.committed <= @script.workers[workers[at]].transactions.size
  }

  claim every turn in result {
    every key in turn.changed { phase.is_whole(key) }
  }

  claim every turn in result {
    every key, _ in turn.shares { phase.splits.has(key) }
  }

  claim every at, turn in result {
    every key, _ in phase.splits {
      is_share_of(
        turn.shares.get(key),
        updates_between(
          @script,
          workers[at],
          @committed[workers[at]],
          @committed[workers[at]] + turn.committed,
          key,
        ),
        store.keep,
      )
    }
  }

  queues = workers.map(
    worker => @script.workers[worker].transactions[@committed[worker]..].first_items(phase.length)
  )
  with Slots = edit @slots {
    cores.map(queues, queue => turns.run(queue, phase, store.keep))
  }
}

// Moves the workers past their turns, and returns what has to be logged for them.
fn Run.end_turns(edit self, workers: [Size], ended: [Turn], take report: Text) -> Batch {
  proved require is_ascending(workers), workers.size == ended.size
  claim identical(@script, old @script)
  claim @committed.size == old @committed.size
  claim every at, turn in ended {
    workers[at] < @committed.size
      and @committed[workers[at]] == (old @committed)[workers[at]] + turn.committed
  }

  claim every at, count in @committed { workers.has(at) or count == (old @committed)[at] }

  // The batch has the new count of each worker that had a turn, and no other.
  claim result.jobs.size == 1 and result.jobs[0].0 == @script.job
  claim result.jobs[0].1.report == old report
  claim every at, worker in @script.workers {
    if result.jobs[0].1.committed.get(worker.name) is some(count) {
      at < @committed.size and count == @committed[at]
    } else {
      not workers.has(at)
    }
  }

  // The batch has every worker's piece of every record, once.
  claim every key, name in @script.keys {
    every start: View {
      every keep: Int {
        start.rejoined_all(result.pieces, name, keep) == rejoined_shares(start, ended, key, keep)
      }
    }
  }

  // It replaces only the records whose slots changed.
  claim every key, name in @script.keys {
    if every turn in ended { not turn.changed.has(key) } {
      every entry in result.records { entry.0 != name }
    }
  }

  var job = Job { digest: @script.digest, total: @script.transaction_count, report }
  var batch = Batch {}
  for at, turn in ended {
    worker = workers[at]
    @committed[worker] += turn.committed
    job.committed[@script.workers[worker].name] = @committed[worker]
    for key in turn.changed {
      batch.records.push((@script.keys[key], @slots[key].take_change()))
    }

    add_pieces(edit batch.pieces, turn, @script)
  }

  batch.jobs.push((@script.job, job))
  batch
}

fn add_pieces(edit pieces: List<(Text, Piece)>, turn: Turn, script: Script) {
  claim every key, name in script.keys {
    every start: View {
      every keep: Int {
        start.rejoined_all(pieces, name, keep)
          == with_share(start.rejoined_all(old pieces, name, keep), turn.shares.get(key), keep)
      }
    }
  }

  for key, share in turn.shares {
    invariant every other, name in script.keys {
      every start: View {
        every keep: Int {
          start.rejoined_all(pieces, name, keep) == with_share(
            start.rejoined_all(old pieces, name, keep),
            if _rest.has(other) { none } else { turn.shares.get(other) },
            keep,
          )
        }
      }
    }

    pieces.push((script.keys[key], share.piece))
  }
}

// Gives the split records' slots the values that the store has rejoined.
fn Run.reload_splits(edit self, phase: Phase, store: Store) {
  for key, _ in phase.splits { @slots[key] = Slot.new(store.record(@script.keys[key])) }
}

// Gives each worker its turn, commits what they did with its report, and rejoins the split records.
fn Run.run_phase(edit self, edit database: Database, workers: [Size], phase: Phase) -> List<Turn> {
  proved require is_ascending(workers), @agrees_with(database.store)

  // The phase's report is stored, and doesn't take the place of one that's still to be printed.
  proved require database.store.report(@script.job) is none
  claim if succeeds {
    last reports.phase_lines returned lines and database.store.report(@script.job) == lines
  }

  claim identical(@script, old @script)
  claim if succeeds { @agrees_with(database.store) }
  claim if succeeds {
    every at, count in @committed { workers.has(at) or count == (old @committed)[at] }
  }

  claim if succeeds {
    every worker in workers {
      (old @committed)[worker] <= @committed[worker] <= @script.workers[worker].transactions.size
    }
  }

  // A reader in the next phase gets the rejoined value.
  claim if succeeds {
    every key, _ in phase.splits { @slots[key].has(database.store.record(@script.keys[key])) }
  }

  // A split record ends up as if each update that was committed in the phase had been applied once.
  claim if succeeds {
    every key, name in @script.keys {
      if phase.splits.has(key) {
        every bar: Case {
          view_of(database.store.record(name), bar)
            == view_of((old database.store).record(name), bar).after(
              updates_committed(@script, workers, old @committed, @committed, key),
              database.store.keep,
            )
        }
      }
    }
  }

  spec earlier = @committed
  spec store = database.store
  ended = @run_turns(workers, phase, database.store)
  report = reports.phase_lines(@script, Outcome { phase, workers, turns: ended })
  batch = @end_turns(workers, ended, report)
  prove every key, name in @script.keys {
    if phase.splits.has(key) {
      every bar: Case {
        view_of(latest(batch.records, name, store.record(name)), bar)
            .rejoined_all(batch.pieces, name, store.keep)
          == view_of(store.record(name), bar)
            .after(updates_committed(@script, workers, earlier, @committed, key), store.keep)
      }
    }
  } by {
    if phase.splits.has(key) {
      prove every turn in ended { not turn.changed.has(key) }
      not_replaced(batch.records, name, store.record(name))
      shares_add_up(@script, workers, earlier, @committed, ended, key, store.keep)
    }
  }

  database.commit(batch)
  @reload_splits(phase, database.store)
  ended
}

// Runs what's left of the script, and passes each phase's report to `print` once it's durable. It
// begins with any report that an earlier run may not have printed.
pub fn run<E>(
  edit database: Database,
  script: Script,
  take policy: Policy,
  print: fn(Str) fails E,
) {
  // It returns only once the store has all of each worker's transactions.
  claim if succeeds {
    (old database.store).trace(script.job, script.digest) is some(:finished)
      or every worker in script.workers {
        database.store.progress(script.job, worker.name) >= worker.transactions.size
      }
  }

  // It leaves no report in the store, and the log is told of the last one that it drops.
  claim if succeeds { database.store.report(script.job) is none }
  claim if succeeds {
    Database.drop_report never called
      or (last Database.drop_report(_, _, is_final) returned _ and is_final)
  }

  // Whoever waits in a split phase gets a joined phase next.
  claim before Run.run_phase(phase: next) {
    next.is_joined()
      or Run.run_phase never called
      or (last Run.run_phase(phase: previous) returned _ and previous.is_joined())
  }

  match database.store.trace(script.job, script.digest) {
    some(:finished) => return database.checkpoint_if_due()
    some(:unfinished(_)) => database.relist(script.job, script.digest)
    none => {}
  }

  var running = Run {
    script,
    committed: resume(database.store, script),
    slots: script.keys.map(key => Slot.new(database.store.record(key))),
  }

  var workers = List.filled_by(script.workers.size, worker => Size(worker))
  workers.retain(worker => running.is_unfinished(worker))
  if database.store.report(script.job) is some(report) {
    print(reports.earlier_phase_lines(report))
    database.drop_report(script.job, is_final: workers.is_empty())
  }

  // Recovering from a crash copies the log, and later runs take that copy for a checkpoint. So even
  // a run with nothing to commit has to compact it.
  database.checkpoint_if_due()

  var plan = Planner.new(policy, workers.map(worker => running.left(worker)))
  while not workers.is_empty() {
    invariant is_ascending(workers) and running.agrees_with(database.store)
    invariant identical(running.script, script)
    invariant database.store.report(script.job) is none
    invariant every at, worker in script.workers {
      workers.has(at) or running.committed[at] >= worker.transactions.size
    }

    // The report that's dropped once no worker is left is the one that the log is told of.
    invariant Database.drop_report never called
      or (last Database.drop_report(_, _, is_final) returned _ and is_final == workers.is_empty())

    ended = running.run_phase(edit database, workers, plan.phase)
    workers.retain(worker => running.is_unfinished(worker))
    print(database.store.report(script.job) else panic("a phase is committed with its report"))
    database.drop_report(script.job, is_final: workers.is_empty())
    database.checkpoint_if_due(has_more_phases: not workers.is_empty())
    plan.advance(ended)
  }
}
