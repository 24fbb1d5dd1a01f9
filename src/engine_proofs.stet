// The terms and lemmas for the engine's claims. Nothing here runs.
part of engine

// Says that the store has each worker just where the run has it, so that a later run would resume
// from there.
spec fn Run.agrees_with(self, store: Store) -> Bool {
  @committed.size == @script.workers.size and every at, worker in @script.workers {
    @committed[at] == store.progress(@script.job, worker.name)
  }
}

spec fn is_ascending(workers: [Size]) -> Bool {
  every a in 0..workers.size {
    every b in 0..a { workers[b] < workers[a] }
  }
}

// The updates to a record in a worker's transactions from one position up to another.
spec fn updates_between(script: Script, worker: Int, from: Int, to: Int, key: Int) -> [Update] {
  found = script.workers.get(worker) else return []
  transactions = found.transactions
  if 0 <= from <= to <= transactions.size { updates_to(transactions[from..to], key) } else { [] }
}

// The updates to a record in the transactions that these workers committed between two counts.
spec fn updates_committed(
  script: Script,
  workers: [Size],
  earlier: [Size],
  now: [Size],
  key: Int,
) -> [Update] {
  workers.flat_map(
    worker => updates_between(
      script,
      worker,
      earlier.get(worker) else 0,
      now.get(worker) else 0,
      key,
    )
  )
}

spec fn with_share(start: View, share: Share?, keep: Int) -> View {
  if share is some(made) { start.rejoined(made.piece, keep) } else { start }
}

// Rejoins each worker's piece of one record.
spec fn rejoined_shares(start: View, ended: [Turn], key: KeyId, keep: Int) -> View {
  last = ended.last() else return start
  with_share(rejoined_shares(start, ended[..ended.size - 1], key, keep), last.shares.get(key), keep)
}

proof fn not_replaced(records: [(Text, Record)], key: Str, earlier: Record) {
  require every entry in records { entry.0 != key }
  claim identical(latest(records, key, earlier), earlier)
}

proof fn shares_add_up(
  script: Script,
  workers: [Size],
  earlier: [Size],
  now: [Size],
  ended: [Turn],
  key: KeyId,
  keep: Int,
) {
  require ended.size == workers.size, keep >= 1
  require every at, turn in ended {
    is_share_of(
      turn.shares.get(key),
      updates_between(
        script,
        workers[at],
        earlier.get(workers[at]) else 0,
        now.get(workers[at]) else 0,
        key,
      ),
      keep,
    )
  }

  claim every start: View {
    if start.as_bad >= 0 {
      rejoined_shares(start, ended, key, keep)
        == start.after(updates_committed(script, workers, earlier, now, key), keep)
    }
  }

  if workers.last() is some(worker) {
    others = workers[..workers.size - 1]
    shares_add_up(script, others, earlier, now, ended[..others.size], key, keep)
    views.one_after_another(
      updates_committed(script, others, earlier, now, key),
      updates_between(script, worker, earlier.get(worker) else 0, now.get(worker) else 0, key),
      keep,
    )
  }
}
