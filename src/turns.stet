// One worker's turn: the transactions that it runs in one phase, while the others run theirs.
part turns_proofs

import ./phases { Phase }
import ./records { Kind, Piece, Summary, Update }
import ./scripts { KeyId, Step, Transaction }
import ./slots { Slots }
import ./views { holds }
import ./worst { Keep }

// What a `get` saw.
pub data Reading { line: Int, key: KeyId, record: Summary }

// A worker's piece of a split record, and how many updates went into it.
pub data Share { piece: Piece, updates: Int }

// The transaction at which a worker stopped, and the split record that stopped it.
pub data Wait { line: Int, key: KeyId }

// Another worker changed the record while a sampled transaction was on its way to lock it. `kind`
// is what that transaction came to do to it. It's none if no split would have let the transaction
// run, because it reads the record or brings it two kinds of update.
pub data Conflict { key: KeyId, kind: Kind? }

// Nothing here is durable until the phase has been logged.
pub data Turn {
  committed: Size = 0,
  readings: List<Reading> = [],
  changed: List<KeyId> = [],  // These are the slots that this worker was the first to change.
  shares: Map<KeyId, Share> = Map(),
  conflicts: List<Conflict> = [],
  wait: Wait? = none,
}

fn Turn.update_piece(edit self, key: KeyId, update: Update, keep: Keep) {
  if edit @shares.get(key) is some(share) {
    share.piece.absorb(update, keep)
    share.updates += 1
  } else {
    @shares[key] = Share { piece: Piece.of(update, keep), updates: 1 }
  }
}

// The steps of a transaction that go to slots. The lists are reused, to spare the allocator.
type SharedSteps {
  keys: List<Int> = [],
  positions: List<Size> = [],
  versions: List<Int> = [],  // These are from before the locks were taken, and only in a sample.
}

fn SharedSteps.add(edit self, key: KeyId, position: Size, is_sampled: Bool) {
  @keys.push(key)
  @positions.push(position)
  if is_sampled { @versions.push(Slots.version(key)) }
}

fn SharedSteps.clear(edit self) {
  @keys.clear()
  @positions.clear()
  @versions.clear()
}

// Notes one conflict for each record that another worker got to first.
fn Turn.note_conflicts(edit self, transaction: Transaction, raced: Set<KeyId>) {
  var kinds = Map<KeyId, Kind?>()
  for step in transaction.steps {
    if not raced.has(step.key) { continue }
    edit kind = kinds.get_or_insert(step.key, step.action.kind())
    if kind != step.action.kind() { kind = none }
  }

  for key, kind in kinds { @conflicts.push(Conflict { key, kind }) }
}

// Holding all the locks at once makes the transaction atomic. It can't abort, so it never retries.
fn Turn.update_slots(edit self, transaction: Transaction, shared: SharedSteps, keep: Keep) {
  proved require shared.is_part_of(transaction.steps)
  claim every key: KeyId {
    applied_to(key) == updates_at(transaction.steps, shared.positions, key)
  }

  keys = shared.keys[..]
  var raced = Set<KeyId>()
  atomic Slots[..keys] {
    for at, key in keys {
      if shared.versions.get(at) is some(version) and Slots.version(key) != version {
        raced.add(key)
      }
    }

    for at, key in keys {
      match transaction.steps[shared.positions[at]].action {
        :get => @readings.push(Reading { line: transaction.line, key, record: Slots.read(key) })
        :update(update) => if Slots.apply(key, update, keep) { @changed.push(key) }
      }
    }
  }

  if not raced.is_empty() { @note_conflicts(transaction, raced) }
}

// Runs the transactions in order, up to the first that has to wait for the joined phase.
pub fn run(transactions: [Transaction], phase: Phase, keep: Keep) -> Turn {
  // A split record's slot is stale, so nobody reads or updates it.
  claim before Slots.read(key) { phase.is_whole(key) }
  claim before Slots.apply(key, _, _) { phase.is_whole(key) }
  claim every key, share in result.shares {
    phase.splits.get(key) is some(split) and share.piece.kind() == split.kind
  }

  claim every key in result.changed { phase.is_whole(key) }

  // A piece holds each update of the transactions that were committed, once, and no others.
  claim every key, _ in phase.splits {
    is_share_of(result.shares.get(key), updates_to(transactions[..result.committed], key), keep)
  }

  // Any other record's slot is given each of its updates once, in the script's order.
  claim every key: KeyId {
    phase.splits.has(key) or applied_to(key) == updates_to(transactions[..result.committed], key)
  }

  // It stops at the first transaction that has to wait, and nothing waits in a joined phase.
  claim result.committed <= transactions.size
  claim every transaction in transactions[..result.committed] { phase.admits(transaction) }
  claim result.committed == transactions.size or not phase.admits(transactions[result.committed])
  claim if phase.is_joined() { result.committed == transactions.size }

  // A worker that stops short says at which transaction, and names a record that it waits for.
  claim if result.wait is some(wait) {
    transactions.get(result.committed) is some(stopped)
      and wait.line == stopped.line
      and phase.is_blocked_by(stopped, wait.key)
  } else {
    result.committed == transactions.size
  }

  var turn = Turn {}, shared = SharedSteps {}
  for done, transaction in transactions {
    invariant turn.committed == done
    invariant every key: KeyId {
      phase.splits.has(key) or applied_to(key) == updates_to(transactions[..done], key)
    }

    invariant every key in turn.changed { phase.is_whole(key) }
    invariant every key, _ in phase.splits {
      is_share_of(turn.shares.get(key), updates_to(transactions[..done], key), keep)
    }

    if phase.blocker(transaction) is some(key) {
      turn.wait = Wait { line: transaction.line, key }
      break
    }

    // Nobody can see a piece during the phase, so pieces needn't change under the locks.
    shared.clear()
    is_sampled = phase.is_sampled(transaction.line)
    for at, step in transaction.steps {
      invariant every key in shared.keys { phase.is_whole(key) }
      invariant shared.is_part_of(transaction.steps)
      invariant every key: KeyId {
        phase.splits.has(key)
          or updates_at(transaction.steps, shared.positions, key)
            == updates_in(transaction.steps[..at], key)
      }

      invariant every key, _ in phase.splits {
        is_share_of(
          turn.shares.get(key),
          updates_to(transactions[..done], key) + updates_in(transaction.steps[..at], key),
          keep,
        )
      }

      if step.action is :update(update) and phase.route(step) is :to_piece {
        turn.update_piece(step.key, update, keep)
      } else {
        shared.add(step.key, at, is_sampled)
      }
    }

    turn.update_slots(transaction, shared, keep)
    turn.committed += 1
  }

  turn
}

// How all the workers together used a split record in a phase.
pub data Usage { pieces: Int = 0, updates: Int = 0, waits: Int = 0 }

pub fn usages(turns: [Turn]) -> Map<KeyId, Usage> {
  var by_key = Map<KeyId, Usage>()
  for turn in turns {
    for key, share in turn.shares {
      edit usage = by_key.get_or_insert(key, Usage {})
      usage.pieces += 1
      usage.updates += share.updates
    }

    if turn.wait is some(wait) { by_key.get_or_insert(wait.key, Usage {}).waits += 1 }
  }

  by_key
}
