// One worker's turn: the transactions that it runs in one phase, while the others run theirs.
import ./phases { Phase }
import ./records { Piece, Record, Update }
import ./scripts { KeyId, Transaction }
import ./slots { Slots }
import ./worst { Keep }

// What a `get` saw.
pub data Reading { line: Int, key: KeyId, record: Record }

// A worker's piece of a split record, and how many updates went into it.
pub data Share { piece: Piece, updates: Int }

// The transaction at which a worker stopped, and the split record that stopped it.
pub data Wait { line: Int, key: KeyId }

// Nothing here is durable until the phase has been logged.
pub data Turn {
  committed: Size = 0,
  readings: List<Reading> = [],
  changed: List<KeyId> = [],  // These are the slots that this worker was the first to change.
  shares: Map<KeyId, Share> = Map(),
  wait: Wait? = none,
}

fn Turn.update_piece(edit self, key: KeyId, update: Update, keep: Keep) {
  if edit @shares.get(key) is some(share) {
    share.piece.absorb(update, keep)
    share.updates += 1
  } else {
    @shares[key] = Share { piece: Piece.of(update, keep), updates: 1 }
  }
}

// Holding all the locks at once makes the transaction atomic. It can't abort, so it never retries.
// `shared` has the positions of the steps that need slots, and `locks` has their keys.
fn Turn.update_slots(
  edit self,
  transaction: Transaction,
  shared: [Size],
  locks: [Int],
  keep: Keep,
) {
  atomic Slots[..locks] {
    for at, key in locks {
      match transaction.steps[shared[at]].action {
        :get => {
          record = Slots.read(key)
          @readings.push(Reading { line: transaction.line, key, record })
        }
        :update(update) => if Slots.apply(key, update, keep) { @changed.push(key) }
      }
    }
  }
}

// Runs the transactions in order, up to the first that has to wait for the joined phase.
pub fn run(transactions: [Transaction], phase: Phase, keep: Keep) -> Turn {
  var turn = Turn {}, shared = List<Size>(), locks = List<Int>()
  for transaction in transactions {
    if phase.blocker(transaction) is some(key) {
      turn.wait = Wait { line: transaction.line, key }
      break
    }

    // Nobody can see a piece during the phase, so pieces needn't change under the locks.
    shared.clear()
    locks.clear()
    for at, step in transaction.steps {
      if step.action is :update(update) and phase.route(step) is :to_piece {
        turn.update_piece(step.key, update, keep)
      } else {
        shared.push(at)
        locks.push(step.key)
      }
    }

    turn.update_slots(transaction, shared, locks, keep)
    turn.committed += 1
  }

  turn
}

// How all the workers together used a split record in a phase.
pub data Usage { pieces: Int = 0, updates: Int = 0, waits: Int = 0 }

pub fn usages(turns: [Turn]) -> Map<KeyId, Usage> {
  var by_key = Map<KeyId, Usage>()
  for turn in turns {
    for key, share in turn.shares {
      edit usage = by_key.get_or_insert(key, Usage {})
      usage.pieces += 1
      usage.updates += share.updates
    }

    if turn.wait is some(wait) { by_key.get_or_insert(wait.key, Usage {}).waits += 1 }
  }

  by_key
}
