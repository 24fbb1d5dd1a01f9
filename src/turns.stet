// One worker's turn: the transactions that it runs in one phase, while the others run theirs.
import ./records { Record }
import ./scripts { KeyId, Transaction }
import ./slots { Slots }
import ./worst { Keep }

// What a `get` saw.
pub data Reading { line: Int, key: KeyId, record: Record }

// Nothing here is durable until the phase has been logged.
pub data Turn {
  committed: Size = 0,
  readings: List<Reading> = [],
  changed: List<KeyId> = [],  // These are the slots that this worker was the first to change.
}

// Holding all the locks at once makes the transaction atomic. It can't abort, so it never retries.
fn Turn.commit(edit self, transaction: Transaction, locks: [Int], keep: Keep) {
  atomic Slots[..locks] {
    for step in transaction.steps {
      match step.action {
        :get => {
          record = Slots.read(step.key)
          @readings.push(Reading { line: transaction.line, key: step.key, record })
        }
        :update(update) => if Slots.apply(step.key, update, keep) { @changed.push(step.key) }
      }
    }
  }

  @committed += 1
}

pub fn run(transactions: [Transaction], keep: Keep) -> Turn {
  var turn = Turn {}, locks = List<Int>()
  for transaction in transactions {
    locks.clear()
    for step in transaction.steps { locks.push(step.key) }
    turn.commit(transaction, locks, keep)
  }

  turn
}
