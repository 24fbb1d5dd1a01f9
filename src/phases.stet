// A phase says which records are split, and so which transactions can run in it.
import splitmix
import ./records { Kind }
import ./scripts { KeyId, Step, Transaction }

// The most transactions that each worker runs.
pub type Length = Int where it >= 1

pub type Reason =
  | asked_for
  | contested(conflicts: Int, out_of: Int)  // The sampled conflicts of this kind, and of any.
  | still_busy(updates: Int, workers: Int)  // How it was used in the last split phase.

// A record has just one Split in a phase, and so just one kind.
pub data Split { kind: Kind, reason: Reason }

// A phase with no splits is a joined phase.
pub data Phase {
  length: Length,
  splits: Map<KeyId, Split> = Map(),
  // One transaction in this many looks for conflicts, or none if it's 0.
  sample_interval: Size = 0,
}

// The line is hashed, since a fixed stride would miss records in a script that repeats a pattern.
pub fn Phase.is_sampled(self, line: Int) -> Bool {
  @sample_interval > 0 and splitmix.mix(u64.wrap(line)) % u64(@sample_interval) == 0
}

pub fn Phase.is_joined(self) -> Bool { @splits.is_empty() }

pub spec fn Phase.is_whole(self, key: Int) -> Bool {
  KeyId.of(key) is some(id) and not @splits.has(id)
}

pub type Route = to_slot | to_piece | must_wait

pub fn Phase.route(self, step: Step) -> Route {
  split = @splits.get(step.key) else return :to_slot
  if step.action.kind() == split.kind { :to_piece } else { :must_wait }
}

// A transaction may run if it does nothing to a split record but the update that it's split for.
pub spec fn Phase.admits(self, transaction: Transaction) -> Bool {
  every step in transaction.steps {
    if @splits.get(step.key) is some(split) {
      step.action is :update(update) and update.kind() == split.kind
    }
  }
}

// Says that the record is split, and that the transaction reads it or brings it another kind.
pub spec fn Phase.is_blocked_by(self, transaction: Transaction, key: KeyId) -> Bool {
  @splits.get(key) is some(split)
    and transaction.steps.any(
      step => step.key == key
        and not (step.action is :update(update) and update.kind() == split.kind)
    )
}

// Returns the split record that keeps a transaction from running in this phase, if there is one.
pub fn Phase.blocker(self, transaction: Transaction) -> KeyId? {
  claim (result is none) == @admits(transaction)
  claim if result is some(key) { @is_blocked_by(transaction, key) }

  transaction.steps.first_where(step => @route(step) is :must_wait)?.key
}
