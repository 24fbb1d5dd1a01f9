// A phase says which records are split, and so which transactions can run in it.
import ./records { Kind }
import ./scripts { KeyId, Step, Transaction }

// The most transactions that each worker runs.
pub type Length = Int where it >= 1

pub type Reason = asked_for

// A record has just one Split in a phase, and so just one kind.
pub data Split { kind: Kind, reason: Reason }

// A phase with no splits is a joined phase.
pub data Phase { length: Length, splits: Map<KeyId, Split> = Map() }

pub fn Phase.is_joined(self) -> Bool { @splits.is_empty() }

pub type Route = to_slot | to_piece | must_wait

pub fn Phase.route(self, step: Step) -> Route {
  split = @splits.get(step.key) else return :to_slot
  if step.action is :update(update) and update.kind() == split.kind {
    :to_piece
  } else {
    :must_wait
  }
}

// Returns the split record that keeps a transaction from running in this phase, if there is one.
pub fn Phase.blocker(self, transaction: Transaction) -> KeyId? {
  transaction.steps.first_where(step => @route(step) is :must_wait)?.key
}
