// The terms for the claims about a turn. Nothing here runs.
part of turns

spec fn updates_in(steps: [Step], key: Int) -> [Update] {
  steps.flat_map(step => if step.key == key and step.action is :update(update) {
    [update]
  } else {
    []
  })
}

// Every update that the transactions make to one record, in order.
pub spec fn updates_to(transactions: [Transaction], key: Int) -> [Update] {
  transactions.flat_map(transaction => updates_in(transaction.steps, key))
}

// Says that a worker's share of a record is exactly these updates. With none, it has no share.
pub spec fn is_share_of(share: Share?, updates: [Update], keep: Int) -> Bool {
  if share is some(made) {
    holds(made.piece, updates, keep) and made.updates == updates.size
  } else {
    updates.is_empty()
  }
}

// The updates that this worker has made to one slot so far.
spec fn applied_to(key: Int) -> [Update] {
  Slots.apply.calls.flat_map(call => if call.args.key == key { [call.args.update] } else { [] })
}

spec fn SharedSteps.is_part_of(self, steps: [Step]) -> Bool {
  @keys.size == @positions.size and every at, position in @positions {
    position < steps.size and steps[position].key == @keys[at]
  }
}

spec fn updates_at(steps: [Step], positions: [Size], key: Int) -> [Update] {
  positions.flat_map(at => if steps.get(at) is some(step) { updates_in([step], key) } else { [] })
}
