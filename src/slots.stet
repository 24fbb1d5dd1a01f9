// The records that workers share while a job runs. Each is in a slot with its own lock.
import ./records { Record, Summary, Update }
import ./worst { Keep }

// The key picks the slot.
pub port Slots {
  read(key: Int) -> Summary

  // This changes with every update.
  version(key: Int) -> Int

  // Returns true for the slot's first update since `take_change`.
  apply(key: Int, update: Update, keep: Keep) -> Bool
}

pub locked type Slot { record: Record, version: Int = 0, is_changed: Bool = false }

pub fn Slot.new(take record: Record) -> Slot { Slot { record } }

pub spec fn Slot.has(self, record: Record) -> Bool { @record == record }

pub Slot is Slots {
  fn read(self, _key: Int) -> Summary { @record.summary() }

  fn version(self, _key: Int) -> Int { @version }

  fn apply(edit self, _key: Int, update: Update, keep: Keep) -> Bool {
    @record.apply(update, keep)
    @version += 1
    not replace(edit @is_changed, true)
  }
}

// Returns the record, to be logged.
pub fn Slot.take_change(edit self) -> Record {
  @is_changed = false
  @record
}
