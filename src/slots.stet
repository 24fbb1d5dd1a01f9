// The records that workers share while a job runs. Each is in a slot with its own lock.
import ./records { Record, Update }
import ./worst { Keep }

// The key picks the slot.
pub port Slots {
  read(key: Int) -> Record

  // Returns true for the slot's first update since `take_change`.
  apply(key: Int, update: Update, keep: Keep) -> Bool
}

pub locked type Slot { record: Record, is_changed: Bool = false }

pub fn Slot.new(take record: Record) -> Slot { Slot { record } }

pub Slot is Slots {
  fn read(self, _key: Int) -> Record { @record }

  fn apply(edit self, _key: Int, update: Update, keep: Keep) -> Bool {
    @record.apply(update, keep)
    not replace(edit @is_changed, true)
  }
}

// Returns the record, to be logged.
pub fn Slot.take_change(edit self) -> Record {
  @is_changed = false
  @record
}
