// Lists of the worst cases. A list keeps a fixed number of cases, and which ones it keeps doesn't
// depend on the order in which they arrive.
import bytes { Bytes }

// How many cases a list keeps.
pub type Keep = Int where it >= 1

pub data Case { delay: Int, label: Text }

// Equal delays are ranked by label, since ranking them by arrival would depend on the order.
fn Case.is_worse_than(self, other: Case) -> Bool {
  @delay > other.delay or (@delay == other.delay and @label < other.label)
}

// The worst case comes first.
pub type Worst { pub readonly cases: List<Case> = [] }

pub Worst is Bytes

pub fn Worst.new() -> Worst { Worst {} }

pub fn Worst.insert(edit self, case: Case, keep: Keep) {
  at = @cases.partition_point(held => not case.is_worse_than(held))
  if at < keep { @cases.insert(at, case) }
  @cases.truncate(keep)
}

pub fn Worst.merge(edit self, other: Worst, keep: Keep) {
  for case in other.cases { @insert(case, keep) }
}
