// Lists of the worst cases. A list keeps a fixed number of cases, and which ones it keeps doesn't
// depend on the order in which they arrive.
import bytes { Bytes }

// How many cases a list keeps.
pub type Keep = Int where it >= 1

pub data Case { delay: Int, label: Text }

// Equal delays are ranked by label, since ranking them by arrival would depend on the order.
fn Case.is_worse_than(self, other: Case) -> Bool {
  @delay > other.delay or (@delay == other.delay and @label < other.label)
}

pub spec fn is_as_bad(case: Case, bar: Case) -> Bool {
  if case.delay == bar.delay { case.label <= bar.label } else { case.delay > bar.delay }
}

// The claims describe a list by how many of its cases reach each bar, since those counts add up in
// any order. `same_counts_same_list` shows that they leave nothing out.
pub spec fn count_as_bad(cases: [Case], bar: Case) -> Int {
  cases.count(case => is_as_bad(case, bar))
}

pub spec fn is_ranked(cases: [Case]) -> Bool {
  every i in 1..cases.size { is_as_bad(cases[i - 1], cases[i]) }
}

// The worst case comes first.
pub type Worst { pub readonly cases: List<Case> = [] }
  claim every i in 1..@cases.size { not @cases[i].is_worse_than(@cases[i - 1]) }

pub Worst is Bytes

pub fn Worst.new() -> Worst { Worst {} }

pub fn Worst.insert(edit self, case: Case, keep: Keep) {
  claim 1 <= @cases.size <= keep
  claim every bar: Case {
    count_as_bad(@cases, bar)
      == min(keep, count_as_bad(old @cases, bar) + Int(is_as_bad(case, bar)))
  }

  at = @cases.partition_point(held => not case.is_worse_than(held))
  spec before = @cases
  spec whole = before[..at] + [case] + before[at..]
  if at < keep { @cases.insert(at, case) }
  @cases.truncate(keep)
  prove every bar: Case {
    count_as_bad(@cases, bar) == min(keep, count_as_bad(before, bar) + Int(is_as_bad(case, bar)))
  } by {
    count_of_first(whole, keep, bar)
  }
}

pub fn Worst.merge(edit self, other: Worst, keep: Keep) {
  claim if other.cases.is_empty() { self == old self }
  claim if old @cases.size <= keep or not other.cases.is_empty() {
    @cases.size <= keep and every bar: Case {
      count_as_bad(@cases, bar)
        == min(keep, count_as_bad(old @cases, bar) + count_as_bad(other.cases, bar))
    }
  }

  for at, case in other.cases {
    invariant if at == 0 { self == old self }
    invariant if at > 0 {
      @cases.size <= keep and every bar: Case {
        count_as_bad(@cases, bar)
          == min(keep, count_as_bad(old @cases, bar) + count_as_bad(other.cases[..at], bar))
      }
    }

    @insert(case, keep)
  }
}

// In a ranked list, the cases that reach a bar are the first ones.
proof fn worst_come_first(cases: [Case], bar: Case) {
  require is_ranked(cases)
  claim every i in 0..cases.size { is_as_bad(cases[i], bar) == (i < count_as_bad(cases, bar)) }

  if cases.size > 0 { worst_come_first(cases[..cases.size - 1], bar) }
}

proof fn count_of_first(cases: [Case], keep: Int, bar: Case) {
  require is_ranked(cases), keep >= 0
  claim count_as_bad(cases[..min(keep, cases.size)], bar) == min(keep, count_as_bad(cases, bar))
}

pub proof fn same_counts_same_list(a: Worst, b: Worst) {
  require every bar: Case { count_as_bad(a.cases, bar) == count_as_bad(b.cases, bar) }
  claim a == b

  prove every i in 0..a.cases.size { i < b.cases.size and is_as_bad(b.cases[i], a.cases[i]) } by {
    worst_come_first(a.cases, a.cases[i])
    worst_come_first(b.cases, a.cases[i])
  }

  prove every i in 0..b.cases.size { i < a.cases.size and is_as_bad(a.cases[i], b.cases[i]) } by {
    worst_come_first(a.cases, b.cases[i])
    worst_come_first(b.cases, b.cases[i])
  }
}
