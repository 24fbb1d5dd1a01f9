// The terms in which the claims say that each update is applied once. Nothing here runs.
import ./delays { ceiling_of }
import ./records { Piece, Record, Update }
import ./tallies { count_above, same_counts_same_tally }
import ./worst { Case, count_as_bad, is_as_bad, same_counts_same_list }

// A record's number, how many of its cases reach one bar, how many of its tally's delays are in
// buckets above that bar, and the largest of them all. A proof can't build a Record, whose parts
// have limits, so it follows the record's views instead.
pub spec data View { number: Int?, bar: Case, as_bad: Int, above: Int, largest: Int? }

pub spec fn view_of(record: Record, bar: Case) -> View {
  View {
    number: if record.number is some(number) { some(number) } else { none },
    bar,
    as_bad: count_as_bad(record.worst.cases, bar),
    above: if record.tally is some(tally) { count_above(tally.buckets, bar.delay) } else { 0 },
    largest: if record.tally is some(tally) { some(tally.largest) } else { none },
  }
}

// The views from all the bars leave nothing out.
pub proof fn same_views_same_record(a: Record, b: Record) {
  require every bar: Case { view_of(a, bar) == view_of(b, bar) }
  claim a == b

  same_counts_same_list(a.worst, b.worst)
  if a.tally is some(x) and b.tally is some(y) {
    prove every delay: Int {
      count_above(x.buckets, delay) == count_above(y.buckets, delay)
    } by {
      if Int.min_value() <= delay <= Int.max_value() {
        prove view_of(a, Case { delay, label: "" }) == view_of(b, Case { delay, label: "" })
      }
    }

    same_counts_same_tally(x.value, y.value)
  }
}

pub spec fn View.updated(self, update: Update, keep: Int) -> View {
  match update {
    :add(amount) => View { ..self, number: (@number else 0) + amount }
    :max(value) => View { ..self, number: max(@number else value, value) }
    :worst(case) => View { ..self, as_bad: min(keep, @as_bad + Int(is_as_bad(case, @bar))) }
    :tally(delay) => View {
      ..self,
      above: @above + Int(ceiling_of(delay) > @bar.delay),
      largest: max(@largest else delay, delay),
    }
  }
}

// Applies each update once, in order.
pub spec fn View.after(self, updates: [Update], keep: Int) -> View {
  claim result.bar == @bar and (result.as_bad >= 0 or @as_bad < 0 or keep < 0)

  last = updates.last() else return self
  @after(updates[..updates.size - 1], keep).updated(last, keep)
}

pub spec fn View.rejoined(self, piece: Piece, keep: Int) -> View {
  match piece {
    :sum(sum) => View { ..self, number: (@number else 0) + sum }
    :peak(peak) => View { ..self, number: max(@number else peak, peak) }
    :cases(list) => if list.cases.is_empty() {
      self
    } else {
      View { ..self, as_bad: min(keep, @as_bad + count_as_bad(list.cases, @bar)) }
    }
    :delays(tally) => View {
      ..self,
      above: @above + count_above(tally.buckets, @bar.delay),
      largest: max(@largest else tally.largest, tally.largest),
    }
  }
}

// Rejoins each of the pieces that belong to this key once, in order.
pub spec fn View.rejoined_all(self, pieces: [(Text, Piece)], key: Str, keep: Int) -> View {
  (owner, piece) = pieces.last() else return self
  before = @rejoined_all(pieces[..pieces.size - 1], key, keep)
  if owner == key { before.rejoined(piece, keep) } else { before }
}

// Says that rejoining the piece, to any record, is the same as applying each of these updates once.
pub spec fn holds(piece: Piece, updates: [Update], keep: Int) -> Bool {
  every start: View {
    if start.as_bad >= 0 { start.rejoined(piece, keep) == start.after(updates, keep) }
  }
}

pub proof fn one_after_another(first: [Update], second: [Update], keep: Int) {
  claim every start: View {
    start.after(first + second, keep) == start.after(first, keep).after(second, keep)
  }

  if second.size > 0 { one_after_another(first, second[..second.size - 1], keep) }
}
