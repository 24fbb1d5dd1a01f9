// Records, the updates that change them, and the private pieces into which they're split.
import bytes { Bytes }
import format
import ./delays { Delay }
import ./queries { Answer }
import ./tallies { Tally }
import ./views { View, view_of }
import ./worst { Case, Keep, Worst }

// Updates of one kind give the same result in any order. Updates of different kinds may not.
pub type Kind = add | max | worst | tally

pub type Update = add(Int) | max(Int) | worst(Case) | tally(Delay)

pub fn Update.kind(self) -> Kind {
  match self {
    :add(_) => :add
    :max(_) => :max
    :worst(_) => :worst
    :tally(_) => :tally
  }
}

// A worker that adds to its piece can't see the total, so it couldn't refuse an overflow. The
// number is therefore twice as wide as an amount, and only overflows after 2^64 additions.
pub data Record {
  number: i128? = none,
  worst: Worst = Worst.new(),
  // This is boxed so that it doesn't enlarge the records that have none.
  tally: Box<Tally>? = none,
}

// Every field that's written takes room, even if it's none, but a reader takes a missing one for
// none. So a record without a tally is written just as it was before there were any.
pub Record is Bytes {
  fn put_to(self, edit out: bytes.Out, depth: format.Levels) {
    Record { number, worst, tally } = self
    if tally is none {
      Bytes<bytes.Anywhere>.put_to(Untallied { number, worst }, edit out, depth)
    } else {
      Bytes<bytes.Anywhere>.put_to(Saved { number, worst, tally }, edit out, depth)
    }
  }

  fn get_from<I: format.Reader of bytes.In>(edit input: I, depth: format.Levels) -> Record? {
    saved: Saved? = Bytes<bytes.Anywhere>.get_from(edit input, depth)
    Saved { number, worst, tally } = try take saved
    Record { number, worst, tally }
  }
}

data Saved is Bytes { number: i128?, worst: Worst, tally: Box<Tally>? }
data Untallied is Bytes { number: i128?, worst: Worst }

// What's printed of a record. A phase holds one for each `get`, so it mustn't have the whole tally.
pub data Summary { number: i128? = none, worst: Worst = Worst.new(), tally: Box<Answer>? = none }

pub fn Record.summary(self) -> Summary {
  Summary {
    number: @number,
    worst: @worst,
    tally: @tally.map(tally => Box.of(queries.usual.answer(tally.value))),
  }
}

fn Record.add(edit self, amount: i128) { @number = (@number else 0) + amount }

fn Record.raise(edit self, value: Int) { @number = max(@number else i128(value), i128(value)) }

pub fn Record.apply(edit self, update: Update, keep: Keep) {
  claim match update {
    :add(amount) => @number is some(sum) and sum == (old @number else 0) + amount
    :max(value) => @number is some(peak)
      and peak >= value
      and if old @number is some(had) and had >= value { peak == had } else { peak == value }
    :worst(_) | :tally(_) => @number == old @number
  }

  claim update is :worst(_) or @worst == old @worst
  claim update is :tally(_) or @tally == old @tally
  claim every bar: Case {
    view_of(self, bar) == view_of(old self, bar).updated(update, keep)
  }

  match update {
    :add(amount) => @add(amount)
    :max(value) => @raise(value)
    :worst(case) => @worst.insert(case, keep)
    :tally(delay) => if edit @tally is some(tally) {
      tally.add(delay)
    } else {
      @tally = Box.of(Tally.of(delay))
    }
  }
}

// All that one worker did to one split record in one phase.
pub type Piece = sum(i128) | peak(Int) | cases(Worst) | delays(Tally)

pub fn Piece.kind(self) -> Kind {
  match self {
    :sum(_) => :add
    :peak(_) => :max
    :cases(_) => :worst
    :delays(_) => :tally
  }
}

// Returns a piece that holds just this update.
pub fn Piece.of(update: Update, keep: Keep) -> Piece {
  claim result.kind() == update.kind()
  claim every start: View {
    if start.as_bad >= 0 { start.rejoined(result, keep) == start.updated(update, keep) }
  }

  match update {
    :add(amount) => :sum(amount)
    :max(value) => :peak(value)
    :worst(case) => {
      var list = Worst.new()
      list.insert(case, keep)
      :cases(list)
    }
    :tally(delay) => :delays(Tally.of(delay))
  }
}

pub fn Piece.absorb(edit self, update: Update, keep: Keep) {
  require update.kind() == @kind()
  claim @kind() == update.kind()
  claim every start: View {
    if start.as_bad >= 0 {
      start.rejoined(self, keep) == start.rejoined(old self, keep).updated(update, keep)
    }
  }

  match update {
    :add(amount) => if edit self is :sum(sum) { sum += amount }
    :max(value) => if edit self is :peak(peak) { peak = max(peak, value) }
    :worst(case) => if edit self is :cases(list) { list.insert(case, keep) }
    :tally(delay) => if edit self is :delays(tally) { tally.add(delay) }
  }
}

pub fn Record.rejoin(edit self, piece: Piece, keep: Keep) {
  claim every bar: Case {
    view_of(self, bar) == view_of(old self, bar).rejoined(piece, keep)
  }

  match piece {
    :sum(sum) => @add(sum)
    :peak(peak) => @raise(peak)
    :cases(list) => @worst.merge(list, keep)
    :delays(more) => if edit @tally is some(tally) {
      tally.merge(more)
    } else {
      @tally = Box.of(more)
    }
  }
}
