// A slow model of the store, with no phases, pieces or locks. It runs whole transactions one at a
// time, and calls none of the program's code.

pub type Key = x | y
pub type Amount = Int where -2 <= it <= 3
pub type Delay = Int where 998 <= it <= 1012  // Rounding begins in this range.
pub type Label = p | q

pub type Operation =
  | add(Key, Amount)
  | max(Key, Amount)
  | worst(Key, Amount, Label)
  | tally(Key, Delay)
  | get(Key)

pub type Operations = List<Operation> where 1 <= it.size <= 3
pub type Who = ann | bob | cat
pub data Submission { who: Who, operations: Operations }

pub const keep = 2

// The submission at position 0 is on line 2.
pub fn script_of(submissions: [Submission]) -> Text {
  var text = "job j\n"
  for submission in submissions {
    operations = submission.operations.map(operation => match operation {
      :add(key, amount) => "add {key.name} {amount}"
      :max(key, amount) => "max {key.name} {amount}"
      :worst(key, amount, label) => "worst {key.name} {amount} {label.name}"
      :tally(key, delay) => "tally {key.name} {delay}"
      :get(key) => "get {key.name}"
    })

    text.add("{submission.who.name}: {operations.join("; ")}\n")
  }

  text
}

data State {
  numbers: Map<Text, Int> = Map(),
  cases: List<(Key, Int, Label)> = [],
  delays: List<(Key, Int)> = [],
}

// Rounds by the digits of the number as it's written, since it may not fit in an Int.
fn rounded(delay: Int) -> i128 {
  unit = i128(10.pow(max("{delay}".size - 3, 0)))
  (delay + unit - 1) / unit * unit
}

// What a tally of these delays prints. Each percentile is as it's typed, and in thousandths.
pub fn tally_text(
  delays: [Int],
  percents: [(Text, Int)] = [("50", 50_000), ("95", 95_000), ("99", 99_000)],
  targets: [Int] = [],
) -> Text {
  largest = delays.max() else return "none"
  sorted = delays.map(rounded).sorted()
  var parts: List<Text> = ["count {delays.size}"]
  for (typed, thousandths) in percents {
    rank = (delays.size * thousandths).ceil_div(100_000)
    parts.push("p{typed} {min(sorted[rank - 1], i128(largest))}")
  }

  parts.push("max {largest}")
  for target in targets {
    parts.push("over {target}: {delays.count(delay => delay > target)}")
  }

  "\{{parts.join(", ")}}"
}

fn State.line(self, key: Key) -> Text {
  line = @line_without_tally(key)
  delays = @delays.filter(delay => delay.0 == key).map(delay => delay.1)
  if delays.is_empty() { line } else { "{line.trim_suffix(" none")} {tally_text(delays)}" }
}

fn State.line_without_tally(self, key: Key) -> Text {
  worst = @cases.filter(case => case.0 == key).sorted_by(case => (-case.1, case.2.name))
  listed = worst.first_items(keep).map(case => "{case.1} {case.2.name}").join(", ")
  match (@numbers.get(key.name), listed.is_empty()) {
    (none, true) => "{key.name} = none"
    (none, false) => "{key.name} = [{listed}]"
    (some(number), true) => "{key.name} = {number}"
    (some(number), false) => "{key.name} = {number} [{listed}]"
  }
}

// Returns what the transaction's `get`s print.
fn State.run(edit self, operations: [Operation]) -> List<Text> {
  var readings = List<Text>()
  for operation in operations {
    match operation {
      :add(key, amount) => @numbers[key.name] = (@numbers.get(key.name) else 0) + amount
      :max(key, amount) => @numbers[key.name] = max(@numbers.get(key.name) else amount, amount)
      :worst(key, amount, label) => @cases.push((key, amount, label))
      :tally(key, delay) => @delays.push((key, delay))
      :get(key) => readings.push(@line(key))
    }
  }

  readings
}

// `printed` is all that the runs printed, and `shown` is the answer to `show STORE x y`.
pub data Observed { submissions: List<Submission>, printed: Text, shown: Text }

fn Observed.can_finish(self, state: State, remaining: [Int]) -> Bool {
  if remaining.is_empty() { return @shown == "{state.line(:x)}\n{state.line(:y)}\n" }
  Who.all.any(who => {
    next = remaining.first_where(at => @submissions[at].who == who) else return false
    prefix = "  {who.name}, line {next + 2}: "
    seen = @printed.lines().filter(line => line.starts_with(prefix) and line.contains(" = "))
    var after = copy state
    after.run(@submissions[next].operations).map(reading => prefix + reading).join("\n")
        == seen.join("\n")
      and @can_finish(after, remaining.filter(at => at != next))
  })
}

// Says whether running each transaction once, in some order that keeps each worker's own, would
// give the readings and the final records that were observed.
pub fn Observed.has_serial_order(self) -> Bool {
  @can_finish(State {}, List.filled_by(@submissions.size, at => at))
}
