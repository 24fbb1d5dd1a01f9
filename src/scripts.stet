// Reads a script, which names a job and lists each worker's transactions:
//
//     job monday
//     ann: add eu.matches 1; max eu.peak 87; worst eu.slow 87 match-17
//     bob: get eu.matches
import sha256
import ./delays { Delay }
import ./records { Kind, Update }
import ./worst { Case }

// This stands for the whole text of a script, which includes its job's name.
pub type Digest = [u8; 32]

// A record's position in its script's `keys`.
pub type KeyId = Size

pub type Action = get | update(Update)
pub data Step { key: KeyId, action: Action }
pub data Transaction { line: Int, steps: List<Step> }
pub data Worker { name: Text, transactions: List<Transaction> }

pub type Script {
  pub readonly job: Text,
  pub readonly digest: Digest,
  pub readonly keys: List<Text>,
  pub readonly workers: List<Worker>,
  pub readonly transaction_count: Size,
}
  claim @transaction_count == @workers.sum(worker => worker.transactions.size)

  // The engine goes by position and the store by name, so no name may have two positions.
  claim every a, key in @keys {
    every b in 0..a { @keys[b] != key }
  }
  claim every a, worker in @workers {
    every b in 0..a { @workers[b].name != worker.name }
  }

// A `get` has no kind.
pub fn Action.kind(self) -> Kind? {
  if self is :update(update) { update.kind() } else { none }
}

pub table Problem | message: LogLine {
  no_job          | "a script begins with: job NAME"
  no_worker       | "expected WORKER: OPERATION; OPERATION ..."
  bad_operation   | "expected add KEY N, max KEY N, worst KEY N LABEL, tally KEY N or get KEY"
  bad_number      | "expected a whole number that fits in 64 bits"
  negative_delay  | "a tally's delay can't be negative"
  bad_name        | "a name has a character that can't be printed"
  not_utf8        | "the line isn't UTF-8"
}

pub data BadLine { line: Int, problem: Problem }

fn parse_name(word: Str) -> Str {
  for character in word.chars {
    if character.is_unsafe_to_print() { fail Problem.bad_name }
  }

  word
}

fn parse_number(word: Str) -> Int { word.to_int() else fail Problem.bad_number }

fn parse_delay(word: Str) -> Delay {
  Delay.of(parse_number(word)) else fail Problem.negative_delay
}

fn parse_operation(text: Str) -> (Str, Action) {
  match text.words().list() {
    ["add", key, amount] => (key, :update(:add(parse_number(amount))))
    ["max", key, value] => (key, :update(:max(parse_number(value))))
    ["worst", key, delay, label] => {
      (key, :update(:worst(Case { delay: parse_number(delay), label: parse_name(label) })))
    }
    ["tally", key, delay] => (key, :update(:tally(parse_delay(delay))))
    ["get", key] => (key, :get)
    else => fail Problem.bad_operation
  }
}

type Parser {
  job: Text? = none,
  key_ids: Map<Text, KeyId> = Map(),
  workers: Map<Text, List<Transaction>> = Map(),
}

fn Parser.key_id(edit self, key: Str) -> KeyId {
  if @key_ids.get(key) is some(id) { return id }
  id = @key_ids.size
  @key_ids[parse_name(key)] = id
  id
}

fn Parser.add_line(edit self, line: Int, text: Str) {
  if @job is none {
    ["job", name] = text.words().list() else fail Problem.no_job
    @job = parse_name(name)
    return
  }

  (before_colon, some(operations)) = text.cut(':') else fail Problem.no_worker
  [worker] = before_colon.words().list() else fail Problem.no_worker
  var steps = List<Step>()
  for operation in operations.split(';') {
    (key, action) = parse_operation(operation)
    steps.push(Step { key: @key_id(key), action })
  }

  @workers.get_or_insert(parse_name(worker), []).push(Transaction { line, steps })
}

pub fn parse(text: Str) -> Script {
  var parser = Parser {}
  for index, line in text.trim_prefix("\u{feff}").lines() {
    if line.is_blank() or line.trim_start().starts_with("#") { continue }
    parser.add_line(index + 1, line) catch problem { fail BadLine { line: index + 1, problem } }
  }

  job = parser.job else fail BadLine { line: 1, problem: :no_job }
  var workers = List<Worker>()
  for name, edit transactions in parser.workers {
    invariant every worker in workers { not _rest.has(worker.name) }
    invariant every a, worker in workers {
      every b in 0..a { workers[b].name != worker.name }
    }

    workers.push(Worker { name, transactions: replace(edit transactions, []) })
  }

  transaction_count = workers.sum(worker => worker.transactions.size)
  Script {
    job,
    digest: sha256.sha256(text),
    keys: parser.key_ids.keys(),
    workers,
    transaction_count,
  }
}

pub fn parse_bytes(contents: [u8]) -> Script {
  if contents.utf8() is some(text) { return parse(text) }
  for index, line in contents.split('\n').list() {
    if line.utf8() is none { fail BadLine { line: index + 1, problem: :not_utf8 } }
  }

  panic("lines of UTF-8 make up a text of UTF-8")
}
