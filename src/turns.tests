import cores
import ./phases { Split }
import ./records { Record }
import ./slots { Slot }

// The first key in the script is split for `add`.
fn split_turn(lines: Str, edit table: List<Slot>) -> Turn {
  script = scripts.parse("job j\n{lines}")
  phase = Phase { length: 9, splits: Map.of_pairs([(0, Split { kind: :add, reason: :asked_for })]) }
  table = script.keys.map(_ => Slot.new(Record {}))
  with Slots = edit table { run(script.workers[0].transactions, phase, 3) }
}

test "updates of a split record go to the worker's piece, and the rest to the slots" {
  var table = List<Slot>()
  turn = split_turn(
    "w: add hot 1; add cold 5; add hot 2\nw: add hot 4; max cold 6; get cold",
    edit table,
  )
  expect turn == Turn {
    committed: 2,
    readings: [Reading { line: 3, key: 1, record: Summary { number: 6 } }],
    changed: [1],
    shares: Map.of_pairs([(0, Share { piece: :sum(7), updates: 3 })]),
  }

  expect table[0].take_change() == Record {}
}

test "a transaction that has to wait does nothing, and nor do those after it" {
  var table = List<Slot>()
  last = each("get hot", "max hot 9")
  turn = split_turn("w: add hot 1\nw: add hot 2; add cold 5; {last}\nw: add cold 1", edit table)
  expect turn == Turn {
    committed: 1,
    shares: Map.of_pairs([(0, Share { piece: :sum(1), updates: 1 })]),
    wait: Wait { line: 3, key: 0 },
  }

  expect table[1].take_change() == Record {}
}

test "a sampled transaction notes a record that changed on its way to the locks, and commits" {
  transaction = scripts.parse("job j\nw: add hot 1; add cold 1; get hot").workers[0].transactions[0]
  is_sampled = each(true, false)
  var table = List.filled_by(2, _ => Slot.new(Record {})), turn = Turn {}, shared = SharedSteps {}
  with Slots = edit table {
    for at, step in transaction.steps { shared.add(step.key, at, is_sampled) }
    _ = Slots.apply(0, :add(10), 3)  // Another worker gets there first.
    turn.update_slots(transaction, shared, 3)
  }

  noted: List<Conflict> = [Conflict { key: 0, kind: none }]
  expect turn.conflicts == if is_sampled { noted } else { [] }
  expect turn.readings[0].record.number == 11
}

type FewKeys = Int where 0 <= it < 3

test "a collision is one conflict, and counts only for a split that the transaction could use" (
  drawn: List<(FewKeys, scripts.Action)>,
  raced: List<FewKeys>,
) {
  transaction = Transaction { line: 2, steps: drawn.map(((key, action)) => Step { key, action }) }
  var table = List.filled_by(3, _ => Slot.new(Record {})), turn = Turn {}, shared = SharedSteps {}
  with Slots = edit table {
    for at, step in transaction.steps { shared.add(step.key, at, true) }
    for key in raced { _ = Slots.apply(key, :add(10), 3) }
    turn.update_slots(transaction, shared, 3)
  }

  for key in 0..3 {
    has_collided = raced.has(key) and transaction.steps.any(step => step.key == key)
    expect turn.conflicts.count(conflict => conflict.key == key) == Int(has_collided)
  }

  for conflict in turn.conflicts {
    for kind in Kind.all {
      splits = Map.of_pairs([(conflict.key, Split { kind, reason: :asked_for })])
      expect (conflict.kind == kind) == (Phase { length: 1, splits }.blocker(transaction) is none)
    }
  }
}

// Every transaction is sampled, and the workers run in many orders.
fn conflicts_of(lines: Str) -> List<Conflict> {
  script = scripts.parse("job j\n{lines.repeat(3)}")
  phase = Phase { length: 3, sample_interval: 1 }
  var table = script.keys.map(_ => Slot.new(Record {}))
  ended = with Slots = edit table {
    simulate(
      only: [],
      () => cores.map(script.workers, worker => run(worker.transactions, phase, 3)),
    )
  }

  ended.flat_map(turn => copy turn.conflicts)
}

test "workers conflict only on the record that they share" {
  conflicts = conflicts_of("a: max hot 1; add a 1\nb: max hot 2; add b 1\nc: max hot 3; add c 1\n")
  expect conflicts.all(conflict => conflict == Conflict { key: 0, kind: :max })
}

test "a worker doesn't conflict with itself, and readers don't with each other" {
  expect conflicts_of("a: add own 1; add own 1; get own; get k\nb: get k\n").is_empty()
}
