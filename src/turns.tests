import ./phases { Split }
import ./slots { Slot }

// The first key in the script is split for `add`.
fn split_turn(lines: Str, edit table: List<Slot>) -> Turn {
  script = scripts.parse("job j\n{lines}")
  phase = Phase { length: 9, splits: Map.of_pairs([(0, Split { kind: :add, reason: :asked_for })]) }
  table = script.keys.map(_ => Slot.new(Record {}))
  with Slots = edit table { run(script.workers[0].transactions, phase, 3) }
}

test "updates of a split record go to the worker's piece, and the rest to the slots" {
  var table = List<Slot>()
  turn = split_turn(
    "w: add hot 1; add cold 5; add hot 2\nw: add hot 4; max cold 6; get cold",
    edit table,
  )
  expect turn == Turn {
    committed: 2,
    readings: [Reading { line: 3, key: 1, record: Record { number: 6 } }],
    changed: [1],
    shares: Map.of_pairs([(0, Share { piece: :sum(7), updates: 3 })]),
  }

  expect table[0].take_change() == Record {}
}

test "a transaction that has to wait does nothing, and nor do those after it" {
  var table = List<Slot>()
  last = each("get hot", "max hot 9")
  turn = split_turn("w: add hot 1\nw: add hot 2; add cold 5; {last}\nw: add cold 1", edit table)
  expect turn == Turn {
    committed: 1,
    shares: Map.of_pairs([(0, Share { piece: :sum(1), updates: 1 })]),
    wait: Wait { line: 3, key: 0 },
  }

  expect table[1].take_change() == Record {}
}
