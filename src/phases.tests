const adding = Phase {
  length: 1,
  splits: Map.of_pairs([(0, Split { kind: :add, reason: :asked_for })]),
}

fn blocker_of(phase: Phase, operations: Str) -> KeyId? {
  phase.blocker(scripts.parse("job j\nw: {operations}").workers[0].transactions[0])
}

test "a split record takes only its own kind of update" {
  expect blocker_of(adding, "add hot 1; get cold; max cold 1") is none
  expect blocker_of(adding, "add hot 1; " + each("get hot", "max hot 1", "worst hot 1 m")) == 0
}

test "nothing waits in a joined phase" (transaction: Transaction) {
  expect Phase { length: 1 }.blocker(transaction) is none
}

test "about one transaction in the interval is sampled, even of every fourth line" {
  lines = List.filled_by(8000, at => 4 * at)
  expect 900 < lines.count(line => Phase { length: 1, sample_interval: 8 }.is_sampled(line)) < 1100
  expect lines.all(line => Phase { length: 1, sample_interval: 1 }.is_sampled(line))
  expect not lines.any(line => Phase { length: 1 }.is_sampled(line))
}
