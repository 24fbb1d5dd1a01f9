test "transactions go to their workers in order, and keys are numbered as they appear" {
  script = parse("""
    # Monday's matches
    job monday

    ann: add eu:matches 1; max eu:peak -87
    bob :get eu:peak
    ann: worst eu:matches 87 match#17
    """)
  expect script.job == "monday" and script.keys == ["eu:matches", "eu:peak"]
  expect script.workers.map(worker => worker.name) == ["ann", "bob"]
  expect script.workers[0].transactions == [
    Transaction {
      line: 4,
      steps: [
        Step { key: 0, action: :update(:add(1)) },
        Step { key: 1, action: :update(:max(-87)) },
      ],
    },
    Transaction {
      line: 6,
      steps: [Step { key: 0, action: :update(:worst(Case { delay: 87, label: "match#17" })) }],
    },
  ]
  expect script.workers[1].transactions
    == [Transaction { line: 5, steps: [Step { key: 1, action: :get }] }]
}

test "a script may come from Windows" {
  expect parse("\u{feff}job j\r\na: get k\r\n").keys == ["k"]
}

test "any edit changes the digest" {
  expect parse("job j\na: add k 1").digest != parse("job j\na: add k 2").digest
}

expect parse("") fails BadLine { line: 1, problem: :no_job }
expect parse("\na: get k") fails BadLine { line: 2, problem: :no_job }
expect parse("job j\njob k") fails BadLine { line: 2, problem: :no_worker }
expect parse("job j\n: get k") fails BadLine { line: 2, problem: :no_worker }
expect parse("job j\nget eu:peak") fails BadLine { line: 2, problem: :no_worker }
expect parse("job j\na:") fails BadLine { line: 2, problem: :bad_operation }
expect parse("job j\na: get k;") fails BadLine { line: 2, problem: :bad_operation }
expect parse("job j\na: add k 1 2") fails BadLine { line: 2, problem: :bad_operation }
expect parse("job j\na: add k 1.5") fails BadLine { line: 2, problem: :bad_number }
expect parse("job j\na: max k 9223372036854775808") fails BadLine { line: 2, problem: :bad_number }
expect parse("job j\na: tally k -1") fails BadLine { line: 2, problem: :negative_delay }

expect parse("job j\na: tally k 9223372036854775808") fails BadLine {
  line: 2,
  problem: :bad_number,
}

expect parse("job j\na: get \u{1b}[2J") fails BadLine { line: 2, problem: :bad_name }
expect parse("job j\na: worst k 1 \u{7}") fails BadLine { line: 2, problem: :bad_name }

test "a damaged script is refused, or names only its own keys" (position: u8, byte: u8) {
  var text = copy "job j\na: add k 1; max m -2\nb: worst w 3 x; get k\n".bytes
  text[Int(position) % text.size] = byte
  script = parse(text.utf8_lossy()) catch _ { return }
  for worker in script.workers {
    for transaction in worker.transactions {
      expect transaction.steps.all(step => step.key < script.keys.size)
    }
  }
}
