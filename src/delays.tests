test "a delay is rounded up to three significant digits" {
  (delay, expected) = each(
    (0, "0"),
    (999, "999"),
    (1000, "1000"),
    (1001, "1010"),
    (9991, "10000"),
    (10_001, "10100"),
    (12_345, "12400"),
    (99_901, "100000"),
    (9_220_000_000_000_000_000, "9220000000000000000"),
    (9_220_000_000_000_000_001, "9230000000000000000"),
    (Int.max_value(), "9230000000000000000"),
  )

  expect "{round_up(delay)}" == expected
}

expect ceiling(12_345) == 12_400
expect ceiling(9_220_000_000_000_000_001) == Int.max_value()

expect [0, 1000, 1010, 9_220_000_000_000_000_000].all(delay => Target.of(delay)?.delay == delay)
expect [-1, 1001, 12_340, Int.max_value()].all(delay => Target.of(delay) is none)
