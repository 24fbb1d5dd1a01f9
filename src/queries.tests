test "a percentile is digits, perhaps with up to three more after a point" {
  (typed, fraction) = each(
    ("0.001", 1),
    ("5", 5000),
    ("16.1", 16_100),
    ("99.09", 99_090),
    ("100.000", 100_000),
    ("000000000000000000000000050", 50_000),
  )

  expect Percent.read(typed) == Percent { typed, fraction }
}

test "anything else is refused" {
  outside = ["0", "0.000", "100.001", "101", "18446744073709551666"]
  misspelled = [
    "", ".", ".5", "5.", "5.0000", "1.2.3", "1..", "+5", "-5", "5.+1", "1e1", "5 ", "1_0", "p50",
  ]
  expect outside.all(typed => Percent.read(typed) is none)
  expect misspelled.all(typed => Percent.read(typed) is none)
}
