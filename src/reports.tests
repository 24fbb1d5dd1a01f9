test "a split is reported with its kind, its reason and what was rejoined" {
  usage = Usage { pieces: 1, updates: 4000 }
  expect split_line("k", Split { kind: :max, reason: :contested(9, 12) }, usage)
    == "  split k for max (contested: 9 of 12 sampled conflicts were on max), rejoined 4000 updates in 1 piece\n"
  expect split_line("k", Split { kind: :add, reason: :still_busy(70, 3) }, Usage {})
    == "  split k for add (still busy: 3 workers made 70 updates), rejoined 0 updates in 0 pieces\n"
}
