import ./phases { Phase }
import ./turns { Share, Turn }

test "a split is reported with its kind, its reason and what was rejoined" {
  usage = Usage { pieces: 1, updates: 4000 }
  expect split_line("k", Split { kind: :max, reason: :contested(9, 12) }, usage)
    == "  split k for max (contested: 9 of 12 sampled conflicts were on max), rejoined 4000 updates in 1 piece\n"
  expect split_line("k", Split { kind: :add, reason: :still_busy(70, 3) }, Usage {})
    == "  split k for add (still busy: 3 workers made 70 updates), rejoined 0 updates in 0 pieces\n"
}

test "every split of a phase has its line, whatever its reason and whether or not it was used" {
  script = scripts.parse("job j\nw: add a 1; max b 1; worst c 1 m")
  phase = Phase {
    length: 9,
    splits: Map.of_pairs([
      (2, Split { kind: :worst, reason: :asked_for }),
      (0, Split { kind: :add, reason: :still_busy(70, 3) }),
      (1, Split { kind: :max, reason: :contested(9, 12) }),
    ]),
  }

  used = each(0..3)
  turn = Turn { committed: 5, shares: Map.of_pairs([(used, Share { piece: :sum(0), updates: 5 })]) }
  rejoined =
    [0, 1, 2].map(key => if key == used { "5 updates in 1 piece" } else { "0 updates in 0 pieces" })
  expect phase_lines(script, Outcome { phase, workers: [0], turns: [turn] }) == """
    split phase: 5 committed
      split c for worst (asked for), rejoined {rejoined[2]}
      split a for add (still busy: 3 workers made 70 updates), rejoined {rejoined[0]}
      split b for max (contested: 9 of 12 sampled conflicts were on max), rejoined {rejoined[1]}

    """
}
