import ./turns { Conflict, Share, Wait }

test "with nothing to split, every phase is joined" {
  var planner = Planner.new(Policy { length: 160 }, [])
  for _ in 0..3 {
    expect planner.phase == Phase { length: 160 }
    planner.advance([Turn { committed: 160 }])
  }
}

test "phases alternate, and the joined one is short unless every worker waited early" {
  var planner = Planner.new(Policy { length: 160, pinned: Map.of_pairs([(4, Kind.max)]) }, [])
  for (longest_turn, joined) in [(160, 10), (0, 160), (100, 60)] {
    expect planner.phase.length == 160 and planner.phase.splits[4].kind is :max
    planner.advance([Turn {}, Turn { committed: longest_turn }])
    expect planner.phase == Phase { length: joined }
    planner.advance([Turn { committed: joined }])
  }
}

fn conflicting(key: KeyId, kind: Kind?, count: Size) -> Turn {
  Turn { conflicts: List.filled(count, Conflict { key, kind }) }
}

fn adding(key: KeyId, updates: Int) -> Turn {
  Turn { committed: 160, shares: Map.of_pairs([(key, Share { piece: :sum(0), updates })]) }
}

fn waiting(key: KeyId) -> Turn { Turn { wait: Wait { line: 2, key } } }

// Returns a planner whose first phase had these turns.
fn after_first_phase(ended: [Turn]) -> Planner {
  var planner = Planner.new(Policy { length: 160, threshold: 4 }, [])
  planner.advance(ended)
  planner
}

// Record 0 is split for `add`. Returns what's split after a phase of these turns and a joined one.
fn splits_after(ended: [Turn]) -> List<(KeyId, Split)> {
  var planner = after_first_phase([conflicting(0, :add, 4)])
  planner.advance(ended)
  expect planner.phase.is_joined()
  planner.advance([])
  planner.phase.splits.map((key, split) => (key, split))
}

test "a record is split once all the workers' conflicts of one kind reach the threshold" {
  ended = [
    conflicting(0, :max, 1),
    conflicting(0, :max, 3),
    conflicting(0, none, 3),
    conflicting(1, :add, 3),
  ]
  expect after_first_phase(ended).phase.splits
    == Map.of_pairs([(0, Split { kind: :max, reason: :contested(4, 7) })])
}

test "a record isn't split if half its conflicts are reads or of another kind" {
  other: Kind? = each(none, some(Kind.max))
  expect after_first_phase([conflicting(0, :add, 9), conflicting(0, other, 9)]).phase.is_joined()
}

test "a record stays split while several workers keep it busy" {
  expect splits_after([adding(0, 10), adding(0, 22), waiting(0), waiting(0)])
    == [(0, Split { kind: :add, reason: :still_busy(32, 2) })]
}

test "a record isn't split again if it's quiet, has one writer, or makes too many wait" {
  expect splits_after([]).is_empty()
  expect splits_after([adding(0, 10), adding(0, 5)]).is_empty()
  expect splits_after([adding(0, 160)]).is_empty()
  expect splits_after([adding(0, 10), adding(0, 21), waiting(0), waiting(0)]).is_empty()
}

test "a record that becomes contested in a split phase is in the next one" {
  expect splits_after([conflicting(1, :worst, 5)])
    == [(1, Split { kind: :worst, reason: :contested(5, 5) })]
}

test "a record can be split for another kind once its workers have moved on" {
  var planner = after_first_phase([conflicting(0, :add, 4)])
  planner.advance([waiting(0), waiting(0)])
  planner.advance([conflicting(0, :max, 4)])
  expect planner.phase.splits[0].kind is :max
}

test "conflicts don't change the kind that was asked for" {
  var planner = Planner.new(Policy { length: 160, pinned: Map.of_pairs([(0, Kind.add)]) }, [])
  planner.advance([waiting(0)])
  planner.advance([conflicting(0, :max, 50)])
  expect planner.phase.splits[0] == Split { kind: :add, reason: :asked_for }
}

test "by default, a phase is a sixteenth of the longest worker's rest, rounded up, up to 10,000" {
  (left, length) = each(
    (List<Size>.filled(1000, 400), 25),
    (List<Size>.filled(10_000, 1), 1),
    ([1, 159_984], 9999),
    ([159_985, 1], 10_000),
    ([2_000_000], 10_000),
    ([5000, 4999], 10_000),
    ([], 10_000),
  )

  var planner = Planner.new(Policy { length: none, sample_interval: 8 }, left)
  for _ in 0..2 {
    expect planner.phase.length == length
    planner.advance([])
  }
}

test "a length that's given is obeyed, and without sampling the default is 10,000" (
  given: Length,
  sample_interval: Size,
) {
  left = List<Size>.filled(1000, 400)
  expect Planner.new(Policy { length: given, sample_interval }, left).phase.length == given
  expect Planner.new(Policy { length: none }, left).phase.length == 10_000
}
