test "with nothing to split, every phase is joined" {
  var planner = Planner.new(Policy { length: 160 })
  for _ in 0..3 {
    expect planner.phase == Phase { length: 160 }
    planner.advance([Turn { committed: 160 }])
  }
}

test "phases alternate, and the joined one is short unless every worker waited early" {
  var planner = Planner.new(Policy { length: 160, pinned: Map.of_pairs([(4, Kind.max)]) })
  for (longest_turn, joined) in [(160, 10), (0, 160), (100, 60)] {
    expect planner.phase.length == 160 and planner.phase.splits[4].kind is :max
    planner.advance([Turn {}, Turn { committed: longest_turn }])
    expect planner.phase == Phase { length: joined }
    planner.advance([Turn { committed: joined }])
  }
}
