import ./samples { Delays, tally_of }

test "a rank is exact, where a float's would be one too high" {
  thousand = tally_of(List.filled_by(1000, at => Delay(1000 - at)))
  expect [1, 16_100, 16_101, 99_900, 100_000].map(fraction => percentile(thousand, fraction))
    == [1, 161, 162, 999, 1000]
}

expect rank_for(100_000, Int.max_value()) == Int.max_value()
expect rank_for(1, 1) == 1

test "a percentile is a rounded delay, or the largest if that's less" {
  tally = tally_of([12_345, 99_901, 0])
  expect [33_333, 33_334, 66_667].map(fraction => percentile(tally, fraction))
    == [0, 12_400, 99_901]
}

test "the figures hold up to the 64-bit limit" {
  tally = tally_of([Int.max_value() - 1, 9_220_000_000_000_000_001, 9_210_000_000_000_000_001])
  expect percentile(tally, 1) == 9_220_000_000_000_000_000
  expect percentile(tally, 50_000) == Int.max_value() - 1
  expect Target.of(9_220_000_000_000_000_000).map(target => count_over(tally, target)) == 2
}

test "the figures agree with sorting the delays" (counted: Delays, fraction: Fraction) {
  tally = tally_of(counted)
  exact = counted.sorted()[(counted.size * fraction).ceil_div(100_000) - 1]
  expect 0 <= percentile(tally, fraction) - exact <= exact / 100
  expect count(tally) == counted.size
  for delay in counted {
    target = Target.of(delays.ceiling(delay)) else continue
    expect count_over(tally, target) == counted.count(other => other > target.delay)
  }
}
