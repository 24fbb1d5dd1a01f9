// The lemmas for the claims about figures. Nothing here runs.
part of figures

proof fn no_bucket_straddles(counted: [Int], target: Target) {
  claim counted.count(delay => ceiling_of(delay) > target.delay)
    == counted.count(delay => delay > target.delay)

  prove every delay in counted { (ceiling_of(delay) > target.delay) == (delay > target.delay) } by {
    delays.rounding_keeps_order(delay, target.delay)
  }
}

proof fn split_at_bucket(tally: Tally, at: Int) {
  require 0 <= at < tally.buckets.size
  claim count_above(tally.buckets, tally.buckets[at].ceiling - 1)
    == count_above(tally.buckets, -1) - count_above(tally.buckets[..at], -1)
  claim count_above(tally.buckets, tally.buckets[at].ceiling)
    == count_above(tally.buckets, -1) - count_above(tally.buckets[..at + 1], -1)

  prove every i in 0..at { tally.buckets[i].ceiling < tally.buckets[at].ceiling }
  prove every i in at + 1..tally.buckets.size {
    tally.buckets[i].ceiling > tally.buckets[at].ceiling
  }
}

// Rounding keeps the delays in order, so a rank's bucket is that of its true delay.
proof fn ranks_agree(tally: Tally, counted: [Int], rank: Int, delay: Int, ceiling: Int) {
  require tally.is_of(counted), has_rank(delay, rank, counted)
  require is_ceiling_at(ceiling, rank, tally.buckets)
  claim ceiling == ceiling_of(delay) and 0 <= delay <= tally.largest

  prove counted.has(delay)
  prove count_above(tally.buckets, -1) == counted.size
  prove every other in counted {
    if other <= delay { ceiling_of(other) <= ceiling_of(delay) }
  } by {
    delays.rounding_keeps_order(other, delay)
  }

  prove every other in counted {
    if other >= delay { ceiling_of(other) >= ceiling_of(delay) }
  } by {
    delays.rounding_keeps_order(delay, other)
  }
}
