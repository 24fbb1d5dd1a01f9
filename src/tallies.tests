import ./samples { Delays, tally_of }

test "delays that round alike share a bucket, and the largest is exact" {
  tally = tally_of([1001, 7, 1009, 7, 1000])
  expect tally.buckets.map(bucket => (bucket.ceiling, bucket.count))
    == [(7, 2), (1000, 1), (1010, 2)]
  expect tally.largest == 1009
}

test "a tally doesn't take room for each delay" {
  var tally = Tally.of(0)
  for delay in 1..=100_000 { tally.add(delay) }
  expect tally.buckets.size == 1001 + 2 * 900
}

test "merging two tallies gives the tally of all their delays, in any order" (
  a: Delays,
  b: Delays,
) {
  var merged = tally_of(a)
  merged.merge(tally_of(b))
  expect merged == tally_of((a + b).sorted())
}
