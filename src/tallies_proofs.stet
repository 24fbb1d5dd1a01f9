// The lemmas for the claims about tallies. Nothing here runs.
part of tallies

spec fn is_ascending(buckets: [Bucket]) -> Bool {
  every i in 1..buckets.size { buckets[i - 1].ceiling < buckets[i].ceiling }
}

proof fn none_above_the_last(buckets: [Bucket], bar: Int) {
  require is_ascending(buckets)
  claim count_above(buckets, bar) >= 0
  claim (count_above(buckets, bar) > 0) == (buckets.last() is some(last) and last.ceiling > bar)

  if buckets.size > 0 { none_above_the_last(buckets[..buckets.size - 1], bar) }
}

proof fn same_counts_same_buckets(a: [Bucket], b: [Bucket]) {
  require is_ascending(a), is_ascending(b)
  require every bar: Int { count_above(a, bar) == count_above(b, bar) }
  claim a == b

  none_above_the_last(a, -1)
  if a.last() is some(x) and b.last() is some(y) {
    (rest_a, rest_b) = (a[..a.size - 1], b[..b.size - 1])
    prove x.ceiling == y.ceiling by { none_above_the_last(a, min(x.ceiling, y.ceiling)) }

    prove x.count == y.count by { none_above_the_last(rest_b, x.ceiling - 1) }

    same_counts_same_buckets(rest_a, rest_b)
  }
}
