// Tallies of delays. A tally counts delays by what they round to, so it never has more than about
// 15,000 counts, and they don't depend on the order in which the delays arrive.
part tallies_proofs

import bytes { Bytes }
import ./delays { Delay, ceiling_of }

pub type Count = Int where it >= 1

// The delays that round to one number. None is above the ceiling.
pub data Bucket { ceiling: Delay, count: Count }

// The claims describe a tally by how many of its delays are in buckets above each bar, since those
// counts add up in any order. `same_counts_same_tally` shows that they leave nothing out.
pub spec fn count_above(buckets: [Bucket], bar: Int) -> Int {
  buckets.sum(bucket => if bucket.ceiling > bar { bucket.count } else { 0 })
}

// A tally has at least one delay.
pub type Tally { pub readonly buckets: List<Bucket>, pub readonly largest: Delay }
  claim not @buckets.is_empty()
  claim every i in 1..@buckets.size { @buckets[i - 1].ceiling < @buckets[i].ceiling }

pub Tally is Bytes

// Says that the tally has counted just these delays.
pub spec fn Tally.is_of(self, counted: [Int]) -> Bool {
  counted.has(@largest) and (every delay in counted { 0 <= delay <= @largest }) and every bar: Int {
    count_above(@buckets, bar) == counted.count(delay => ceiling_of(delay) > bar)
  }
}

// Returns a tally of just this delay.
pub fn Tally.of(delay: Delay) -> Tally {
  claim result.is_of([delay])
  claim result.largest == delay
  claim every bar: Int {
    count_above(result.buckets, bar) == Int(ceiling_of(delay) > bar)
  }

  Tally { buckets: [Bucket { ceiling: delays.ceiling(delay), count: 1 }], largest: delay }
}

fn Tally.add_bucket(edit self, bucket: Bucket) {
  claim @largest == old @largest
  claim every bar: Int {
    count_above(@buckets, bar) == count_above(old @buckets, bar) + count_above([bucket], bar)
  }

  at = @buckets.partition_point(held => held.ceiling < bucket.ceiling)
  if at < @buckets.size and @buckets[at].ceiling == bucket.ceiling {
    @buckets[at].count += bucket.count
  } else {
    @buckets.insert(at, bucket)
  }
}

pub fn Tally.add(edit self, delay: Delay) {
  claim every counted: [Int] {
    if (old self).is_of(counted) { @is_of(counted + [delay]) }
  }

  claim @largest == max(old @largest, delay)
  claim every bar: Int {
    count_above(@buckets, bar) == count_above(old @buckets, bar) + Int(ceiling_of(delay) > bar)
  }

  @add_bucket(Bucket { ceiling: delays.ceiling(delay), count: 1 })
  @largest = max(@largest, delay)
}

pub fn Tally.merge(edit self, other: Tally) {
  claim every ours: [Int] {
    every theirs: [Int] {
      if (old self).is_of(ours) and other.is_of(theirs) { @is_of(ours + theirs) }
    }
  }

  claim @largest == max(old @largest, other.largest)
  claim every bar: Int {
    count_above(@buckets, bar) == count_above(old @buckets, bar) + count_above(other.buckets, bar)
  }

  for at, bucket in other.buckets {
    invariant every bar: Int {
      count_above(@buckets, bar)
        == count_above(old @buckets, bar) + count_above(other.buckets[..at], bar)
    }

    @add_bucket(bucket)
  }

  @largest = max(@largest, other.largest)
}

pub proof fn same_counts_same_tally(a: Tally, b: Tally) {
  require a.largest == b.largest
  require every bar: Int { count_above(a.buckets, bar) == count_above(b.buckets, bar) }
  claim a == b

  same_counts_same_buckets(a.buckets, b.buckets)
}
