// The figures that a tally gives: its count, its percentiles and its counts over targets.
part figures_proofs

import ./delays { Delay, Target, ceiling_of, rounded }
import ./tallies { Bucket, Count, Tally, count_above }

// A fraction of a tally's delays, in thousandths of a percent.
pub type Fraction = Int where 1 <= it <= 100_000

// Says that the rank is this fraction of the count, rounded up.
pub spec fn is_rank_for(rank: Int, fraction: Int, count: Int) -> Bool {
  (rank - 1) * 100_000 < count * fraction <= rank * 100_000
}

// Says that sorting the delays would put this one at the rank, where the smallest has rank 1.
pub spec fn has_rank(delay: Int, rank: Int, counted: [Int]) -> Bool {
  counted.count(other => other < delay) < rank <= counted.count(other => other <= delay)
}

// Says that the answer isn't below the true delay, nor more than 1% above it.
pub spec fn is_within_1_percent(answer: Int, delay: Int) -> Bool {
  delay <= answer and 100 * answer <= 101 * delay
}

pub fn count(tally: Tally) -> Count {
  claim result == count_above(tally.buckets, -1)
  claim every counted: [Int] {
    if tally.is_of(counted) { result == counted.size }
  }

  tally.buckets.sum(bucket => bucket.count)
}

pub fn count_over(tally: Tally, target: Target) -> Int {
  claim every counted: [Int] {
    if tally.is_of(counted) { result == counted.count(delay => delay > target.delay) }
  } by {
    no_bucket_straddles(counted, target)
    prove result == count_above(tally.buckets, target.delay)
  }

  tally.buckets.sum(bucket => if bucket.ceiling > target.delay { bucket.count } else { 0 })
}

fn rank_for(fraction: Fraction, total: Count) -> Count {
  claim is_rank_for(result, fraction, total) and result <= total

  Int((i128(total) * fraction + 99_999) / 100_000)
}

// Says that the delay of this rank is in the bucket with this ceiling.
spec fn is_ceiling_at(ceiling: Int, rank: Int, buckets: [Bucket]) -> Bool {
  total = count_above(buckets, -1)
  total - count_above(buckets, ceiling - 1) < rank <= total - count_above(buckets, ceiling)
}

fn ceiling_at(tally: Tally, rank: Count) -> Delay {
  claim is_ceiling_at(result, rank, tally.buckets)

  var reached = 0
  for at, bucket in tally.buckets {
    invariant reached == count_above(tally.buckets[..at], -1) and reached < rank

    reached += bucket.count
    if reached >= rank {
      proof split_at_bucket(tally, at)
      return bucket.ceiling
    }
  }

  panic("a rank is at most the count")
}

pub fn percentile(tally: Tally, fraction: Fraction) -> Delay {
  claim every counted: [Int] {
    every rank: Int {
      every delay: Int {
        if tally.is_of(counted)
            and is_rank_for(rank, fraction, counted.size)
            and has_rank(delay, rank, counted) {
          result == min(rounded(delay), tally.largest) and is_within_1_percent(result, delay)
        }
      }
    }
  }

  rank = rank_for(fraction, count(tally))
  ceiling = ceiling_at(tally, rank)
  prove every counted: [Int] {
    every delay: Int {
      if tally.is_of(counted) and has_rank(delay, rank, counted) {
        ceiling == ceiling_of(delay)
          and delay <= tally.largest
          and is_within_1_percent(rounded(delay), delay)
      }
    }
  } by {
    if tally.is_of(counted) and has_rank(delay, rank, counted) {
      ranks_agree(tally, counted, rank, delay, ceiling)
      delays.rounding_adds_at_most_1_percent(delay)
    }
  }

  min(ceiling, tally.largest)
}
