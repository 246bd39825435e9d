// Reads percentiles from a histogram, as ranges that are sure to hold the true value.
import ./grid { Nanoseconds }
import ./histogram { Bucket, Histogram }

pub const million = 1_000_000

// A percentile in parts per million, so p99.9 is 999_000. No number of loads would be enough for p0
// or p100.
pub type Percentile = Int where 0 < it < million

// Both ends are included.
pub data Bounds { low: Nanoseconds, high: Nanoseconds }

pub type Estimate =
  // There are too few loads to say. This holds the number that the percentile needs.
  | too_few(Int)
  | between(Bounds)
  // So many loads timed out that the percentile has no upper bound.
  | at_least(Nanoseconds)

// The low end supposes that each load that timed out was just about to finish, and the high end
// that it never would have.
pub fn estimate(histogram: Histogram, percentile: Percentile) -> Estimate {
  count = histogram.count()
  needed = loads_needed(percentile)
  if count < needed { return :too_few(needed) }

  rank = nearest_rank(percentile, count)
  low = lower_bound(histogram.buckets, rank) else panic("a rank is never above the count")
  high = upper_bound(histogram.buckets, rank) else return :at_least(low)
  :between(Bounds { low, high })
}

// A percentile needs one load's worth on each side of it. With fewer, p99 would just be another
// name for the slowest load.
fn loads_needed(percentile: Percentile) -> Int {
  million.ceil_div(min(percentile, million - percentile))
}

// Returns the percentile's position among the sorted loads, from 1. Whole millions are taken first,
// so that no count overflows.
fn nearest_rank(percentile: Percentile, count: Int) -> Int {
  count / million * percentile + (count % million * percentile).ceil_div(million)
}

// Returns the first time by which `rank` loads may have finished.
fn lower_bound(buckets: [Bucket], rank: Int) -> Nanoseconds? {
  var left = rank
  for bucket in buckets {
    if left <= bucket.finished { return bucket.low }
    left -= bucket.finished + bucket.timed_out
    if left <= 0 { return bucket.shortest_cutoff }
  }

  none
}

// Returns the first time by which `rank` loads have surely finished.
fn upper_bound(buckets: [Bucket], rank: Int) -> Nanoseconds? {
  var left = rank
  for bucket in buckets {
    left -= bucket.finished
    if left <= 0 { return bucket.high }
  }

  none
}
