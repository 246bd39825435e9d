// Reads percentiles from a histogram, as ranges that are sure to hold the true value.
part proofs/percentiles

import ./grid { Nanoseconds, Precision }
import ./histogram {
  Bucket, Histogram, Load, describes, fewest_by, fewest_ended_by, fits_grid, most_by, most_seen_by,
  total, total_timeouts,
}

pub const million = 1_000_000

// A percentile in parts per million, so p99.9 is 999_000. No number of loads would be enough for p0
// or p100.
pub type Percentile = Int where 0 < it < million

// Both ends are included.
pub data Bounds { low: Nanoseconds, high: Nanoseconds }

pub type Estimate =
  // There are too few loads to say. This holds the number that the percentile needs.
  | too_few(Int)
  | between(Bounds)
  // So many loads timed out that the percentile has no upper bound.
  | at_least(Nanoseconds)

pub fn estimate(histogram: Histogram, percentile: Percentile) -> Estimate {
  claim result.is_right_for(histogram.loads, percentile)
  claim result.is_tight_for(histogram.loads, percentile, histogram.precision)
  claim if histogram.loads.count(load => load.timed_out) == 0 {
    result.is_within(histogram.precision)
  }

  count = histogram.count()
  needed = loads_needed(percentile)
  prove (count >= needed) == is_enough(count, percentile)
  if count < needed { return :too_few(needed) }

  rank = nearest_rank(percentile, count)
  range = range_at(histogram, rank)
  prove every times: [Int] {
    every time: Int {
      if could_have_taken(histogram.loads, times) and is_percentile(time, times, percentile) {
        fewest_by(histogram.buckets, time - 1) < rank <= most_by(histogram.buckets, time)
      }
    }
  } by {
    true_rank_is_bounded(histogram.buckets, histogram.loads, times, time, percentile, rank)
  }

  range
}

// A percentile needs one load's worth on each side of it. With fewer, p99 would just be another
// name for the slowest load.
fn loads_needed(percentile: Percentile) -> Int {
  million.ceil_div(min(percentile, million - percentile))
}

// Returns the percentile's position among the sorted loads, from 1. Whole millions are taken first,
// so that no count overflows.
fn nearest_rank(percentile: Percentile, count: Int) -> Int {
  require count >= 0

  claim (result - 1) * million < percentile * count <= result * million

  count / million * percentile + (count % million * percentile).ceil_div(million)
}

// The low end supposes that each load that timed out was just about to finish, and the high end
// that it never would have.
fn range_at(histogram: Histogram, rank: Int) -> Estimate {
  proved require 1 <= rank <= histogram.loads.size

  claim result is not :too_few(_)
  claim (result is :at_least(_))
    == (histogram.loads.size - histogram.loads.count(load => load.timed_out) < rank)
  claim if histogram.loads.count(load => load.timed_out) == 0 {
    result.is_within(histogram.precision)
  }

  claim every time: Int {
    if fewest_by(histogram.buckets, time - 1) < rank <= most_by(histogram.buckets, time) {
      result.allows(time)
    }
  }

  claim histogram.loads.count(load => load.time <= plus_error(result.low(), histogram.precision))
    >= rank
  claim if result is :between(bounds) {
    histogram.loads.count(
      load => not load.timed_out and plus_error(load.time, histogram.precision) < bounds.high
    ) < rank
  }

  spec buckets = histogram.buckets
  proof buckets_are_apart(buckets, histogram.precision)
  prove every bucket in buckets {
    bucket.high - bucket.low <= (bucket.low >> histogram.precision)
  } by {
    grid.cells_are_narrow(bucket.low, bucket.high, histogram.precision)
  }

  low = lower_bound(histogram.buckets, rank) else panic("a rank is never above the count")
  proof low_end_is_tight(histogram, rank, low)
  high = upper_bound(histogram.buckets, rank) else return :at_least(low)
  proof high_end_is_tight(histogram, rank, high)
  :between(Bounds { low, high })
}

// Returns the first time by which `rank` loads may have finished.
fn lower_bound(buckets: [Bucket], rank: Int) -> Nanoseconds? {
  proved require rank >= 1 and are_apart(buckets)

  claim (result is none) == (total(buckets) < rank)
  claim if result is some(low) {
    every time: Int { time >= low or most_by(buckets, time) < rank }
  }

  claim if result is some(low) {
    any at in 0..buckets.size { total(buckets[..at + 1]) >= rank and low >= buckets[at].low }
  }

  claim if result is some(low) and total_timeouts(buckets) == 0 {
    any at in 0..buckets.size { has_finisher(buckets, at, rank) and low == buckets[at].low }
  }

  var left = rank
  for at, bucket in buckets {
    invariant left >= 1 and left == rank - total(buckets[..at])

    proof few_may_finish_before(buckets, at)
    prove if total_timeouts(buckets) == 0 {
      bucket.timed_out == 0 and total(buckets[..at]) == total_finished(buckets[..at])
    }

    if left <= bucket.finished { return bucket.low }
    left -= bucket.finished + bucket.timed_out
    if left <= 0 { return bucket.shortest_cutoff }
  }

  none
}

// Returns the first time by which `rank` loads have surely finished.
fn upper_bound(buckets: [Bucket], rank: Int) -> Nanoseconds? {
  proved require rank >= 1 and are_apart(buckets)

  claim (result is none) == (total_finished(buckets) < rank)
  claim if result is some(high) {
    every time: Int { time < high or fewest_by(buckets, time) >= rank }
  }

  claim if result is some(high) {
    any at in 0..buckets.size { has_finisher(buckets, at, rank) and high == buckets[at].high }
  }

  var left = rank
  for bucket in buckets {
    left -= bucket.finished
    if left <= 0 { return bucket.high }
  }

  none
}

// What follows says what a right estimate is. It mentions neither buckets nor ranks.

pub spec fn Estimate.is_right_for(self, loads: [Load], percentile: Int) -> Bool {
  finished = loads.size - loads.count(load => load.timed_out)
  if self is :too_few(needed) {
    return not is_enough(loads.size, percentile)
      and is_enough(needed, percentile)
      and not is_enough(needed - 1, percentile)
  }

  is_enough(loads.size, percentile)
    and (self is :at_least(_)) == (finished * million < percentile * loads.size)
    and every times: [Int] {
      every time: Int {
        if could_have_taken(loads, times) and is_percentile(time, times, percentile) {
          @allows(time)
        }
      }
    }
}

pub spec fn Estimate.allows(self, time: Int) -> Bool {
  match self {
    :too_few(_) => true
    :between(bounds) => bounds.low <= time <= bounds.high
    :at_least(low) => low <= time
  }
}

// A range is at most 1 / 2^precision of its low end wide.
pub spec fn Estimate.is_within(self, precision: Precision) -> Bool {
  if self is :between(bounds) {
    bounds.high - bounds.low <= (bounds.low >> precision)
  } else {
    true
  }
}

// Each end is within the error of a value that the percentile could truly have: the low end if
// every timeout was just about to finish, and the high end if none ever would have.
pub spec fn Estimate.is_tight_for(
  self,
  loads: [Load],
  percentile: Int,
  precision: Precision,
) -> Bool {
  if self is :too_few(_) { return true }

  share = percentile * loads.size
  loads.count(load => load.time <= plus_error(@low(), precision)) * million >= share
    and if self is :between(bounds) {
      loads.count(load => not load.timed_out and plus_error(load.time, precision) < bounds.high)
          * million
        < share
    } else {
      true
    }
}

spec fn Estimate.low(self) -> Nanoseconds {
  match self {
    :too_few(_) => 0
    :between(bounds) => bounds.low
    :at_least(low) => low
  }
}

spec fn plus_error(time: Nanoseconds, precision: Precision) -> Int { time + (time >> precision) }

pub spec fn is_enough(count: Int, percentile: Int) -> Bool {
  count * percentile >= million and count * (million - percentile) >= million
}

// A load that timed out could have taken any time from its cutoff on.
pub spec fn could_have_taken(loads: [Load], times: [Int]) -> Bool {
  times.size == loads.size and every at, load in loads {
    if load.timed_out { times[at] >= load.time } else { times[at] == load.time }
  }
}

// `time` is the shortest within which the percentile's share of the loads ended.
pub spec fn is_percentile(time: Int, times: [Int], percentile: Int) -> Bool {
  times.count(other => other <= time - 1) * million < percentile * times.size
    and times.count(other => other <= time) * million >= percentile * times.size
}
