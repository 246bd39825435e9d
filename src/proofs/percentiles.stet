// The steps from what a histogram's buckets say to where a true percentile lies.
part of percentiles

spec fn total_finished(buckets: [Bucket]) -> Int { buckets.sum(bucket => Int(bucket.finished)) }

// The bucket at `at` has the load of that rank among those that finished.
spec fn has_finisher(buckets: [Bucket], at: Int, rank: Int) -> Bool {
  0 <= at < buckets.size
    and total_finished(buckets[..at]) < rank <= total_finished(buckets[..at + 1])
}

spec fn are_apart(buckets: [Bucket]) -> Bool {
  (every bucket in buckets {
    bucket.low <= bucket.high
      and bucket.low <= bucket.shortest_cutoff
      and (bucket.timed_out == 0 or bucket.shortest_cutoff <= bucket.high)
  })
    and every j in 0..buckets.size {
      every i in 0..j { buckets[i].high < buckets[j].low }
    }
}

proof fn buckets_are_apart(buckets: [Bucket], precision: Precision) {
  require fits_grid(buckets, precision)

  claim are_apart(buckets)
}

proof fn few_may_finish_before(buckets: [Bucket], at: Int) {
  require are_apart(buckets), 0 <= at < buckets.size

  claim every time: Int {
    if time < buckets[at].low { most_by(buckets, time) <= total(buckets[..at]) }
  }

  claim every time: Int {
    if buckets[at].timed_out > 0 and time < buckets[at].shortest_cutoff {
      most_by(buckets, time) <= total(buckets[..at]) + buckets[at].finished
    }
  }
}

proof fn low_end_is_tight(histogram: Histogram, rank: Int, low: Nanoseconds) {
  spec buckets = histogram.buckets
  spec reach = plus_error(low, histogram.precision)

  claim every at in 0..buckets.size {
    if total(buckets[..at + 1]) >= rank and low >= buckets[at].low {
      histogram.loads.count(load => load.time <= reach) >= rank
    }
  } by {
    buckets_are_apart(buckets, histogram.precision)
    grid.cells_are_narrow(buckets[at].low, buckets[at].high, histogram.precision)
    earlier_ones_have_ended(buckets, at, reach)
  }
}

proof fn earlier_ones_have_ended(buckets: [Bucket], at: Int, time: Int) {
  require are_apart(buckets), 0 <= at < buckets.size, buckets[at].high <= time

  claim fewest_ended_by(buckets, time) >= total(buckets[..at + 1])
}

proof fn high_end_is_tight(histogram: Histogram, rank: Int, high: Nanoseconds) {
  spec buckets = histogram.buckets
  spec precision = histogram.precision

  claim every at in 0..buckets.size {
    if has_finisher(buckets, at, rank) and high == buckets[at].high {
      histogram.loads.count(load => not load.timed_out and plus_error(load.time, precision) < high)
        < rank
    }
  } by {
    buckets_are_apart(buckets, precision)
    grid.cells_are_narrow(buckets[at].low, high, precision)
    later_ones_are_unseen(buckets, at, buckets[at].low - 1)
  }
}

proof fn later_ones_are_unseen(buckets: [Bucket], at: Int, time: Int) {
  require are_apart(buckets), 0 <= at < buckets.size, time < buckets[at].low

  claim most_seen_by(buckets, time) <= total_finished(buckets[..at])
}

proof fn true_count_is_bounded(loads: [Load], times: [Int], time: Int) {
  require could_have_taken(loads, times)

  claim loads.count(load => not load.timed_out and load.time <= time)
    <= times.count(other => other <= time)
  claim times.count(other => other <= time) <= loads.count(load => load.time <= time)

  if loads.size > 0 {
    true_count_is_bounded(loads[..loads.size - 1], times[..times.size - 1], time)
  }
}

proof fn true_rank_is_bounded(
  buckets: [Bucket],
  loads: [Load],
  times: [Int],
  time: Int,
  percentile: Int,
  rank: Int,
) {
  require describes(buckets, loads)
  require (rank - 1) * million < percentile * loads.size <= rank * million

  claim if could_have_taken(loads, times) and is_percentile(time, times, percentile) {
    fewest_by(buckets, time - 1) < rank <= most_by(buckets, time)
  }

  if could_have_taken(loads, times) {
    true_count_is_bounded(loads, times, time)
    true_count_is_bounded(loads, times, time - 1)
  }
}

pub proof fn estimate_ignores_order(range: Estimate, a: [Load], b: [Load], percentile: Int) {
  require range.is_right_for(a, percentile), is_permutation(a, b)

  claim range.is_right_for(b, percentile)

  prove every times: [Int] {
    every time: Int {
      if could_have_taken(b, times) and is_percentile(time, times, percentile) {
        range.allows(time)
      }
    }
  } by {
    reordering_keeps_times(a, b, times)
  }
}

// Given a time for each load of `b`, returns those in the order that the loads have in `a`.
spec fn reordered(a: [Load], b: [Load], times: [Int]) -> [Int] {
  last = a.last() else return []
  at = b.find(last) else return []
  if at >= times.size { return [] }
  reordered(a[..a.size - 1], b.without(at), times.without(at)) + [times[at]]
}

proof fn reordering_keeps_times(a: [Load], b: [Load], times: [Int]) {
  require is_permutation(a, b), could_have_taken(b, times)

  claim could_have_taken(a, reordered(a, b, times))
  claim is_permutation(reordered(a, b, times), times)

  if a.last() is some(last) {
    if b.find(last) is some(at) {
      reordering_keeps_times(a[..a.size - 1], b.without(at), times.without(at))
    }
  }
}
