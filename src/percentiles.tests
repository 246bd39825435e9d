import ./histogram { Load }
import ./reference { expect_right_estimate }
import ./samples { histogram_of, scattered_loads }
import ./grid

// The loads that finish take 1, 2, 3 and so on.
fn estimate_of(percentile: Percentile, finished: Size, cutoffs: [Nanoseconds]) -> Estimate {
  loads = List.filled_by(finished, i => Load { time: i + 1 })
  timeouts = cutoffs.map(time => Load { time, timed_out: true })
  estimate(histogram_of(loads + timeouts, capacity: 1000), percentile)
}

test "a percentile needs a load's worth on each side of it" {
  expect estimate_of(500_000, 0, []) == :too_few(2)
  expect estimate_of(500_000, 1, []) == :too_few(2)
  expect estimate_of(500_000, 2, []) == :between(Bounds { low: 1, high: 1 })
  expect estimate_of(990_000, 99, []) == :too_few(100)
  expect estimate_of(990_000, 100, []) == :between(Bounds { low: 99, high: 99 })
  expect estimate_of(10_000, 99, []) == :too_few(100)
  expect estimate_of(999_000, 999, []) == :too_few(1000)
}

test "a range is open-ended only once the timeouts reach the percentile" {
  expect estimate_of(990_000, 99, [5000]) == :between(Bounds { low: 99, high: 99 })
  expect estimate_of(990_000, 98, [5000, 5000]) == :at_least(5000)
}

test "a timeout with a short cutoff may have been the slowest load" {
  expect estimate_of(500_000, 8, [0, 0]) == :between(Bounds { low: 3, high: 5 })
}

test "timeouts last at least their cutoff, even in a bucket with quicker loads" {
  timeout = Load { time: 30_000, timed_out: true }
  one_bucket = histogram_of([Load { time: 29_990 }, timeout, timeout])
  expect one_bucket.buckets.size == 1 and estimate(one_bucket, 500_000) == :at_least(30_000)
}

test nearest_rank {
  500_000, 3               => 2
  500_000, 4               => 2
  999_999, 1_000_001       => 1_000_000
  500_000, Int.max_value() => 0x4000_0000_0000_0000
}

test "an estimate agrees with sorting the loads" (seed: u32, size: u8, percent: u8) {
  loads = scattered_loads(seed, Int(size) * 3)
  percentile = (Int(percent) % 99 + 1) * 10_000
  coarse = histogram_of(loads)
  error = grid.relative_error(coarse.precision)
  expect_right_estimate(estimate(coarse, percentile), loads, percentile, error)
}
