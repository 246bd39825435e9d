import ./samples { histogram_of, scattered_loads }

test "close times share a bucket, which remembers the shortest and the longest" {
  histogram =
    histogram_of([Load { time: 5000 }, Load { time: 1002, timed_out: true }, Load { time: 1001 }])

  expect histogram.buckets == [
    Bucket { low: 1001, high: 1002, finished: 1, timed_out: 1, shortest_cutoff: 1002 },
    Bucket { low: 5000, high: 5000, finished: 1, timed_out: 0 },
  ]
}

test "buckets are combined only when one too many is needed" {
  var histogram = histogram_of(List.filled_by(64, i => Load { time: 128 + i }))
  histogram.record(Load { time: 128 })
  expect histogram.precision == 7 and histogram.buckets.size == 64

  histogram.record(Load { time: 192 })
  expect histogram.precision == 6 and histogram.buckets.size == 33 and histogram.count() == 66
}

test "the smallest histogram holds times of every size" {
  var histogram = histogram_of([Load { time: Int.max_value() }])
  for bit in 0..63 {
    histogram.record(Load { time: 1 << bit })
    histogram.record(Load { time: (1 << bit) - 1 })
  }

  expect histogram.precision == 0 and histogram.buckets.size == 64 and histogram.count() == 127
}

test "no load is lost when buckets are combined" (seed: u32, size: u8) {
  loads = scattered_loads(seed, size)
  histogram = histogram_of(loads)
  expect histogram.buckets.size <= 64
  expect histogram.count() == loads.size
  expect histogram.timeouts() == loads.count(load => load.timed_out)
}

test "merging gives what recording every load would, in any order" (
  seeds: [u32; 2],
  sizes: [u8; 2],
) {
  (first, second) = (scattered_loads(seeds[0], sizes[0]), scattered_loads(seeds[1], sizes[1]))
  var merged = histogram_of(first)
  merged.merge(histogram_of(second))
  whole = histogram_of(second + first)
  expect merged.buckets == whole.buckets and merged.precision == whole.precision
}
