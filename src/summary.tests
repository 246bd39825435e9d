import ./percentiles { Bounds }

const three_regions = PaneShape { region_count: 3, capacity: 64 }
const median = 500_000

test "regions that each have too few loads can have enough together" {
  var earlier = Pane.new(0, three_regions), later = Pane.new(1, three_regions)
  earlier.record(Measurement { second: 0, region: 0, nanoseconds: 100 })
  later.record(Measurement { second: 1, region: 2, nanoseconds: 900, timed_out: true })

  breakdown = break_down([earlier, later], three_regions, [median])
  expect breakdown.regions.map(each => (each.count, each.timeouts)) == [(1, 0), (0, 0), (1, 1)]
  expect breakdown.regions.all(region => region.estimates == [:too_few(2)])
  expect breakdown.overall == Summary {
    count: 2,
    timeouts: 1,
    relative_error: 1.0 / 128.0,
    estimates: [:between(Bounds { low: 100, high: 100 })],
  }
}

test "a region that runs out of buckets costs the others no precision" {
  var pane = Pane.new(0, three_regions)
  for time in 128..384 {
    pane.record(Measurement { second: 0, region: 0, nanoseconds: time })
  }

  pane.record(Measurement { second: 0, region: 1, nanoseconds: 200 })

  breakdown = break_down([pane], three_regions, [median])
  expect breakdown.regions.map(region => 1.0 / region.relative_error) == [32.0, 128.0, 128.0]
  expect breakdown.overall.relative_error == 1.0 / 32.0
}
