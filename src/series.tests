import ./measurements { Measurement }

const one_region = PaneShape { region_count: 1, capacity: 64 }

fn Series.add_load_at(edit self, start: Int) {
  var loads = Pane.new(start, one_region)
  loads.record(Measurement { second: start, region: 0, nanoseconds: 100 })
  @roll_in(loads)
}

// Returns the start, the end, the number of windows and the number of loads.
fn Series.close_by(edit self, until: Int) -> (Int, Int, Int, Int) {
  closed = @close(until, [])
  (closed.seconds.start, closed.seconds.end, closed.window_count, closed.breakdown.overall.count)
}

test "a load stays until the window has slid past it, and then the empty windows close together" {
  var series = Series.new(Window { length: 20, step: 10 }, one_region, 103)
  series.add_load_at(103)
  series.add_load_at(109)
  expect series.close_by(110) == (90, 110, 1, 2)

  series.add_load_at(110)
  expect series.close_by(1005) == (100, 120, 1, 3)
  expect series.close_by(1005) == (110, 130, 1, 1)
  expect series.close_by(1005) == (120, 1000, 87, 0)
  expect series.end == 1010
}

test "the first window is the earliest that holds the first second" {
  minute = Window { length: 60, step: 60 }
  expect [-1, 0, 59, 60].map(first => Series.new(minute, one_region, first).end) == [0, 60, 60, 120]
}
