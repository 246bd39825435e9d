const two_regions = PaneShape { region_count: 2, capacity: 64 }

test "panes stay in order, with one for each start" {
  var panes = List<Pane>()
  for start in [5, 3, 5, 9, 4, 3] {
    at = find_or_insert(edit panes, start, two_regions, 4)
    expect panes[at].start == start
  }

  expect panes.map(pane => pane.start) == [3, 4, 5, 9]
}

test "merging keeps the regions apart" {
  var minute = Pane.new(0, two_regions), loads = Pane.new(7, two_regions)
  loads.record(Measurement { second: 7, region: 1, nanoseconds: 300 })
  minute.merge(loads)
  minute.merge(loads)
  expect minute.regions.map(histogram => histogram.count()) == [0, 2]
}
