import ./samples { names }

const newsroom = Config {
  region_count: 4,
  windows: [Window { length: 1, step: 1 }, Window { length: 60, step: 10 }],
  percentiles: [500_000, 990_000],
  max_lateness: 5,
  max_lead: 2,
  memory_limit: 1_000_000,
}

fn capacity_within(memory_limit: Int) -> Capacity {
  Config { ..newsroom, memory_limit }.histogram_capacity()
}

expect newsroom.most_histograms() == (8 + 1 + 6) * 4 + 3
expect Config { ..newsroom, region_count: 0 }.histogram_capacity() fails :no_regions
expect Config { ..newsroom, windows: [] }.histogram_capacity() fails :no_windows

test "a window has to be one or more whole steps" {
  (length, step) = each((60, 0), (0, 10), (0, 0), (60, 7), (10, 60))
  window = Window { length: u32(length), step: u32(step) }
  expect Config { ..newsroom, windows: [window] }.histogram_capacity() fails :bad_window(_)
}

test "a limit that's too small is refused with the smallest that would do" {
  expect capacity_within(each(Int.min_value(), 0, 185_815)) fails :too_little_memory(185_816)
  expect capacity_within(185_816) == 64
}

test "histograms get as many buckets as the limit allows, until they have no use for more" {
  capacity = capacity_within(1_000_000)
  expect newsroom.peak_bytes(capacity) <= 1_000_000 < newsroom.peak_bytes(capacity + 1)
  expect capacity_within(Int.max_value()) == grid.finest_cell_count
}

test "a histogram only grows past 3,200 buckets once there's room for its margin" {
  limit = Int(newsroom.peak_bytes(3200) + newsroom.most_histograms() * (4096 + 40))
  expect capacity_within(limit - 1) == 3200 and capacity_within(limit) == 3201
}

test "the largest settings are refused, and don't overflow" {
  most = u32.max_value()
  huge = Config { ..newsroom, region_count: most, windows: [Window { length: most, step: 1 }] }
  expect huge.histogram_capacity() fails :too_large
}

fn linked(name: Str, sources: [Str]) -> Config {
  region_names = names(["eu", "us", "asia", ""])
  Config { ..newsroom, name: copy name.bytes, sources: names(sources), region_names }
}

expect linked("", ["a", ""]).histogram_capacity() fails :empty_source
expect linked("", ["a", "b", "a"]).histogram_capacity() fails :repeated_source(2)
expect linked("a", ["b"]).histogram_capacity() fails :name_and_sources
expect Config { ..linked("a", []), region_names: [] }.histogram_capacity() fails :unnamed_regions

test "a sender and a receiver have room for a parcel, which leaves less for their histograms" {
  config = each(linked("a", []), linked("", ["a", "b"]))
  expect config.most_histograms() == newsroom.most_histograms() + 4
  expect 64 < config.histogram_capacity() < newsroom.histogram_capacity()
}

test "sources share the memory that histograms can't use, for their runs" {
  config = linked("", ["a", "b"])
  (capacity, left_over, shared) = each((64, 0, 26), (64, 960, 36), (7296, 96_000, 4040))
  limited = Config { ..config, memory_limit: Int(config.peak_bytes(capacity)) + left_over }
  expect limited.ledger_capacity(limited.histogram_capacity()) == 8 + 3 + shared
}
