import codec
import ./config { Window }
import ./samples { names, scattered_loads }

const sender = Config {
  region_count: 3,
  windows: [Window { length: 8, step: 8 }],
  percentiles: [],
  max_lateness: 0,
  max_lead: 0,
  memory_limit: 0,
  name: copy "b".bytes,
  region_names: [copy "eu".bytes, copy "us".bytes, copy "asia".bytes],
}

const small = PaneShape { region_count: 2, capacity: 64 }
const fifth_second = Label { run: 1, seconds: Span { start: 5, end: 6 }, is_whole: true }

fn received(bytes: [u8], sources: [Str] = ["a", "b"]) -> Parcel {
  (regions, known) = (names(["us", "eu"]), names(sources))
  read(
    bytes,
    Config { ..sender, region_count: 2, name: [], sources: known, region_names: regions },
    small,
  )
}

fn written(label: Label, regions: [Histogram]) -> List<u8> {
  var out = List<u8>()
  write(edit out, sender, label, regions)
  out
}

fn one_load_in(region: Int) -> List<u8> {
  var pane = Pane.new(5, PaneShape { region_count: 3, capacity: 64 })
  pane.record(Measurement { second: 5, region, nanoseconds: 1000, timed_out: true })
  written(fifth_second, pane.regions)
}

// Returns what `one_load_in(0)` did before parcels had runs.
fn older_parcel() -> List<u8> {
  hex = "504c503100000000000000650000000000000005000000000000000601000000000000000162"
    + "0000000000000002657507000000000000000100000000000003e800000000000003e8000000"
    + "0000000000000000000000000100000000000003e8d8692f7f"
  codec.from_hex(hex) else panic("it's all hex")
}

// Gives the bytes a right size and checksum, as a forger would.
fn resealed(bytes: [u8]) -> List<u8> {
  var out = concat([bytes[..4], u64(bytes.size).be_bytes(), bytes[12..bytes.size - 4]])
  out.put_be32(crc.crc32(0, out))
  out
}

fn with_number(bytes: [u8], at: Size, number: Int) -> List<u8> {
  resealed(concat([bytes[..at], u64.wrap(number).be_bytes(), bytes[at + 8..]]))
}

test "loads arrive in the region of the same name, as if they'd been recorded there" (
  seed: u32,
  size: u8,
  capacity: Capacity,
) {
  var sent = Pane.new(5, PaneShape { region_count: 3, capacity }), direct = Pane.new(5, small)
  for at, load in scattered_loads(seed, 1 + Int(size)) {
    each = Measurement {
      second: 5,
      region: at % 2,
      nanoseconds: load.time,
      timed_out: load.timed_out,
    }

    sent.record(each)
    direct.record(Measurement { ..each, region: 1 - each.region })
  }

  bytes = written(fifth_second, sent.regions)
  expect bytes.size <= largest_size(sender, capacity)
  parcel = received(bytes)
  expect parcel.source == 1 and parcel.label == fifth_second
  pane = parcel.loads else panic("it has loads")
  expect pane.start == 5
  for region, loads in direct.regions {
    expect pane.regions[region].buckets == loads.buckets
    expect pane.regions[region].precision == loads.precision
  }
}

test "a quiet parcel says which run and seconds it's for" (
  run: Run,
  start: i32,
  length: u32,
  is_whole: Bool,
) {
  label = Label { run, seconds: Span { start, end: Int(start) + 1 + length }, is_whole }
  parcel = received(written(label, []))
  expect parcel.label == label and parcel.loads is none
}

test "an older parcel is read as from a run that no tracker could be" {
  parcel = received(older_parcel())
  expect parcel.source == 1 and parcel.label == Label { ..fifth_second, run: unstated_run }
  expect parcel.loads is some(pane) and pane.regions.map(loads => loads.timeouts()) == [0, 1]
}

expect received(one_load_in(2)) fails :unknown_region
expect received(one_load_in(0), ["a", "bb"]) fails :unknown_source

test "a parcel that's cut short, added to or altered in a byte is damaged" {
  good = each(one_load_in(0), older_parcel())
  expect received(concat([good, [0]])) fails :damaged
  for at in 0..good.size {
    expect received(good[..at]) fails :damaged
    for flipped in 1..256 {
      var bad = copy good
      bad[at] ^= u8(flipped)
      expect received(bad) fails :damaged
    }
  }
}

test "a forged parcel that no sender could have made is damaged" {
  (start, end, name, bucket_count, low, high, finished, timed_out, cutoff) =
    (12, 20, 29, 57, 65, 73, 81, 89, 97)
  (at, number) = each(
    (start, 6),
    (start, Int.min_value()),
    (end, 7),
    (name, -1),
    (name, Int.max_value()),
    (bucket_count, 0),
    (bucket_count, Int.max_value()),
    (low, -1),
    (low, 1001),
    (high, 2000),
    (finished, Int.max_value()),
    (timed_out, Int.max_value()),
    (timed_out, 0),
    (cutoff, 999),
    (cutoff, 1001),
  )

  expect received(with_number(one_load_in(0), at, number)) fails :damaged
}

test "a parcel can't have so many loads that a window of them would overflow" {
  (finished, most) = (81, (1 << 62) / (8 * 2))
  expect received(with_number(one_load_in(0), finished, most - 1)).loads is some(pane)
    and pane.regions[1].count() == most
    and pane.received == most
  expect received(with_number(one_load_in(0), finished, most)) fails :damaged
}

test "no forged byte makes the reader panic" {
  good = each(one_load_in(0), older_parcel())
  for at in 12..good.size - 4 {
    _ = received(resealed(good[..at + 4])) catch _ {}
    for byte in 0..256 {
      var bad = copy good
      bad[at] = u8(byte)
      parcel = received(resealed(bad)) catch _ { continue }
      expect parcel.label.seconds == fifth_second.seconds or parcel.loads is none
    }
  }
}
