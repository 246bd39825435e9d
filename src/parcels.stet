// The bytes that carry a sender's closed seconds to a receiver.
//
// Numbers are big-endian, and take 8 bytes unless it says otherwise. A name is its size and then
// its bytes. A parcel has:
// - "PLP2", and the size of the whole parcel
// - its seconds' start and end, a byte that's 1 if they're whole, the sender's name and its run
// - for each region with loads, its name, a byte for its precision, and its number of buckets
//   - for each bucket: low, high, finished, timed_out and shortest_cutoff
// - the CRC-32 of all that, in 4 bytes
//
// The size shows any bytes that were cut or added, and the CRC shows any one that was altered.
// Older senders make parcels that begin with "PLP1", and have no run.
import crc
import cursor { Cursor }
import ./config { Config }
import ./grid { Precision }
import ./histogram { Bucket, Capacity, Count, Histogram }
import ./measurements { Measurement }
import ./panes { Pane, PaneShape }
import ./spans { Span }

// Tells apart the trackers that have had one name. It's when one started, in Unix microseconds.
pub type Run = Int

// All of a source's older parcels count as this run. No clock can be so early.
const unstated_run = Int.min_value()

// `is_whole` says that the sender was there for all of each second, and waited for its late loads.
pub data Label { run: Run, seconds: Span, is_whole: Bool }

pub spec fn Label.covers(self, run: Run, second: Int) -> Bool {
  @run == run and @seconds.has(second)
}

pub spec fn was_sent(run: Run, second: Int, labels: [Label]) -> Bool {
  any label in labels { label.covers(run, second) }
}

// One of the others is from the same run, and shares a second with it.
pub spec fn Label.repeats_any(self, others: [Label]) -> Bool {
  any second in @seconds.start..@seconds.end { was_sent(@run, second, others) }
}

// A parcel that has been read, in its receiver's terms. One with loads is for a single second.
pub data Parcel { source: Size, label: Label, loads: Pane? }

pub spec fn Parcel.is_for(self, config: Config) -> Bool {
  @source < config.sources.size
    and @label.seconds.start < @label.seconds.end
    and if @loads is some(pane) {
      pane.start == @label.seconds.start and pane.start + 1 == @label.seconds.end and pane.lasts(1)
    } else {
      true
    }
}

pub spec fn Parcel.measurements(self) -> [Measurement] {
  if @loads is some(pane) { pane.measurements } else { [] }
}

pub type Refusal =
  | damaged
  | unknown_source
  | unknown_region
  | too_late
  | too_early
  | repeat
  | no_room

const magic = "PLP2"
const older_magic = "PLP1"
const header_bytes = magic.size + 8
const checksum_bytes = 4
const frame_bytes = header_bytes + 8 + 8 + 1 + 8 + 8 + checksum_bytes
const region_bytes = 8 + 1 + 8
const bucket_bytes = 5 * 8

// Returns the size of the largest parcel with these names, whose histograms have this capacity.
pub fn largest_size(config: Config, capacity: Capacity) -> Int {
  longest_source = config.sources.map(name => name.size).max() else config.name.size
  frame_bytes
    + longest_source
    + config.region_names.sum(name => region_bytes + name.size + capacity * bucket_bytes)
}

// Replaces what's in `out` with a parcel. `regions` has a histogram for each region, or is empty.
pub fn write(edit out: List<u8>, config: Config, label: Label, regions: [Histogram]) {
  var size = frame_bytes + config.name.size
  for region, loads in regions {
    if loads.buckets.is_empty() { continue }
    size += region_bytes + config.region_names[region].size + loads.buckets.size * bucket_bytes
  }

  out.clear()
  out.extend(magic)
  put_number(edit out, size)
  put_number(edit out, label.seconds.start)
  put_number(edit out, label.seconds.end)
  out.push(if label.is_whole { 1 } else { 0 })
  put_name(edit out, config.name)
  put_number(edit out, label.run)
  for region, loads in regions {
    if not loads.buckets.is_empty() { put_region(edit out, config.region_names[region], loads) }
  }

  out.put_be32(crc.crc32(0, out))
}

fn put_region(edit out: List<u8>, name: [u8], loads: Histogram) {
  put_name(edit out, name)
  out.push(u8(loads.precision))
  put_number(edit out, loads.buckets.size)
  for bucket in loads.buckets {
    put_number(edit out, bucket.low)
    put_number(edit out, bucket.high)
    put_number(edit out, bucket.finished)
    put_number(edit out, bucket.timed_out)
    put_number(edit out, bucket.shortest_cutoff)
  }
}

fn put_name(edit out: List<u8>, name: [u8]) {
  put_number(edit out, name.size)
  out.extend(name)
}

fn put_number(edit out: List<u8>, number: Int) { out.put_be64(u64.wrap(number)) }

// Anyone can forge a checksum, so this trusts nothing in the bytes. Buckets go straight into a pane
// of the receiver's own shape, so no parcel needs more memory than that.
pub fn read(bytes: [u8], config: Config, shape: PaneShape) -> Parcel fails Refusal {
  claim if succeeds { result.is_for(config) }

  var input = cursor.new(unwrap(bytes) else fail :damaged)
  seconds = Span { start: read_number(edit input), end: read_number(edit input) }
  whole = read_byte(edit input)
  if seconds.start >= seconds.end or whole > 1 { fail :damaged }

  sender = read_name(edit input)
  run = if bytes.starts_with(older_magic) { unstated_run } else { read_number(edit input) }
  label = Label { run, seconds, is_whole: whole == 1 }
  source = config.sources.find_where(name => name == sender) else fail :unknown_source
  if input.is_at_end() { return Parcel { source, label, loads: none } }
  if seconds.start != seconds.end - 1 { fail :damaged }

  Parcel { source, label, loads: read_loads(edit input, seconds.start, config, shape) }
}

// Returns what's between the size and the checksum, if they and the first four bytes are right.
fn unwrap(bytes: [u8]) -> [u8]? {
  if bytes.size < header_bytes + checksum_bytes { return none }
  if not bytes.starts_with(magic) and not bytes.starts_with(older_magic) { return none }
  checked = bytes[..bytes.size - checksum_bytes]
  if bytes.be64(magic.size) != u64(bytes.size) { return none }
  if bytes.be32(checked.size) != crc.crc32(0, checked) { return none }
  checked[header_bytes..]
}

fn read_loads(edit input: Cursor, second: Int, config: Config, shape: PaneShape) -> Pane
    fails Refusal {
  claim if succeeds { result.start == second and result.lasts(1) }

  var pane = Pane.new(second, shape), allowed = most_loads_in_a_second(config) / config.sources.size
  while not input.is_at_end() {
    wanted = read_name(edit input)
    precision = Precision.of(read_byte(edit input)) else fail :damaged
    bucket_count = read_number(edit input)
    if bucket_count < 1 { fail :damaged }

    region = config.region_names.find_where(name => name == wanted) else fail :unknown_region
    for _ in 0..bucket_count {
      bucket = read_bucket(edit input)
      if not bucket.is_possible(precision) { fail :damaged }
      if bucket.timed_out > allowed - bucket.finished { fail :damaged }
      allowed -= bucket.finished + bucket.timed_out
      pane.record_bucket(region, bucket, precision)
    }
  }

  pane
}

// Forged counts mustn't overflow. If parcels brought this many for every second of a window, they'd
// still leave half of an Int for the receiver's own loads. One parcel may have a source's share.
pub fn most_loads_in_a_second(config: Config) -> Count {
  longest = config.windows.map(window => window.length).max() else panic("there's always a window")
  (1 << 62) / Int(longest)
}

fn read_bucket(edit input: Cursor) -> Bucket fails Refusal {
  Bucket {
    low: read_unsigned(edit input),
    high: read_unsigned(edit input),
    finished: read_unsigned(edit input),
    timed_out: read_unsigned(edit input),
    shortest_cutoff: read_unsigned(edit input),
  }
}

fn read_name(edit input: Cursor) -> [u8] fails Refusal {
  size = read_number(edit input)
  input.bytes(size) catch _ { fail :damaged }
}

fn read_unsigned(edit input: Cursor) -> Count fails Refusal {
  Count.of(read_number(edit input)) else fail :damaged
}

fn read_number(edit input: Cursor) -> Int fails Refusal {
  Int.wrap(input.be64() catch _ { fail :damaged })
}

fn read_byte(edit input: Cursor) -> u8 fails Refusal {
  input.u8() catch _ { fail :damaged }
}
