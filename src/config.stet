// A tracker's settings, and how its memory limit is shared out among its histograms.
import ./grid
import ./histogram { Capacity }
import ./percentiles { Percentile }

// Reports on the last `length` seconds, every `step` seconds. If the two are equal, the windows
// don't overlap.
pub data Window { length: u32, step: u32 }

// A name is any bytes, as a Go string is.
pub type Name = List<u8>

pub data Config {
  // Regions are numbered from 0.
  region_count: u32,
  windows: List<Window>,
  percentiles: List<Percentile>,
  // How many seconds a measurement may be behind the clock. Windows close this much after they end.
  max_lateness: u32,
  // How many seconds a measurement may be ahead of the clock.
  max_lead: u32,
  // In bytes.
  memory_limit: Int,
  // A tracker with a name sends parcels, and one with sources receives theirs.
  name: Name = [],
  sources: List<Name> = [],
  // Parcels go by these, so either kind needs one for each region.
  region_names: List<Name> = [],
}

pub type ConfigError =
  | no_regions
  | no_windows
  | bad_window(Window)
  // This holds the smallest limit that would do.
  | too_little_memory(Int)
  | too_large
  | empty_source
  // This holds the position of its second mention.
  | repeated_source(Int)
  | name_and_sources
  | unnamed_regions

ConfigError is Shown {
  fn text(self) -> Text {
    match self {
      :no_regions => "there are no regions"
      :no_windows => "there are no windows"
      :bad_window(window) =>
        "a window of {window.length}s isn't one or more whole steps of {window.step}s"
      :too_little_memory(needed) => "these settings need a memory limit of at least {needed} bytes"
      :too_large => "no memory limit is enough for these settings"
      :empty_source => "a source's name is empty"
      :repeated_source(at) => "source {at} has the same name as an earlier one"
      :name_and_sources => "a tracker can't have both a name and sources"
      :unnamed_regions => "parcels need one name for each region"
    }
  }
}

// Checks the settings, and returns how many buckets each histogram may have. Every histogram that
// could ever exist at once gets an equal share, so a busy one can't starve the others.
pub fn Config.histogram_capacity(self) -> Capacity fails ConfigError {
  claim succeeds == @is_usable()
  claim if succeeds { @bytes_for(@most_panes(), result) <= @memory_limit }

  // No histogram is made coarser than the limit calls for.
  claim if succeeds and result < grid.finest_cell_count {
    @bytes_for(@most_panes(), result + 1) > @memory_limit
  }

  if @region_count == 0 { fail :no_regions }
  if @windows.is_empty() { fail :no_windows }
  if @windows.first_where(window => not window.is_valid()) is some(bad) { fail :bad_window(bad) }
  if @uses_parcels() { @check_names() }

  needed = Int.of(@peak_bytes(grid.coarsest_cell_count)) else fail :too_large
  if @memory_limit < needed { fail :too_little_memory(needed) }

  share = Int(i128(@memory_limit - needed) / @most_histograms())
  capacity = capacity_with(share)
  proof share_is_largest(
    @memory_limit - needed,
    @histograms_for(@most_panes()),
    share,
    extra_bytes(capacity + 1),
  )
  capacity
}

// Returns how many places each source's ledger may have, given the histograms' capacity. A
// source's own charge covers one for each open second and a few more, and it gets an equal share of
// what's spare. That includes a histogram, since no report is made while a parcel is being read.
pub fn Config.ledger_capacity(self, capacity: Capacity) -> Int {
  require not @sources.is_empty()
  proved require @bytes_for(@most_panes(), capacity) <= @memory_limit

  claim result == @most_places(capacity) and result >= @max_lateness + @max_lead + 4

  spare = @memory_limit - Int(@peak_bytes(capacity)) + capacity * bucket_bytes
  @open_seconds() + places_in_overhead + spare / @sources.size / place_bytes
}

pub fn Config.open_seconds(self) -> Size { Int(@max_lateness) + 1 + Int(@max_lead) }

pub fn Config.is_sender(self) -> Bool { not @name.is_empty() }

fn Config.uses_parcels(self) -> Bool { @is_sender() or not @sources.is_empty() }

fn Config.check_names(self) fails ConfigError {
  claim succeeds == @has_usable_names()

  if @is_sender() and not @sources.is_empty() { fail :name_and_sources }
  if @region_names.size != @region_count { fail :unnamed_regions }
  for at, source in @sources {
    if source.is_empty() { fail :empty_source }
    if @sources[..at].has(source) { fail :repeated_source(at) }
  }
}

// Returns the capacity of a histogram that may cost so much more than the smallest one.
fn capacity_with(more_bytes: Int) -> Capacity {
  require more_bytes >= 0

  small = min(grid.coarsest_cell_count + more_bytes / bucket_bytes, most_small_buckets)
  large = grid.coarsest_cell_count + (more_bytes - large_histogram_margin) / bucket_bytes
  min(max(small, large), grid.finest_cell_count)
}

pub fn Window.is_valid(self) -> Bool { 0 < @step <= @length and @length % @step == 0 }

// These are the charges: the bytes that each thing counts for against the memory limit. They decide
// the smallest limits, the stated errors and each source's places, so a caller would notice any
// change. The Go tests check that together they cover what's really allocated.
//
// A large block has 64 bytes of headers, half from Stet's heap and half from go/pool.c. The heap
// rounds a small block up instead, and cuts it from a chunk that has room for more.

// A bucket is five Ints.
const bucket_bytes = 40

// A histogram's own fields, its block's headers and its share of the pane that it's in.
const histogram_overhead = 256

// A histogram with more buckets than this is charged a margin, which nothing is stored in. An
// earlier allocator needed it, and it stays because the stated errors and places depend on it.
const most_small_buckets = 3200
const large_histogram_margin = 4096

// A window's settings, its series, and the block that lists its steps.
const window_overhead = 256

// An estimate is 24 bytes. The rest is for the room that the heap takes around a short list of
// them.
const estimate_bytes = 64

// A summary's own fields are 48 bytes, and its list of estimates may have a block's headers.
const summary_overhead = 128

// The tracker's own fields, the heap's first chunks, and the rest of the pool's last page.
const tracker_overhead = 4096

// A parcel's label and checksum, and the blocks for the parcel and for the lists of names.
const parcel_frame_overhead = 4096

// A name's entry in the settings, and the numbers that go with it in a parcel.
const name_overhead = 64

// A sender holds a name twice, in its settings and in a parcel. It's charged once more for the room
// that the heap takes around the first of those, which for a short name grows with its size.
const copies_of_a_name = 3

// A source's own fields, its lists' blocks, its entry in a report's `missing`, and a few places.
const source_overhead = 512
const places_in_overhead = 3

// This is twice a place's size, to cover the blocks that a ledger has outgrown, and rounding.
const place_bytes = 48

// For each open second, a source has a place, and 16 bytes for the spans that it sent whole.
const source_bytes_per_second = 64

// Returns the most memory that a tracker can use, including the one report that it's making. That
// has a summary for each region and one overall. A histogram has room for one bucket more than its
// capacity, which is the one that sets off a coarsening.
fn Config.peak_bytes(self, capacity: Capacity) -> i128 {
  claim result == @bytes_for(@most_panes(), capacity)

  margin = if capacity > most_small_buckets { large_histogram_margin } else { 0 }
  histogram_bytes = i128(histogram_overhead + (capacity + 1) * bucket_bytes + margin)
  summary_bytes = summary_overhead + i128(@percentiles.size) * estimate_bytes
  tracker_overhead
    + i128(@windows.size) * window_overhead
    + @most_histograms() * histogram_bytes
    + (i128(@region_count) + 1) * summary_bytes
    + if @uses_parcels() { @parcel_overhead() } else { 0 }
}

// What a sender or a receiver needs besides histograms. It keeps its names, and a receiver also
// keeps which of the open seconds it has had from each source.
fn Config.parcel_overhead(self) -> i128 {
  claim result == @bytes_for_parcels()

  names = i128(1 + @sources.size + @region_names.size)
  name_bytes = i128(@name.size)
    + @sources.sum(name => i128(name.size))
    + @region_names.sum(name => i128(name.size))
  parcel_frame_overhead
    + names * name_overhead
    + copies_of_a_name * name_bytes
    + i128(@sources.size) * (source_overhead + i128(@open_seconds()) * source_bytes_per_second)
}

// Besides those in panes, a report needs two histograms, and coarsening needs one. The parcel
// that's being written or read takes as much as a pane.
fn Config.most_histograms(self) -> i128 {
  claim result == @histograms_for(@most_panes())

  steps = @windows.sum(window => i128(window.length / window.step))
  (i128(@open_seconds()) + steps + i128(Int(@uses_parcels()))) * i128(@region_count) + 3
}

// The claims are written in terms of these, which share no function or constant with the code
// above, so that a slip there can't change the claims with it.

pub spec fn Config.is_usable(self) -> Bool {
  @region_count > 0
    and @windows.size > 0
    and @windows.all(
      window => 0 < window.step <= window.length and window.length % window.step == 0
    )
    and (@is_alone() or @has_usable_names())
    and @bytes_for(@most_panes(), 64) <= @memory_limit
}

pub spec fn Config.is_alone(self) -> Bool { @name.size == 0 and @sources.size == 0 }

spec fn Config.has_usable_names(self) -> Bool {
  (@name.size == 0 or @sources.size == 0)
    and @region_names.size == @region_count
    and every j, source in @sources {
      source.size > 0 and every i in 0..j { @sources[i] != source }
    }
}

// What a tracker is charged for while it has so many panes, and is making a report and a parcel.
pub spec fn Config.bytes_for(self, pane_count: Int, capacity: Int) -> Int {
  @histograms_for(pane_count) * (256 + 40 * (capacity + 1) + if capacity > 3200 { 4096 } else { 0 })
    + 64 * (@region_count + 1) * (@percentiles.size + 2)
    + 256 * @windows.size
    + 4096
    + if @is_alone() { 0 } else { @bytes_for_parcels() }
}

spec fn Config.histograms_for(self, pane_count: Int) -> Int {
  (pane_count + if @is_alone() { 0 } else { 1 }) * @region_count + 3
}

spec fn Config.bytes_for_parcels(self) -> Int {
  4096
    + 64 * (1 + @sources.size + @region_names.size)
    + 3 * (@name.size + @sources.sum(name => name.size) + @region_names.sum(name => name.size))
    + @sources.size * (512 + 64 * (@max_lateness + 1 + @max_lead))
}

// Past those that its source's charge covers, a place costs 48 bytes of what the rest leaves
// over.
pub spec fn Config.most_places(self, capacity: Int) -> Int {
  spare = @memory_limit - (@bytes_for(@most_panes(), capacity) - 40 * capacity)
  @max_lateness + @max_lead + 4 + spare / max(@sources.size, 1) / 48
}

pub spec fn Config.most_panes(self) -> Int {
  @max_lateness + 1 + @max_lead + @windows.sum(window => window.step_count())
}

pub spec fn Window.step_count(self) -> Int {
  if @step == 0 { 0 } else { @length / @step }
}

// How much more a histogram is charged than the smallest one.
spec fn extra_bytes(capacity: Int) -> Int {
  40 * (capacity - 64) + if capacity > 3200 { 4096 } else { 0 }
}

proof fn share_is_largest(bytes: Int, histograms: Int, share: Int, more: Int) {
  require bytes >= 0, histograms > 0, share == bytes / histograms

  claim if more > share { histograms * more > bytes }
}
