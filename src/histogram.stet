// A histogram of page loads that can be merged with others, and never outgrows its capacity.
import ./grid { Nanoseconds, Precision, cell_start }

// One page load. If it timed out, `time` is its cutoff, and it would have taken at least that long.
pub data Load { time: Nanoseconds, timed_out: Bool = false }

// This goes higher than a Size, so that a parcel's share of it is more than a sender could count.
pub type Count = Int where it >= 0

// The loads in one cell of the grid. `low` and `high` are the shortest and longest of their times,
// which are often closer together than the cell's edges.
pub data Bucket {
  low: Nanoseconds,
  high: Nanoseconds,
  finished: Count = 0,
  timed_out: Count = 0,
  // This keeps the timeouts from being taken for the quicker loads that share their bucket.
  shortest_cutoff: Nanoseconds = Int.max_value(),
}

// Whether some loads could have made this bucket, at this precision.
pub fn Bucket.is_possible(self, precision: Precision) -> Bool {
  claim result == (fits_cell(self, precision) and @finished + @timed_out > 0)

  cell_start(@low, precision) == cell_start(@high, precision)
    and @low <= min(@high, @shortest_cutoff)
    and if @timed_out == 0 { @finished > 0 } else { @shortest_cutoff <= @high }
}

// With room for every cell of the coarsest grid, any load can be made to fit.
pub type Capacity = Int where grid.coarsest_cell_count <= it <= grid.finest_cell_count

// Only cells that hold a load have a bucket, so an outlier costs one bucket however far out it is.
// The buckets are in order of time.
pub type Histogram {
  pub readonly capacity: Capacity,
  pub readonly precision: Precision = grid.finest,
  pub readonly buckets: List<Bucket>,
  // Every load that was recorded or merged in.
  pub readonly loads: ProofOnly<List<Load>> = proof_only([]),
}
  claim @buckets.size <= @capacity
  claim fits_grid(@buckets, @precision)
  claim describes(@buckets, @loads)

pub fn Histogram.new(capacity: Capacity) -> Histogram {
  claim result.loads.size == 0 and result.capacity == capacity

  Histogram { capacity, buckets: empty_buckets(capacity) }
}

pub fn Histogram.count(self) -> Int {
  claim result == @loads.size

  @buckets.sum(bucket => bucket.finished + bucket.timed_out)
}

pub fn Histogram.timeouts(self) -> Int {
  claim result == @loads.count(load => load.timed_out)

  @buckets.sum(bucket => Int(bucket.timed_out))
}

pub fn Histogram.record(edit self, load: Load) {
  claim @loads == old @loads + [load] and @capacity == old @capacity

  add(edit @buckets, edit @precision, bucket_of(load), @capacity)
  @loads = proof_only(@loads + [load])
}

// Adds a bucket from a histogram that's elsewhere, and has this precision.
pub fn Histogram.record_bucket(edit self, bucket: Bucket, precision: Precision) {
  proved require fits_cell(bucket, precision)

  claim @loads == old @loads + stand_ins(bucket) and @capacity == old @capacity

  if precision < @precision {
    coarsen(edit @buckets, edit @precision, precision, @capacity)
  }

  proof grid.cells_nest(bucket.low, bucket.high, precision, @precision)
  add(edit @buckets, edit @precision, bucket, @capacity)
  proof stand_ins_fit(bucket, precision)
  @loads = proof_only(@loads + stand_ins(bucket))
}

// Adds all of the other histogram's loads to this one.
pub fn Histogram.merge(edit self, other: Histogram) {
  claim @loads == old @loads + other.loads and @capacity == old @capacity

  if other.precision < @precision {
    coarsen(edit @buckets, edit @precision, other.precision, @capacity)
  }

  for at, bucket in other.buckets {
    invariant @buckets.size <= @capacity and @precision <= other.precision
    invariant fits_grid(@buckets, @precision)
    invariant covers(@buckets, old @buckets, other.buckets[..at])

    proof grid.cells_nest(bucket.low, bucket.high, other.precision, @precision)
    add(edit @buckets, edit @precision, bucket, @capacity)
  }

  @loads = proof_only(@loads + other.loads)
}

// This and `coarsen` take a histogram's fields, since its claims don't hold partway through a
// change.
fn add(edit buckets: List<Bucket>, edit precision: Precision, bucket: Bucket, capacity: Capacity) {
  proved require fits_grid(buckets, precision) and fits_cell(bucket, precision)

  claim buckets.size <= capacity and precision <= old precision
  claim fits_grid(buckets, precision)
  claim covers(buckets, old buckets, [bucket])

  place(edit buckets, bucket, precision)
  while buckets.size > capacity {
    // There's always a coarser grid to go to.
    prove precision > 0 by { coarsest_grid_has_room(buckets) }
    coarsen(edit buckets, edit precision, precision - 1, capacity)
  }
}

fn coarsen(
  edit buckets: List<Bucket>,
  edit precision: Precision,
  to: Precision,
  capacity: Capacity,
) {
  proved require fits_grid(buckets, precision) and to <= precision

  claim precision == to and fits_grid(buckets, to) and buckets.size <= old buckets.size
  claim covers(buckets, old buckets, [])

  var combined = empty_buckets(capacity)
  for at, bucket in buckets {
    invariant fits_grid(combined, to) and combined.size <= at
    invariant covers(combined, buckets[..at], [])

    proof grid.cells_nest(bucket.low, bucket.high, precision, to)
    place(edit combined, bucket, to)
  }

  buckets = combined
  precision = to
}

// Joins a bucket to the one that's in its cell, or else inserts it in order.
fn place(edit buckets: List<Bucket>, bucket: Bucket, precision: Precision) {
  proved require fits_grid(buckets, precision) and fits_cell(bucket, precision)

  claim fits_grid(buckets, precision) and buckets.size <= old buckets.size + 1
  claim covers(buckets, old buckets, [bucket])

  cell = cell_start(bucket.low, precision)
  prove every other in buckets {
    (other.low < cell) == (cell_start(other.low, precision) < cell)
  } by {
    grid.cells_are_in_order(other.low, bucket.low, precision)
  }

  at = buckets.partition_point(other => other.low < cell)
  if at < buckets.size and cell_start(buckets[at].low, precision) == cell {
    buckets[at] = joined(buckets[at], bucket)
  } else {
    buckets.insert(at, bucket)
  }
}

fn bucket_of(load: Load) -> Bucket {
  if load.timed_out {
    Bucket { low: load.time, high: load.time, timed_out: 1, shortest_cutoff: load.time }
  } else {
    Bucket { low: load.time, high: load.time, finished: 1 }
  }
}

fn joined(a: Bucket, b: Bucket) -> Bucket {
  Bucket {
    low: min(a.low, b.low),
    high: max(a.high, b.high),
    finished: a.finished + b.finished,
    timed_out: a.timed_out + b.timed_out,
    shortest_cutoff: min(a.shortest_cutoff, b.shortest_cutoff),
  }
}

// The room is reserved at once, since a list that grew by doubling would overshoot the memory
// limit. The spare room is for the bucket that sets off a coarsening.
fn empty_buckets(capacity: Capacity) -> List<Bucket> {
  var buckets = List<Bucket>()
  buckets.reserve_exact(capacity + 1)
  buckets
}

// The claims above are written in terms of these definitions.

pub spec fn fits_cell(bucket: Bucket, precision: Precision) -> Bool {
  cell_start(bucket.low, precision) == cell_start(bucket.high, precision)
    and bucket.low <= bucket.high
    and bucket.low <= bucket.shortest_cutoff
    and (bucket.timed_out == 0 or bucket.shortest_cutoff <= bucket.high)
}

// Each bucket has a cell to itself, and they're in order.
pub spec fn fits_grid(buckets: [Bucket], precision: Precision) -> Bool {
  (every bucket in buckets { fits_cell(bucket, precision) }) and every j in 0..buckets.size {
    every i in 0..j {
      cell_start(buckets[i].low, precision) < cell_start(buckets[j].low, precision)
    }
  }
}

pub spec fn total(buckets: [Bucket]) -> Int {
  buckets.sum(bucket => bucket.finished + bucket.timed_out)
}

pub spec fn total_timeouts(buckets: [Bucket]) -> Int {
  buckets.sum(bucket => Int(bucket.timed_out))
}

// The fewest loads that can have finished by `time`, going by the buckets.
pub spec fn fewest_by(buckets: [Bucket], time: Int) -> Int {
  buckets.sum(bucket => if bucket.high <= time { Int(bucket.finished) } else { 0 })
}

// The most loads that can have finished by `time`, going by the buckets.
pub spec fn most_by(buckets: [Bucket], time: Int) -> Int {
  buckets.sum(
    bucket => (if bucket.low <= time { Int(bucket.finished) } else { 0 })
      + (if bucket.shortest_cutoff <= time { Int(bucket.timed_out) } else { 0 })
  )
}

// The fewest loads that can have finished or been cut off by `time`, going by the buckets.
pub spec fn fewest_ended_by(buckets: [Bucket], time: Int) -> Int {
  buckets.sum(bucket => if bucket.high <= time { bucket.finished + bucket.timed_out } else { 0 })
}

// The most loads that can have been seen to finish by `time`, going by the buckets.
pub spec fn most_seen_by(buckets: [Bucket], time: Int) -> Int {
  buckets.sum(bucket => if bucket.low <= time { Int(bucket.finished) } else { 0 })
}

// The buckets count these loads exactly, and nothing that they say of their times is false.
pub spec fn describes(buckets: [Bucket], loads: [Load]) -> Bool {
  total(buckets) == loads.size
    and total_timeouts(buckets) == loads.count(load => load.timed_out)
    and every time: Int {
      fewest_by(buckets, time)
          <= loads.count(load => not load.timed_out and load.time <= time)
          <= most_seen_by(buckets, time)
        and fewest_ended_by(buckets, time)
          <= loads.count(load => load.time <= time)
          <= most_by(buckets, time)
    }
}

// Some loads that could have made a bucket, whose real ones are on another machine.
pub spec fn stand_ins(bucket: Bucket) -> [Load] {
  copies(Load { time: bucket.low }, bucket.finished)
    + copies(Load { time: bucket.shortest_cutoff, timed_out: true }, bucket.timed_out)
}

spec fn copies(load: Load, count: Int) -> [Load] {
  claim result.size == max(count, 0) and every each in result { each == load }

  if count <= 0 { [] } else { copies(load, count - 1) + [load] }
}

// `whole` counts the loads of both `a` and `b`, and is no surer of their times than they are.
spec fn covers(whole: [Bucket], a: [Bucket], b: [Bucket]) -> Bool {
  total(whole) == total(a) + total(b)
    and total_timeouts(whole) == total_timeouts(a) + total_timeouts(b)
    and every time: Int {
      fewest_by(whole, time) <= fewest_by(a, time) + fewest_by(b, time)
        and most_by(a, time) + most_by(b, time) <= most_by(whole, time)
        and fewest_ended_by(whole, time) <= fewest_ended_by(a, time) + fewest_ended_by(b, time)
        and most_seen_by(a, time) + most_seen_by(b, time) <= most_seen_by(whole, time)
    }
}

proof fn coarsest_grid_has_room(buckets: [Bucket]) {
  claim if fits_grid(buckets, 0) { buckets.size <= grid.coarsest_cell_count }

  if fits_grid(buckets, 0) {
    pigeonhole_in_range(buckets, bucket => bucket.low.bit_width(), 0, grid.coarsest_cell_count)
  }
}

proof fn stand_ins_fit(bucket: Bucket, precision: Precision) {
  require fits_cell(bucket, precision)

  claim describes([bucket], stand_ins(bucket))
}
