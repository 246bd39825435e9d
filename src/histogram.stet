// A histogram of page loads that can be merged with others, and never outgrows its capacity.
import ./grid { Nanoseconds, Precision, cell_start }

// One page load. If it timed out, `time` is its cutoff, and it would have taken at least that long.
pub data Load { time: Nanoseconds, timed_out: Bool = false }

// The loads in one cell of the grid. `low` and `high` are the shortest and longest of their times,
// which are often closer together than the cell's edges.
pub data Bucket {
  low: Nanoseconds,
  high: Nanoseconds,
  finished: Size = 0,
  timed_out: Size = 0,
  // This keeps the timeouts from being taken for the quicker loads that share their bucket.
  shortest_cutoff: Nanoseconds = Int.max_value(),
}

// With room for every cell of the coarsest grid, any load can be made to fit.
pub type Capacity = Int where grid.coarsest_cell_count <= it <= grid.finest_cell_count

// Only cells that hold a load have a bucket, so an outlier costs one bucket however far out it is.
// The buckets are in order of time.
pub type Histogram {
  pub readonly capacity: Capacity,
  pub readonly precision: Precision = grid.finest,
  pub readonly buckets: List<Bucket>,
}

pub fn Histogram.new(capacity: Capacity) -> Histogram {
  Histogram { capacity, buckets: empty_buckets(capacity) }
}

pub fn Histogram.count(self) -> Int { @buckets.sum(bucket => bucket.finished + bucket.timed_out) }
pub fn Histogram.timeouts(self) -> Int { @buckets.sum(bucket => Int(bucket.timed_out)) }

pub fn Histogram.record(edit self, load: Load) { @add(bucket_of(load)) }

// Adds all of the other histogram's loads to this one.
pub fn Histogram.merge(edit self, other: Histogram) {
  if other.precision < @precision { @coarsen(other.precision) }
  for bucket in other.buckets { @add(bucket) }
}

fn Histogram.add(edit self, bucket: Bucket) {
  place(edit @buckets, bucket, @precision)
  while @buckets.size > @capacity { @coarsen(@precision - 1) }
}

fn Histogram.coarsen(edit self, precision: Precision) {
  var combined = empty_buckets(@capacity)
  for bucket in @buckets { place(edit combined, bucket, precision) }
  @buckets = combined
  @precision = precision
}

// Joins a bucket to the one that's in its cell, or else inserts it in order.
fn place(edit buckets: List<Bucket>, bucket: Bucket, precision: Precision) {
  cell = cell_start(bucket.low, precision)
  at = buckets.partition_point(other => other.low < cell)
  if at < buckets.size and cell_start(buckets[at].low, precision) == cell {
    buckets[at] = joined(buckets[at], bucket)
  } else {
    buckets.insert(at, bucket)
  }
}

fn bucket_of(load: Load) -> Bucket {
  if load.timed_out {
    Bucket { low: load.time, high: load.time, timed_out: 1, shortest_cutoff: load.time }
  } else {
    Bucket { low: load.time, high: load.time, finished: 1 }
  }
}

fn joined(a: Bucket, b: Bucket) -> Bucket {
  Bucket {
    low: min(a.low, b.low),
    high: max(a.high, b.high),
    finished: a.finished + b.finished,
    timed_out: a.timed_out + b.timed_out,
    shortest_cutoff: min(a.shortest_cutoff, b.shortest_cutoff),
  }
}

// The room is reserved at once, since a list that grew by doubling would overshoot the memory
// limit. The spare place is for the bucket that sets off a coarsening.
fn empty_buckets(capacity: Capacity) -> List<Bucket> {
  var buckets = List<Bucket>()
  buckets.reserve_exact(capacity + 1)
  buckets
}
