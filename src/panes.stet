// A pane holds each region's loads for one span of time: a second, or one step of a window.
import ./grid { Precision }
import ./growth { room_to_reserve }
import ./histogram { Bucket, Capacity, Count, Histogram, Load, fits_cell, stand_ins }
import ./measurements { Measurement, in_region, loads_of, measured }

// Regions are numbered from 0.
pub type Pane {
  pub readonly start: Int,
  pub readonly regions: List<Histogram>,
  // How many of its loads came in parcels.
  pub readonly received: Count = 0,
  // Every measurement that was recorded or merged in.
  pub readonly measurements: ProofOnly<List<Measurement>> = proof_only([]),
}
  // Each measurement is in its own region's histogram, and in no other.
  claim every measurement in @measurements { 0 <= measurement.region < @regions.size }
  claim every region, histogram in @regions {
    histogram.loads == loads_of(in_region(@measurements, region))
  }

// What all of a tracker's panes have in common.
pub data PaneShape { region_count: Size, capacity: Capacity }

pub fn Pane.new(start: Int, shape: PaneShape) -> Pane {
  claim result.start == start and result.has_shape(shape) and result.measurements.size == 0

  var regions = List<Histogram>()
  regions.reserve_exact(shape.region_count)
  for _ in 0..shape.region_count { regions.push(Histogram.new(shape.capacity)) }
  Pane { start, regions }
}

pub fn Pane.record(edit self, measurement: Measurement) {
  require 0 <= measurement.region < @regions.size, measurement.nanoseconds >= 0

  claim @measurements == old @measurements + [measurement] and @start == old @start
  claim every shape: PaneShape {
    if (old self).has_shape(shape) { @has_shape(shape) }
  }

  load = Load { time: measurement.nanoseconds, timed_out: measurement.timed_out }
  @regions[measurement.region].record(load)
  @measurements = proof_only(@measurements + [measurement])
}

// Adds a bucket from a parcel, whose loads are all timed in the pane's first second.
pub fn Pane.record_bucket(edit self, region: Size, bucket: Bucket, precision: Precision) {
  require region < @regions.size
  proved require fits_cell(bucket, precision)

  spec added = measured(stand_ins(bucket), old @start, region)

  claim @measurements == old @measurements + added and @start == old @start
  claim every shape: PaneShape {
    if (old self).has_shape(shape) { @has_shape(shape) }
  }

  @regions[region].record_bucket(bucket, precision)
  @received += bucket.finished + bucket.timed_out
  @measurements = proof_only(@measurements + added)
}

pub fn Pane.merge(edit self, other: Pane) {
  require other.regions.size == @regions.size

  claim @measurements == old @measurements + other.measurements and @start == old @start
  claim every shape: PaneShape {
    if (old self).has_shape(shape) { @has_shape(shape) }
  }

  for region, loads in other.regions { @regions[region].merge(loads) }
  @received += other.received
  @measurements = proof_only(@measurements + other.measurements)
}

// Returns the position of the pane that begins at `start`, in a list that's in order of time and
// never has more than `most`. Panes are only made once they're needed, so a quiet period costs
// neither time nor memory.
pub fn find_or_insert(edit panes: List<Pane>, start: Int, shape: PaneShape, most: Int) -> Size {
  proved require are_in_order(panes) and have_shape(panes, shape)

  claim result < panes.size and panes[result].start == start
  claim are_in_order(panes) and have_shape(panes, shape)
  claim identical(panes, old panes)
    or (panes[result].measurements.size == 0 and identical(panes.without(result), old panes))

  at = panes.partition_point(pane => pane.start < start)
  if at == panes.size or panes[at].start != start {
    panes.reserve_exact(room_to_reserve(panes.size, most))
    panes.insert(at, Pane.new(start, shape))
  }

  at
}

pub spec fn Pane.has_shape(self, shape: PaneShape) -> Bool {
  @regions.size == shape.region_count
    and every histogram in @regions { histogram.capacity == shape.capacity }
}

pub spec fn have_shape(panes: [Pane], shape: PaneShape) -> Bool {
  every pane in panes { pane.has_shape(shape) }
}

// All of its measurements are from its first so many seconds.
pub spec fn Pane.lasts(self, seconds: Int) -> Bool {
  every each in @measurements { @start <= each.second < @start + seconds }
}

pub spec fn are_in_order(panes: [Pane]) -> Bool {
  every j in 0..panes.size {
    every i in 0..j { panes[i].start < panes[j].start }
  }
}

pub spec fn times_held(panes: [Pane], measurement: Measurement) -> Int {
  panes.sum(pane => pane.measurements.count_of(measurement))
}

pub spec fn held_by(panes: [Pane]) -> [Measurement] { panes.flat_map(pane => pane.measurements) }
