// Sums up a window's panes, for each region and for all of them together.
part proofs/summary

import ./grid { Precision }
import ./histogram { Histogram, Load }
import ./measurements { Measurement, in_region, loads_of }
import ./panes { Pane, PaneShape, have_shape, held_by }
import ./percentiles { Estimate, Percentile, estimate }

pub data Summary {
  // This includes the timeouts.
  count: Int,
  timeouts: Int,
  // How much of a range's width can be due to the buckets, as a fraction. If nothing timed out,
  // then high <= low * (1 + relative_error).
  relative_error: F64,
  // One for each percentile that was asked for, in the same order.
  estimates: List<Estimate>,
}

pub data Breakdown { overall: Summary, regions: List<Summary> }

// Regions are merged one at a time, so this needs only two histograms of its own.
pub fn break_down(window: [Pane], shape: PaneShape, wanted: [Percentile]) -> Breakdown {
  claim result.regions.sum(region => region.count) == result.overall.count
  claim result.regions.sum(region => region.timeouts) == result.overall.timeouts
  claim if have_shape(window, shape) {
    result.is_right_for(held_by(window), shape.region_count, wanted)
  }

  spec held = held_by(window)
  var overall = Histogram.new(shape.capacity), regions = List<Summary>()
  regions.reserve_exact(shape.region_count)
  for region in 0..shape.region_count {
    invariant overall.loads == loads_by_region(held, region) and regions.size == region
    invariant regions.sum(each => each.count) == overall.loads.size
    invariant regions.sum(each => each.timeouts) == overall.loads.count(load => load.timed_out)

    regional = merge_region(window, region, shape)
    regions.push(summarize(regional, wanted))
    overall.merge(regional)
  }

  breakdown = Breakdown { overall: summarize(overall, wanted), regions }
  prove if have_shape(window, shape) { breakdown.overall.is_right_for(loads_of(held), wanted) } by {
    regions_leave_none_out(held, shape.region_count)
    summary_ignores_order(breakdown.overall, overall.loads, loads_of(held), wanted)
  }

  breakdown
}

fn merge_region(window: [Pane], region: Size, shape: PaneShape) -> Histogram {
  claim result.loads == loads_of(in_region(held_by(window), region))

  var merged = Histogram.new(shape.capacity)
  for at, pane in window {
    invariant merged.loads == loads_of(in_region(held_by(window[..at]), region))

    merged.merge(pane.regions[region])
  }

  merged
}

fn summarize(histogram: Histogram, wanted: [Percentile]) -> Summary {
  claim result.is_right_for(histogram.loads, wanted)

  Summary {
    count: histogram.count(),
    timeouts: histogram.timeouts(),
    relative_error: grid.relative_error(histogram.precision),
    estimates: wanted.map(percentile => estimate(histogram, percentile)),
  }
}

pub spec fn Breakdown.is_right_for(
  self,
  measurements: [Measurement],
  region_count: Int,
  wanted: [Percentile],
) -> Bool {
  @regions.size == region_count
    and @regions.sum(region => region.count) == @overall.count
    and @regions.sum(region => region.timeouts) == @overall.timeouts
    and @overall.is_right_for(loads_of(measurements), wanted)
    and every region, regional in @regions {
      regional.is_right_for(loads_of(in_region(measurements, region)), wanted)
    }
}

// The stated error is held against the ranges' widths, and not against the code that works it out.
spec fn Summary.is_right_for(self, loads: [Load], wanted: [Percentile]) -> Bool {
  @count == loads.size
    and @timeouts == loads.count(load => load.timed_out)
    and @estimates.size == wanted.size
    and (every at, percentile in wanted { @estimates[at].is_right_for(loads, percentile) })
    and any precision: Precision {
      @relative_error * F64(1 << precision) == 1.0
        and (@timeouts > 0 or every range in @estimates { range.is_within(precision) })
        and every at, percentile in wanted {
          @estimates[at].is_tight_for(loads, percentile, precision)
        }
    }
}
