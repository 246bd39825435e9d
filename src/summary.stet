// Sums up a window's panes, for each region and for all of them together.
import ./grid { Precision }
import ./histogram { Histogram, Load }
import ./panes { Pane, PaneShape }
import ./percentiles { Estimate, Percentile, estimate }

pub data Summary {
  // This includes the timeouts.
  count: Int,
  timeouts: Int,
  // How much of a range's width can be due to the buckets, as a fraction. If nothing timed out,
  // then high <= low * (1 + relative_error).
  relative_error: F64,
  // One for each percentile that was asked for, in the same order.
  estimates: List<Estimate>,
}

pub data Breakdown { overall: Summary, regions: List<Summary> }

// Regions are merged one at a time, so this needs only two histograms of its own.
pub fn break_down(window: [Pane], shape: PaneShape, wanted: [Percentile]) -> Breakdown {
  claim result.regions.sum(region => region.count) == result.overall.count
  claim result.regions.sum(region => region.timeouts) == result.overall.timeouts
  claim result.overall.is_right_for(all_loads(window, shape.region_count), wanted)
  claim result.regions.size == shape.region_count
  claim every region, regional in result.regions {
    regional.is_right_for(region_loads(window, region), wanted)
  }

  var overall = Histogram.new(shape.capacity), regions = List<Summary>()
  regions.reserve_exact(shape.region_count)
  for region in 0..shape.region_count {
    invariant overall.loads == all_loads(window, region) and regions.size == region

    regional = merge_region(window, region, shape)
    regions.push(summarize(regional, wanted))
    overall.merge(regional)
  }

  Breakdown { overall: summarize(overall, wanted), regions }
}

fn merge_region(window: [Pane], region: Size, shape: PaneShape) -> Histogram {
  claim result.loads == region_loads(window, region)

  var merged = Histogram.new(shape.capacity)
  for pane in window { merged.merge(pane.regions[region]) }
  merged
}

fn summarize(histogram: Histogram, wanted: [Percentile]) -> Summary {
  claim result.is_right_for(histogram.loads, wanted)

  Summary {
    count: histogram.count(),
    timeouts: histogram.timeouts(),
    relative_error: grid.relative_error(histogram.precision),
    estimates: wanted.map(percentile => estimate(histogram, percentile)),
  }
}

// The stated error is held against the ranges' widths, and not against the code that works it out.
spec fn Summary.is_right_for(self, loads: [Load], wanted: [Percentile]) -> Bool {
  @count == loads.size
    and @timeouts == loads.count(load => load.timed_out)
    and @estimates.size == wanted.size
    and (every at, percentile in wanted { @estimates[at].is_right_for(loads, percentile) })
    and any precision: Precision {
      @relative_error * F64(1 << precision) == 1.0
        and (@timeouts > 0 or every range in @estimates { range.is_within(precision) })
    }
}

spec fn region_loads(window: [Pane], region: Int) -> [Load] {
  last = window.last() else return []
  earlier = region_loads(window[..window.size - 1], region)
  if 0 <= region < last.regions.size { earlier + last.regions[region].loads } else { earlier }
}

spec fn all_loads(window: [Pane], region_count: Int) -> [Load] {
  if region_count <= 0 { return [] }
  all_loads(window, region_count - 1) + region_loads(window, region_count - 1)
}
