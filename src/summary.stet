// Sums up a window's panes, for each region and for all of them together.
import ./grid
import ./histogram { Histogram }
import ./panes { Pane, PaneShape }
import ./percentiles { Estimate, Percentile, estimate }

pub data Summary {
  // This includes the timeouts.
  count: Int,
  timeouts: Int,
  // How much of a range's width can be due to the buckets, as a fraction. If nothing timed out,
  // then high <= low * (1 + relative_error).
  relative_error: F64,
  // One for each percentile that was asked for, in the same order.
  estimates: List<Estimate>,
}

pub data Breakdown { overall: Summary, regions: List<Summary> }

// Regions are merged one at a time, so this needs only two histograms of its own.
pub fn break_down(window: [Pane], shape: PaneShape, wanted: [Percentile]) -> Breakdown {
  var overall = Histogram.new(shape.capacity), regions = List<Summary>()
  regions.reserve_exact(shape.region_count)
  for region in 0..shape.region_count {
    regional = merge_region(window, region, shape)
    regions.push(summarize(regional, wanted))
    overall.merge(regional)
  }

  Breakdown { overall: summarize(overall, wanted), regions }
}

fn merge_region(window: [Pane], region: Size, shape: PaneShape) -> Histogram {
  var merged = Histogram.new(shape.capacity)
  for pane in window { merged.merge(pane.regions[region]) }
  merged
}

fn summarize(histogram: Histogram, wanted: [Percentile]) -> Summary {
  Summary {
    count: histogram.count(),
    timeouts: histogram.timeouts(),
    relative_error: grid.relative_error(histogram.precision),
    estimates: wanted.map(percentile => estimate(histogram, percentile)),
  }
}
