// Why a summary that was merged a region at a time is right for the measurements in any order.
part of summary

spec fn loads_by_region(measurements: [Measurement], region_count: Int) -> [Load] {
  if region_count <= 0 { return [] }
  loads_by_region(measurements, region_count - 1)
    + loads_of(in_region(measurements, region_count - 1))
}

proof fn regions_leave_none_out(measurements: [Measurement], region_count: Int) {
  require every each in measurements { 0 <= each.region < region_count }

  claim is_permutation(loads_by_region(measurements, region_count), loads_of(measurements))

  first_regions(measurements, region_count)
  filter_all(measurements, each => 0 <= each.region < region_count)
}

proof fn first_regions(measurements: [Measurement], count: Int) {
  claim is_permutation(
    loads_by_region(measurements, count),
    loads_of(measurements.filter(each => 0 <= each.region < count)),
  )

  if count > 0 {
    first_regions(measurements, count - 1)
    one_more_region(measurements, count - 1)
  }
}

proof fn one_more_region(measurements: [Measurement], region: Int) {
  require region >= 0

  claim every load: Load {
    loads_of(measurements.filter(each => 0 <= each.region < region + 1)).count_of(load)
      == loads_of(measurements.filter(each => 0 <= each.region < region)).count_of(load)
        + loads_of(in_region(measurements, region)).count_of(load)
  }

  if measurements.size > 0 {
    one_more_region(measurements[..measurements.size - 1], region)
  }
}

proof fn summary_ignores_order(summary: Summary, a: [Load], b: [Load], wanted: [Percentile]) {
  require summary.is_right_for(a, wanted), is_permutation(a, b)

  claim summary.is_right_for(b, wanted)

  prove every at, percentile in wanted { summary.estimates[at].is_right_for(b, percentile) } by {
    percentiles.estimate_ignores_order(summary.estimates[at], a, b, percentile)
  }
}

pub proof fn breakdown_ignores_order(
  breakdown: Breakdown,
  a: [Measurement],
  b: [Measurement],
  region_count: Int,
  wanted: [Percentile],
) {
  require breakdown.is_right_for(a, region_count, wanted), is_permutation(a, b)

  claim breakdown.is_right_for(b, region_count, wanted)

  summary_ignores_order(breakdown.overall, loads_of(a), loads_of(b), wanted)
  prove every region, regional in breakdown.regions {
    regional.is_right_for(loads_of(in_region(b, region)), wanted)
  } by {
    summary_ignores_order(
      regional,
      loads_of(in_region(a, region)),
      loads_of(in_region(b, region)),
      wanted,
    )
  }
}
