// What the collector pushes, and the words that claims use for a list of those.
import ./histogram { Load }

// The fields may hold anything, since they come from readers' browsers. A bad measurement is
// refused by itself, and doesn't spoil its batch.
pub data Measurement {
  // When the load finished or was given up on, in Unix time.
  second: Int,
  region: Int,
  // How long it took, or its cutoff if it timed out.
  nanoseconds: Int,
  timed_out: Bool = false,
}

// No accepted measurement has a negative time, so `max` is only there to cover every input.
pub spec fn loads_of(measurements: [Measurement]) -> [Load] {
  measurements.map(each => Load { time: max(each.nanoseconds, 0), timed_out: each.timed_out })
}

pub spec fn measured(loads: [Load], second: Int, region: Int) -> [Measurement] {
  loads.map(load => Measurement {
    second,
    region,
    nanoseconds: load.time,
    timed_out: load.timed_out,
  })
}

pub spec fn in_region(measurements: [Measurement], region: Int) -> [Measurement] {
  measurements.filter(each => each.region == region)
}

// Returns those from the second `start` up to, but not including, `end`.
pub spec fn during(measurements: [Measurement], start: Int, end: Int) -> [Measurement] {
  measurements.filter(each => start <= each.second < end)
}
