// Says what's right the slow way, by keeping and sorting every load. It calls none of the library.
import ./histogram { Load }
import ./percentiles { Estimate }

// Expects the range to hold every value that the percentile could truly have, and each end to be
// within `error` of the best that could be said.
pub fn expect_right_estimate(estimate: Estimate, loads: [Load], per_million: Int, error: F64) {
  if not is_enough(loads.size, per_million) {
    expect estimate is :too_few(needed)
      and is_enough(needed, per_million)
      and not is_enough(needed - 1, per_million)
    return
  }

  var at = 0
  while (at + 1) * 1_000_000 < per_million * loads.size { at += 1 }
  best_case = loads.map(load => Int(load.time)).sorted()[at]
  finished = loads.filter(load => not load.timed_out).map(load => Int(load.time)).sorted()
  if finished.get(at) is some(worst_case) {
    expect estimate is :between(bounds)
      and is_just_below(bounds.low, best_case, error)
      and is_just_below(worst_case, bounds.high, error)
  } else {
    expect estimate is :at_least(low) and is_just_below(low, best_case, error)
  }
}

// Returns the least error, from 1/128 up, at which the loads fit in so many buckets. At 1/n, the
// times in a bucket are those that have the same quotient below 2n after the same halvings.
pub fn least_error(loads: [Load], buckets: Int) -> F64 {
  for parts in [128, 64, 32, 16, 8, 4, 2] {
    var cells = Set<(Int, Int)>()
    for load in loads {
      var quotient = Int(load.time), halvings = 0
      while quotient >= 2 * parts {
        quotient /= 2
        halvings += 1
      }

      cells.add((quotient, halvings))
    }

    if cells.size <= buckets { return 1.0 / F64(parts) }
  }

  1.0
}

fn is_enough(count: Int, per_million: Int) -> Bool {
  count * per_million >= 1_000_000 and count * (1_000_000 - per_million) >= 1_000_000
}

fn is_just_below(shorter: Int, longer: Int, error: F64) -> Bool {
  shorter <= longer and F64(longer - shorter) <= F64(shorter) * error
}
