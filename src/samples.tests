// Made-up page loads for the other tests.
import random
import ./config { Name }
import ./histogram { Capacity, Histogram, Load }

// The seed also picks how widely the times are spread, and how many of the loads time out.
pub fn scattered_loads(seed: u32, size: Size) -> List<Load> {
  var rng = random.new(seed)
  doublings = 1 + rng.below(50)
  timeouts_in_100 = [0, 0, 2, 30, 100][rng.below(5)]
  List.filled_by(size, _ => Load {
    time: rng.below(1 << (8 + rng.below(doublings))),
    timed_out: rng.below(100) < timeouts_in_100,
  })
}

// By default the histogram is as small as can be, so that it soon has to combine buckets.
pub fn histogram_of(loads: [Load], capacity: Capacity = 64) -> Histogram {
  var made = Histogram.new(capacity)
  for load in loads { made.record(load) }
  made
}

pub fn names(texts: [Str]) -> List<Name> { texts.map(text => copy text.bytes) }
