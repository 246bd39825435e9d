// The steps from what a timeline holds to what its reports say.
part of timeline

proof fn nothing_is_still_open(timeline: Timeline, window: Int, start: Int, end: Int) {
  require 0 <= window < timeline.all_series.size
  require every second in timeline.open_seconds { second.start >= end }

  claim is_permutation(
    during(timeline.all_series[window].rolled_in, start, end),
    during(timeline.accepted, start, end),
  )

  prove every each: Measurement {
    each.second >= end or times_held(timeline.open_seconds, each) == 0
  }
}
