// The steps from what a timeline holds to what its reports say.
part of timeline

proof fn nothing_is_still_open(timeline: Timeline, window: Int, start: Int, end: Int) {
  require 0 <= window < timeline.all_series.size
  require every second in timeline.open_seconds { second.start >= end }

  claim is_permutation(
    during(timeline.all_series[window].rolled_in, start, end),
    during(timeline.accepted, start, end),
  )

  prove every each: Measurement {
    each.second >= end or times_held(timeline.open_seconds, each) == 0
  }
}

proof fn closed_means_reported(timeline: Timeline) {
  require timeline.open_seconds.size == 0
  require every series in timeline.all_series {
    every each in series.rolled_in { each.second < series.closed_until() }
  }

  claim timeline.has_reported_everything()

  prove every at in 0..timeline.config.windows.size {
    every each in timeline.accepted {
      any report in timeline.reported {
        report.window == at and report.start <= each.second < report.end
      }
    }
  } by {
    prove timeline.all_series[at].rolled_in.has(each)
    closed_second_is_reported(timeline, at, each.second)
  }
}

proof fn closed_second_is_reported(timeline: Timeline, at: Int, second: Int) {
  require 0 <= at < timeline.all_series.size
  require timeline.first_second <= second < timeline.all_series[at].closed_until()

  claim any report in timeline.reported {
    report.window == at and report.start <= second < report.end
  }

  window = timeline.all_series[at].window
  end = (second.floor_div(window.step) + 1) * window.step
  prove end % window.step == 0 and end - window.step <= second < end
  prove times_reported(timeline.reported, at, window, end) == 1
}
