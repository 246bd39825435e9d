// The steps from what a timeline holds to what its reports say.
part of timeline

proof fn nothing_is_still_open(timeline: Timeline, window: Int, start: Int, end: Int) {
  require 0 <= window < timeline.all_series.size
  require every pane in timeline.open_panes { pane.start >= end }

  claim is_permutation(
    during(timeline.all_series[window].rolled_in, start, end),
    during(timeline.accepted, start, end),
  )

  prove every each: Measurement {
    each.second >= end or times_held(timeline.open_panes, each) == 0
  }
}

proof fn closed_means_reported(timeline: Timeline) {
  require timeline.open_panes.size == 0
  require every series in timeline.all_series {
    every each in series.rolled_in { each.second < series.closed_until() }
  }

  claim timeline.has_reported_everything()

  prove every at in 0..timeline.config.windows.size {
    every each in timeline.accepted {
      any report in timeline.reported {
        report.window == at and report.start <= each.second < report.end
      }
    }
  } by {
    closed_second_is_reported(timeline, at, each.second)
  }
}

proof fn closed_second_is_reported(timeline: Timeline, at: Int, second: Int) {
  require 0 <= at < timeline.all_series.size
  require timeline.first_second <= second < timeline.all_series[at].closed_until()

  claim any report in timeline.reported {
    report.window == at and report.start <= second < report.end
  }

  window = timeline.all_series[at].window
  end = (second.floor_div(window.step) + 1) * window.step
  prove times_reported(timeline.reported, at, window, end) == 1
}

proof fn panes_are_few(timeline: Timeline) {
  claim timeline.pane_count() <= timeline.config.most_panes()

  if timeline.open_panes.size > 0 { starts_are_apart(timeline.open_panes, 1) }
  prove every series in timeline.all_series { series.steps.size <= series.window.step_count() } by {
    steps_are_few(series)
  }
}

proof fn steps_are_few(series: Series) {
  claim series.steps.size <= series.window.step_count()

  step = Int(series.window.step)
  if series.steps.last() is some(last) { starts_are_apart(series.steps, step) }
}

proof fn starts_are_apart(panes: [Pane], step: Int) {
  require step > 0, panes.size > 0, are_in_order(panes)
  require every pane in panes { pane.start % step == 0 }

  claim panes[0].start + (panes.size - 1) * step <= panes[panes.size - 1].start

  if panes.size > 1 { starts_are_apart(panes[..panes.size - 1], step) }
}
