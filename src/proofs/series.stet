// What follows from a series' claims about the measurements in its next window.
part of series

proof fn holds_its_window(series: Series, end: Int) {
  require end >= series.end

  claim is_permutation(
    held_by(series.steps),
    during(series.rolled_in, series.end - series.window.length, end),
  )

  counts_add_up(series.steps)
}

proof fn counts_add_up(panes: [Pane]) {
  claim every each: Measurement { held_by(panes).count_of(each) == times_held(panes, each) }

  if panes.size > 0 { counts_add_up(panes[..panes.size - 1]) }
}

// A window slides by whole steps, so it never leaves part of one behind.
proof fn dropping_steps(panes: [Pane], step: Int, start: Int) {
  require step > 0, start % step == 0
  require every pane in panes { pane.start % step == 0 and pane.lasts(step) }

  claim every each: Measurement {
    times_held(panes.filter(pane => pane.start >= start), each)
      == if each.second >= start { times_held(panes, each) } else { 0 }
  }

  if panes.last() is some(last) { dropping_steps(panes[..panes.size - 1], step, start) }
}
