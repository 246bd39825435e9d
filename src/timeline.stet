// Carries each measurement from its open second to every window that covers it. The tracker's clock
// says when seconds close.
part proofs/timeline

import ./config { Config, ConfigError, Window }
import ./measurements { Measurement, during }
import ./panes { Pane, PaneShape, are_in_order, find_or_insert, have_shape, times_held }
import ./series { Series }
import ./sources { Source, are_missing, missing_from }
import ./spans { Span }
import ./summary { Breakdown }

// Covers the seconds from `start` up to, but not including, `end`.
pub data Report {
  // The position of the window in the Config.
  window: Int,
  start: Int,
  end: Int,
  // This is 1, unless several empty windows in a row closed at once.
  window_count: Int,
  // Whether it began before the tracker did, was closed early by `finish`, or has a missing source.
  is_partial: Bool,
  // The positions in the Config of the sources that weren't heard from in full, in order.
  missing: List<Int>,
  breakdown: Breakdown,
}

pub type Timeline {
  pub readonly config: Config,
  pub readonly shape: PaneShape,
  // A pane for each second that has loads and can still get more, oldest first.
  pub readonly open_panes: List<Pane> = [],
  // One for each window in the Config.
  pub readonly all_series: List<Series>,
  // The earliest second that it could ever take a measurement for.
  pub readonly first_second: ProofOnly<Int>,
  // Every measurement that it was ever given, and every report that it has handed over.
  pub readonly accepted: ProofOnly<List<Measurement>> = proof_only([]),
  pub readonly reported: ProofOnly<List<Report>> = proof_only([]),
}
  claim @shape.region_count == @config.region_count
  claim are_in_order(@open_panes) and have_shape(@open_panes, @shape)
  claim every pane in @open_panes { pane.lasts(1) and is_near(pane.start, @open_panes, @config) }
  claim @config.bytes_for(@config.most_panes(), @shape.capacity) <= @config.memory_limit
  claim @all_series.size == @config.windows.size and every at, series in @all_series {
    series.window == @config.windows[at] and series.shape == @shape
  }
  claim every series in @all_series {
    every pane in @open_panes { pane.start >= series.closed_until() }
  }
  // A measurement is either in an open second or has gone on to every series, and never both.
  claim every series in @all_series {
    every each: Measurement {
      @accepted.count_of(each) == times_held(@open_panes, each) + series.rolled_in.count_of(each)
    }
  }
  claim every report in @reported {
    0 <= report.window < @all_series.size
      and report.end <= @all_series[report.window].closed_until()
  }
  // This is of all that was ever accepted, so nothing can arrive after its window has been
  // reported.
  claim every report in @reported { report.is_right_for(@accepted, @config) }
  claim every series in @all_series { @first_second < series.end }
  claim every each in @accepted { each.second >= @first_second }
  // No window is skipped or reported twice.
  claim every at, series in @all_series {
    every end: Int {
      if end % series.window.step == 0 {
        times_reported(@reported, at, series.window, end) == Int(@first_second < end < series.end)
      }
    }
  }

// However long the stream runs, the panes that a timeline really has fit in its limit.
pub proof fn stays_within_its_limit(timeline: Timeline) {
  claim timeline.config.bytes_for(timeline.pane_count(), timeline.shape.capacity)
    <= timeline.config.memory_limit
  claim have_shape(timeline.open_panes, timeline.shape)
  claim every series in timeline.all_series { have_shape(series.steps, timeline.shape) }

  panes_are_few(timeline)
}

pub fn Timeline.new(config: Config, first_second: Int) -> Timeline fails ConfigError {
  claim succeeds == config.is_usable()
  claim if succeeds {
    result.config == config
      and result.first_second == first_second
      and result.accepted.size == 0
      and result.open_panes.size == 0
      and every series in result.all_series { series.closed_until() <= first_second < series.end }
  }

  shape = PaneShape { region_count: config.region_count, capacity: config.histogram_capacity() }
  all_series = config.windows.map(window => Series.new(window, shape, first_second))
  Timeline { config, shape, all_series, first_second: proof_only(first_second) }
}

pub fn Timeline.record(edit self, measurement: Measurement) {
  proved require every series in @all_series { measurement.second >= series.closed_until() }
  proved require measurement.second >= @first_second
  proved require is_near(measurement.second, @open_panes, @config)

  claim @accepted == old @accepted + [measurement]
  claim every first: Int {
    if (old self).is_open_from(first) { @is_open_from(first) }
  }

  claim identical(self, Timeline { ..old self, open_panes: @open_panes, accepted: @accepted })
  claim every pane in @open_panes {
    pane.start == measurement.second
      or any earlier in old @open_panes { earlier.start == pane.start }
  }

  at = find_or_insert(edit @open_panes, measurement.second, @shape, @config.open_seconds())
  @open_panes[at].record(measurement)
  @accepted = proof_only(@accepted + [measurement])
}

// Returns how many loads have come in parcels for an open second.
pub fn Timeline.received_in(self, second: Int) -> Int {
  at = @open_panes.partition_point(pane => pane.start < second)
  if @open_panes.get(at) is some(pane) and pane.start == second { pane.received } else { 0 }
}

// Adds the loads that another tracker had in one second.
pub fn Timeline.record_pane(edit self, loads: Pane) {
  proved require every series in @all_series { loads.start >= series.closed_until() }
  proved require loads.start >= @first_second and loads.lasts(1)
  proved require is_near(loads.start, @open_panes, @config)

  claim @accepted == old @accepted + loads.measurements
  claim every first: Int {
    if (old self).is_open_from(first) { @is_open_from(first) }
  }

  claim identical(self, Timeline { ..old self, open_panes: @open_panes, accepted: @accepted })
  claim every pane in @open_panes {
    pane.start == loads.start or any earlier in old @open_panes { earlier.start == pane.start }
  }

  at = find_or_insert(edit @open_panes, loads.start, @shape, @config.open_seconds())
  @open_panes[at].merge(loads)
  @accepted = proof_only(@accepted + loads.measurements)
}

// Closes the seconds before `until`, and the windows that they complete. `watched` has the seconds
// that were watched from beginning to end, so a window that reaches outside it is partial.
pub fn Timeline.close_before(
  edit self,
  until: Int,
  watched: Span,
  sources: [Source],
  emit: fn(Report),
) {
  proved require @is_remembered_by(sources)

  claim @has_closed_no_further(old self, until)
  claim every series in @all_series { series.end > until }
  claim every pane in @open_panes { pane.start >= until }
  claim is_end_of(@open_panes, old @open_panes)
  claim if (old self).is_open_from(until) { @is_open_from(until) }
  claim if are_marked(old @reported, watched, sources) { are_marked(@reported, watched, sources) }

  while not @open_panes.is_empty() and @open_panes[0].start < until {
    @close_windows(@open_panes[0].start, watched, sources, emit)
    @roll_in_oldest()
  }

  @close_windows(until, watched, sources, emit)
}

// Closes every open second, the windows that end by `now`, and those with a load yet to report.
pub fn Timeline.close_all(edit self, now: Int, watched: Span, sources: [Source], emit: fn(Report)) {
  proved require @is_remembered_by(sources)

  claim @config == old @config and @accepted == old @accepted
  claim @has_reported_everything()
  claim if are_marked(old @reported, watched, sources) { are_marked(@reported, watched, sources) }

  var until = now
  if @open_panes.last() is some(newest) { until = max(until, newest.start + 1) }
  @close_before(until, watched, sources, emit)

  for window in 0..@all_series.size {
    if @all_series[window].has_unreported_loads() {
      @close_window(window, @all_series[window].end, watched, sources, emit)
    }
  }

  proof closed_means_reported(self)
}

fn Timeline.roll_in_oldest(edit self) {
  claim identical(@open_panes, (old @open_panes)[1..]) and @first_second == old @first_second
  claim @config == old @config
    and @accepted == old @accepted
    and identical(@reported, old @reported)
  claim every at, series in @all_series { series.end == (old @all_series)[at].end }

  oldest = @open_panes.remove(0)
  for edit series in @all_series { series.roll_in(oldest) }
}

fn Timeline.close_windows(
  edit self,
  until: Int,
  watched: Span,
  sources: [Source],
  emit: fn(Report),
) {
  proved require every pane in @open_panes { pane.start >= until }
  proved require @is_remembered_by(sources)

  claim @has_closed_no_further(old self, until) and identical(@open_panes, old @open_panes)
  claim every series in @all_series { series.end > until }
  claim if are_marked(old @reported, watched, sources) { are_marked(@reported, watched, sources) }

  for window in 0..@all_series.size {
    while @all_series[window].end <= until {
      // Closing this window leaves the earlier ones as they were.
      invariant every at in 0..window { @all_series[at].end > until }

      @close_window(window, until, watched, sources, emit)
    }
  }
}

// Every report is made and handed over here.
fn Timeline.close_window(
  edit self,
  window: Size,
  until: Int,
  watched: Span,
  sources: [Source],
  emit: fn(Report),
) {
  proved require every pane in @open_panes { pane.start >= until }
  proved require @is_remembered_by(sources)

  claim @has_closed_no_further(old self, until) and identical(@open_panes, old @open_panes)
  claim every at, series in @all_series { at == window or identical(series, (old @all_series)[at]) }
  claim @all_series[window].closed_until() >= (old @all_series)[window].end
  claim @all_series[window].rolled_in == (old @all_series)[window].rolled_in
  claim if are_marked(old @reported, watched, sources) { are_marked(@reported, watched, sources) }

  spec before = self
  closed = @all_series[window].close(until, @config.percentiles)
  seconds = closed.seconds
  missing = missing_from(sources, seconds)
  report = Report {
    window,
    start: seconds.start,
    end: seconds.end,
    window_count: closed.window_count,
    is_partial: seconds.start < watched.start
      or seconds.end > watched.end
      or not missing.is_empty(),
    missing,
    breakdown: closed.breakdown,
  }

  proof nothing_is_still_open(before, window, report.start, report.end)
  proof summary.breakdown_ignores_order(
    report.breakdown,
    during(before.all_series[window].rolled_in, report.start, report.end),
    during(@accepted, report.start, report.end),
    @config.region_count,
    @config.percentiles,
  )
  prove report.is_right_for(@accepted, @config)

  emit(report)
  @reported = proof_only(@reported + [report])
}

// The report spans whole windows, and sums up just the accepted measurements that are timed in it.
// If it stands for several windows, they're all empty.
pub spec fn Report.is_right_for(self, accepted: [Measurement], config: Config) -> Bool {
  window = config.windows.get(@window) else return false
  covered = during(accepted, @start, @end)
  @breakdown.is_right_for(covered, config.region_count, config.percentiles)
    and (@window_count == 1 or (@window_count > 1 and covered.size == 0))
    and @end % max(window.step, 1) == 0
    and @end - @start == window.length + (@window_count - 1) * window.step
}

// Every accepted measurement from `first_open` on is still in an open second.
pub spec fn Timeline.is_open_from(self, first_open: Int) -> Bool {
  every each: Measurement {
    each.second < first_open or times_held(@open_panes, each) == @accepted.count_of(each)
  }
}

// The sources have forgotten nothing that a window which is still open needs.
pub spec fn Timeline.is_remembered_by(self, sources: [Source]) -> Bool {
  every source in sources {
    every series in @all_series { source.first_open() <= series.end }
  }
}

// Each report names its missing sources. Just those that have one, or reach outside the watched
// seconds, are marked partial.
pub spec fn are_marked(reports: [Report], watched: Span, sources: [Source]) -> Bool {
  every report in reports {
    are_missing(report.missing, sources, report.start, report.end)
      and report.is_partial
        == (report.start < watched.start or report.end > watched.end or report.missing.size > 0)
  }
}

// Counts the reports that stand for the window which ends at `end`, of the Config's window at `at`.
pub spec fn times_reported(reports: [Report], at: Int, window: Window, end: Int) -> Int {
  reports.count(report => report.window == at and report.start + window.length <= end <= report.end)
}

// For each window in the Config, every accepted measurement is in a report.
pub spec fn Timeline.has_reported_everything(self) -> Bool {
  every at in 0..@config.windows.size {
    every each in @accepted {
      any report in @reported {
        report.window == at and report.start <= each.second < report.end
      }
    }
  }
}

pub spec fn Timeline.pane_count(self) -> Int {
  @open_panes.size + @all_series.sum(series => series.steps.size)
}

pub spec fn is_near(second: Int, open_panes: [Pane], config: Config) -> Bool {
  reach = config.max_lateness + config.max_lead
  every open in open_panes { second - reach <= open.start <= second + reach }
}

// Windows may have closed since `before`, but none that ends after `until`.
pub spec fn Timeline.has_closed_no_further(self, before: Timeline, until: Int) -> Bool {
  @config == before.config
    and @shape == before.shape
    and @first_second == before.first_second
    and @accepted == before.accepted
    and @all_series.size == before.all_series.size
    and every at, series in @all_series {
      before.all_series[at].end <= series.end
        and series.closed_until() <= max(before.all_series[at].closed_until(), until)
    }
}

spec fn is_end_of(rest: [Pane], panes: [Pane]) -> Bool {
  rest.size <= panes.size and identical(rest, panes[panes.size - rest.size..])
}
