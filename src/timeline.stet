// Carries each measurement from its open second to every window that covers it. The tracker's clock
// says when seconds close.
import ./config { Config, ConfigError }
import ./measurements { Measurement }
import ./panes { Pane, PaneShape, are_in_order, find_or_insert, have_shape }
import ./series { Series }
import ./summary { Breakdown }

// Covers the seconds from `start` up to, but not including, `end`.
pub data Report {
  // The position of the window in the Config.
  window: Int,
  start: Int,
  end: Int,
  // This is 1, unless several empty windows in a row closed at once.
  window_count: Int,
  // Whether it began before the tracker did, or was closed early by `finish`.
  is_partial: Bool,
  breakdown: Breakdown,
}

// The seconds that were watched from beginning to end. A window that reaches outside is partial.
pub data Watched { start: Int, end: Int }

pub type Timeline {
  pub readonly config: Config,
  pub readonly shape: PaneShape,
  // A pane for each second that has loads and can still get more, oldest first.
  pub readonly open_seconds: List<Pane> = [],
  // One for each window in the Config.
  pub readonly all_series: List<Series>,
}
  claim @shape.region_count == @config.region_count
  claim are_in_order(@open_seconds) and have_shape(@open_seconds, @shape)
  claim every second in @open_seconds { second.lasts(1) }

pub fn Timeline.new(config: Config, first_second: Int) -> Timeline fails ConfigError {
  shape = PaneShape { region_count: config.region_count, capacity: config.histogram_capacity() }
  all_series = config.windows.map(window => Series.new(window, shape, first_second))
  Timeline { config, shape, all_series }
}

pub fn Timeline.record(edit self, measurement: Measurement) {
  at = find_or_insert(edit @open_seconds, measurement.second, @shape)
  @open_seconds[at].record(measurement)
}

// Closes the seconds before `until`, and the windows that they complete.
pub fn Timeline.close_before(edit self, until: Int, watched: Watched, emit: fn(Report)) {
  while not @open_seconds.is_empty() and @open_seconds[0].start < until {
    @close_windows(@open_seconds[0].start, watched, emit)
    @roll_in_oldest()
  }

  @close_windows(until, watched, emit)
}

// Closes every open second, the windows that end by `now`, and those with a load yet to report.
pub fn Timeline.close_all(edit self, now: Int, watched: Watched, emit: fn(Report)) {
  var until = now
  if @open_seconds.last() is some(newest) { until = max(until, newest.start + 1) }
  @close_before(until, watched, emit)

  for window in 0..@all_series.size {
    if @all_series[window].has_unreported_loads() {
      @close_window(window, @all_series[window].end, watched, emit)
    }
  }
}

fn Timeline.roll_in_oldest(edit self) {
  second = @open_seconds.remove(0)
  for edit series in @all_series { series.roll_in(second) }
}

fn Timeline.close_windows(edit self, until: Int, watched: Watched, emit: fn(Report)) {
  for window in 0..@all_series.size {
    while @all_series[window].end <= until { @close_window(window, until, watched, emit) }
  }
}

fn Timeline.close_window(edit self, window: Size, until: Int, watched: Watched, emit: fn(Report)) {
  closed = @all_series[window].close(until, @config.percentiles)
  report = Report {
    window,
    start: closed.start,
    end: closed.end,
    window_count: closed.window_count,
    is_partial: closed.start < watched.start or closed.end > watched.end,
    breakdown: closed.breakdown,
  }

  emit(report)
}
