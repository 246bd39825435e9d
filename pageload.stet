// Summarizes an endless stream of page load times as rolling percentiles, in fixed memory.
// go/ has the package that Go programs import.
import ./src/config { Config, ConfigError }
import ./src/measurements { Measurement }
import ./src/panes { Pane, PaneShape, are_in_order, find_or_insert, have_shape }
import ./src/series { Series }
import ./src/summary { Breakdown }

pub type Verdict = accepted | unknown_region | negative_time | too_late | too_early

// Covers the seconds from `start` up to, but not including, `end`.
pub data Report {
  // The position of the window in the Config.
  window: Int,
  start: Int,
  end: Int,
  // This is 1, unless several empty windows in a row closed at once.
  window_count: Int,
  // Whether it began before the tracker did, or was closed early by `finish`.
  is_partial: Bool,
  breakdown: Breakdown,
}

pub unique type Tracker {
  config: Config,
  shape: PaneShape,
  started: Moment,
  now: Moment,
  // A pane for each second that has loads and can still get more, oldest first.
  open_seconds: List<Pane> = [],
  // One for each window in the Config.
  all_series: List<Series>,
}
  claim are_in_order(@open_seconds) and have_shape(@open_seconds, @shape)
  claim every second in @open_seconds { second.lasts(1) }

export fn Tracker.new(config: Config, now: Moment) -> Tracker fails ConfigError {
  shape = PaneShape { region_count: config.region_count, capacity: config.histogram_capacity() }
  first_second = now.seconds() - config.max_lateness
  all_series = config.windows.map(window => Series.new(window, shape, first_second))
  Tracker { config, shape, started: now, now, all_series }
}

export fn describe(error: ConfigError) -> Text { "{error}" }

// Records a batch, and writes what became of each measurement to the same position in `verdicts`.
export fn Tracker.record_all(edit self, batch: [Measurement], edit verdicts: [Verdict]) {
  require verdicts.size == batch.size

  for at, measurement in batch { verdicts[at] = @record(measurement) }
}

fn Tracker.record(edit self, measurement: Measurement) -> Verdict {
  claim (result == :accepted)
    == (0 <= measurement.region < @shape.region_count
      and measurement.nanoseconds >= 0
      and -Int(@config.max_lateness) <= measurement.second - @now.seconds() <= @config.max_lead)
  claim if result != :accepted { identical(self, old self) }

  // No measurement, whatever its timestamp, moves the clock or closes a window.
  claim identical(self, Tracker { ..old self, open_seconds: @open_seconds })

  if not 0 <= measurement.region < @shape.region_count { return :unknown_region }
  if measurement.nanoseconds < 0 { return :negative_time }
  if measurement.second < @first_open_second() { return :too_late }
  if measurement.second > @now.seconds() + @config.max_lead { return :too_early }

  at = find_or_insert(edit @open_seconds, measurement.second, @shape)
  @open_seconds[at].record(measurement)
  :accepted
}

// Moves the clock, and reports each window that can't get any more measurements. Reports are handed
// over one at a time, so that they don't pile up in memory. The clock never moves back.
export fn Tracker.advance(edit self, now: Moment, emit: fn(Report)) {
  @now = max(@now, now)
  @close_before(@first_open_second(), emit)
}

// Ends the stream. Windows close early until every accepted measurement has been in a report for
// each window in the Config.
export fn Tracker.finish(take self, emit: fn(Report)) {
  var until = @now.seconds()
  if @open_seconds.last() is some(newest) { until = max(until, newest.start + 1) }
  @close_before(until, emit)

  for window in 0..@all_series.size {
    if @all_series[window].has_unreported_loads() {
      emit(@close_window(window, @all_series[window].end))
    }
  }
}

fn Tracker.first_open_second(self) -> Int { @now.seconds() - @config.max_lateness }

// Closes the seconds before `until`, and the windows that they complete.
fn Tracker.close_before(edit self, until: Int, emit: fn(Report)) {
  while not @open_seconds.is_empty() and @open_seconds[0].start < until {
    second = @open_seconds.remove(0)
    @close_windows(second.start, emit)
    for edit series in @all_series { series.roll_in(second) }
  }

  @close_windows(until, emit)
}

fn Tracker.close_windows(edit self, until: Int, emit: fn(Report)) {
  for window in 0..@all_series.size {
    while @all_series[window].end <= until { emit(@close_window(window, until)) }
  }
}

fn Tracker.close_window(edit self, window: Size, until: Int) -> Report {
  closed = @all_series[window].close(until, @config.percentiles)
  Report {
    window,
    start: closed.start,
    end: closed.end,
    window_count: closed.window_count,
    is_partial: closed.start < @started.micros().ceil_div(1_000_000)
      or closed.end > @first_open_second(),
    breakdown: closed.breakdown,
  }
}
