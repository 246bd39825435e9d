// Summarizes an endless stream of page load times as rolling percentiles, in fixed memory.
// go/ has the package that Go programs import.
import ./src/config { Config, ConfigError }
import ./src/measurements { Measurement }
import ./src/timeline { Report, Timeline, Watched }

pub type Verdict = accepted | unknown_region | negative_time | too_late | too_early

pub unique type Tracker { started: Moment, now: Moment, timeline: Timeline }

export fn Tracker.new(config: Config, now: Moment) -> Tracker fails ConfigError {
  Tracker { started: now, now, timeline: Timeline.new(config, now.seconds() - config.max_lateness) }
}

export fn describe(error: ConfigError) -> Text { "{error}" }

// Records a batch, and writes what became of each measurement to the same position in `verdicts`.
export fn Tracker.record_all(edit self, batch: [Measurement], edit verdicts: [Verdict]) {
  require verdicts.size == batch.size

  for at, measurement in batch { verdicts[at] = @record(measurement) }
}

fn Tracker.record(edit self, measurement: Measurement) -> Verdict {
  spec config = old @timeline.config

  claim (result == :accepted)
    == (0 <= measurement.region < config.region_count
      and measurement.nanoseconds >= 0
      and -Int(config.max_lateness) <= measurement.second - @now.seconds() <= config.max_lead)
  claim if result != :accepted { identical(self, old self) }

  // No measurement, whatever its timestamp, moves the clock or closes a window.
  claim @started == old @started and @now == old @now and @timeline.config == config
  claim identical(@timeline.all_series, old @timeline.all_series)

  if not 0 <= measurement.region < @timeline.config.region_count { return :unknown_region }
  if measurement.nanoseconds < 0 { return :negative_time }
  if measurement.second < @first_open_second() { return :too_late }
  if measurement.second > @now.seconds() + @timeline.config.max_lead { return :too_early }

  @timeline.record(measurement)
  :accepted
}

// Moves the clock, and reports each window that can't get any more measurements. Reports are handed
// over one at a time, so that they don't pile up in memory. The clock never moves back.
export fn Tracker.advance(edit self, now: Moment, emit: fn(Report)) {
  @now = max(@now, now)
  watched = @watched()
  @timeline.close_before(watched.end, watched, emit)
}

// Ends the stream. Windows close early until every accepted measurement has been in a report for
// each window in the Config.
export fn Tracker.finish(take self, emit: fn(Report)) {
  watched = @watched()
  @timeline.close_all(@now.seconds(), watched, emit)
}

fn Tracker.first_open_second(self) -> Int { @now.seconds() - @timeline.config.max_lateness }

fn Tracker.watched(self) -> Watched {
  Watched { start: @started.micros().ceil_div(1_000_000), end: @first_open_second() }
}
