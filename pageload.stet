// Summarizes an endless stream of page load times as rolling percentiles, in fixed memory.
// go/ has the package that Go programs import.
import ./src/config { Config, ConfigError }
import ./src/measurements { Measurement }
import ./src/timeline { Report, Timeline, Watched }

pub type Verdict = accepted | unknown_region | negative_time | too_late | too_early

pub unique type Tracker { started: Moment, now: Moment, timeline: Timeline }
  // A window has closed exactly when it can't get any more measurements.
  claim every series in @timeline.all_series {
    series.closed_until() <= @now.seconds() - @timeline.config.max_lateness < series.end
  }

export fn Tracker.new(config: Config, now: Moment) -> Tracker fails ConfigError {
  claim if succeeds {
    result.started == now
      and result.now == now
      and result.timeline.config == config
      and result.timeline.accepted.size == 0
  }

  Tracker { started: now, now, timeline: Timeline.new(config, now.seconds() - config.max_lateness) }
}

export fn describe(error: ConfigError) -> Text { "{error}" }

// Records a batch, and writes what became of each measurement to the same position in `verdicts`.
export fn Tracker.record_all(edit self, batch: [Measurement], edit verdicts: [Verdict]) {
  require verdicts.size == batch.size

  for at, measurement in batch { verdicts[at] = @record(measurement) }
}

fn Tracker.record(edit self, measurement: Measurement) -> Verdict {
  spec config = old @timeline.config

  claim (result == :accepted)
    == (0 <= measurement.region < config.region_count
      and measurement.nanoseconds >= 0
      and -Int(config.max_lateness) <= measurement.second - @now.seconds() <= config.max_lead)
  claim if result == :accepted {
    @timeline.accepted == old @timeline.accepted + [measurement]
  } else {
    identical(self, old self)
  }

  // No measurement, whatever its timestamp, moves the clock or closes a window.
  claim @started == old @started and @now == old @now and @timeline.config == config
  claim identical(@timeline.all_series, old @timeline.all_series)

  if not 0 <= measurement.region < @timeline.config.region_count { return :unknown_region }
  if measurement.nanoseconds < 0 { return :negative_time }
  if measurement.second < @first_open_second(@now) { return :too_late }
  if measurement.second > @now.seconds() + @timeline.config.max_lead { return :too_early }

  @timeline.record(measurement)
  :accepted
}

// Moves the clock, and reports each window that can't get any more measurements. Reports are handed
// over one at a time, so that they don't pile up in memory. The clock never moves back.
export fn Tracker.advance(edit self, now: Moment, emit: fn(Report)) {
  claim @now == max(old @now, now) and @started == old @started
  claim @timeline.config == old @timeline.config and @timeline.accepted == old @timeline.accepted

  later = max(@now, now)
  watched = @watched_by(later)
  @now = later
  @timeline.close_before(watched.end, watched, emit)
}

// Ends the stream. Windows close early until every accepted measurement has been in a report for
// each window in the Config.
export fn Tracker.finish(take self, emit: fn(Report)) {
  (now, watched) = (@now.seconds(), @watched_by(@now))
  var timeline = take @timeline
  timeline.close_all(now, watched, emit)
}

fn Tracker.first_open_second(self, now: Moment) -> Int {
  now.seconds() - @timeline.config.max_lateness
}

fn Tracker.watched_by(self, now: Moment) -> Watched {
  Watched { start: @started.micros().ceil_div(1_000_000), end: @first_open_second(now) }
}
