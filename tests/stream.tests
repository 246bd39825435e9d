// Runs generated streams through a tracker, and checks every report against a list of all the
// measurements that it should have accepted.
import random
import ../pageload { Tracker, Verdict }
import ../src/config { Config, Window }
import ../src/histogram { Load }
import ../src/measurements { Measurement }
import ../src/reference { expect_right_estimate, least_error }
import ../src/samples { scattered_loads }
import ../src/summary { Summary }
import ../src/timeline { Report }

type Few = u32 where it <= 3
type Event = burst(u32) | trickle(u32) | tick | jump(u8) | step_back(Few)

data Settings { extra_regions: Few, lateness: Few, lead: Few, extra_seconds: Few, extra_steps: Few }

// The memory limit is the smallest that's allowed, so each histogram has 64 buckets, and they're
// often combined.
fn Settings.config(self) -> Config {
  step = 1 + @extra_seconds
  var made = Config {
    region_count: 1 + @extra_regions,
    windows: [Window { length: step * (1 + @extra_steps), step }, Window { length: 5, step: 5 }],
    percentiles: [100_000, 500_000, 990_000],
    max_lateness: @lateness,
    max_lead: @lead,
    memory_limit: 0,
  }

  _ = made.histogram_capacity() catch :too_little_memory(needed) { made.memory_limit = needed }
  made
}

// Everything that went into a tracker and came out of it.
data History {
  config: Config,
  started: Int,
  now: Int,
  accepted: List<Measurement> = [],
  reports: List<Report> = [],
}

test "each report is right for what was accepted" (settings: Settings, start: u8, events: [Event]) {
  var history = History { config: settings.config(), started: start, now: start }
  var tracker = Tracker.new(history.config, Moment.from_seconds(start))
  for event in events {
    match event {
      :burst(seed) => history.push(edit tracker, seed, 300)
      :trickle(seed) => history.push(edit tracker, seed, 2)
      :tick => history.advance(edit tracker, 1)
      :jump(seconds) => history.advance(edit tracker, seconds)
      :step_back(seconds) => history.advance(edit tracker, -Int(seconds))
    }
  }

  tracker.finish(report => history.reports.push(report))
  for report in history.reports { history.expect_right_report(report) }
  for window in 0..history.config.windows.size {
    reported_until = history.reported_until(window)
    expect history.accepted.all(measurement => measurement.second < reported_until)
  }
}

// The timestamps and the regions reach one past each end of what's allowed.
fn History.push(edit self, edit tracker: Tracker, seed: u32, size: Size) {
  (earliest, latest) = (@now - @config.max_lateness, @now + @config.max_lead)
  regions = Int(@config.region_count)
  var rng = random.new(u64(seed) + 1)
  batch = scattered_loads(seed, size).map(load => Measurement {
    second: earliest - 1 + rng.below(latest - earliest + 3),
    region: if rng.below(20) == 0 { [-1, regions][rng.below(2)] } else { rng.below(regions) },
    nanoseconds: if rng.below(50) == 0 { -1 } else { load.time },
    timed_out: load.timed_out,
  })

  var verdicts = List.filled(size, Verdict.unknown_region)
  tracker.record_all(batch, edit verdicts)
  for at, measurement in batch {
    is_known = 0 <= measurement.region < regions
    expect match verdicts[at] {
      :accepted =>
        is_known and measurement.nanoseconds >= 0 and earliest <= measurement.second <= latest
      :unknown_region => not is_known
      :negative_time => measurement.nanoseconds < 0
      :too_late => measurement.second < earliest
      :too_early => measurement.second > latest
    }

    if verdicts[at] == :accepted { @accepted.push(measurement) }
  }
}

// Expects every window that's due to close, and no other.
fn History.advance(edit self, edit tracker: Tracker, seconds: Int) {
  tracker.advance(Moment.from_seconds(@now + seconds), report => @reports.push(report))
  @now += max(seconds, 0)
  for at, window in @config.windows {
    expect @reported_until(at) == (@now - @config.max_lateness).round_down(window.step)
  }
}

// Returns where a window's last report ends, and expects that none was skipped or repeated.
fn History.reported_until(self, at: Size) -> Int {
  window = @config.windows[at]
  var end = (@started - @config.max_lateness).round_down(window.step)
  for report in @reports {
    if report.window != at { continue }
    expect report.start == end + window.step - window.length
    expect report.window_count >= 1 and report.end == end + report.window_count * window.step
    end = report.end
  }

  end
}

fn History.expect_right_report(self, report: Report) {
  inside = @accepted.filter(measurement => report.start <= measurement.second < report.end)
  expect report.window_count == 1 or inside.is_empty()
  expect report.is_partial == (report.start < @started or report.end > @now - @config.max_lateness)
  expect report.breakdown.regions.size == @config.region_count

  @expect_right_summary(report.breakdown.overall, inside)
  for region, regional in report.breakdown.regions {
    @expect_right_summary(regional, inside.filter(measurement => measurement.region == region))
  }
}

fn History.expect_right_summary(self, summary: Summary, measurements: [Measurement]) {
  loads = measurements.map(each => Load { time: each.nanoseconds, timed_out: each.timed_out })
  expect summary.count == loads.size and summary.timeouts == loads.count(load => load.timed_out)
  expect summary.relative_error == least_error(loads, 64)
  for at, percentile in @config.percentiles {
    expect_right_estimate(summary.estimates[at], loads, percentile, summary.relative_error)
  }
}
