// Summarizes an endless stream of page load times as rolling percentiles, in fixed memory.
// go/ has the package that Go programs import.
import ./src/config { Config, ConfigError }
import ./src/grid
import ./src/ledger
import ./src/measurements { Measurement }
import ./src/outbox { Outbox }
import ./src/panes { Pane }
import ./src/parcels { Parcel, Refusal }
import ./src/sources { Source, are_missing }
import ./src/spans { Span }
import ./src/timeline { Report, Timeline, times_reported }

pub type Verdict = accepted | unknown_region | negative_time | too_late | too_early

pub unique type Tracker {
  started: Moment,
  now: Moment,
  timeline: Timeline,
  outbox: Outbox?,
  // One for each source in the Config.
  sources: List<Source>,
}
  // Each window is reported once, as soon as it can't get any more measurements, and not before.
  claim every at, window in @timeline.config.windows {
    every end: Int {
      if window.step > 0 and end % window.step == 0 {
        times_reported(@timeline.reported, at, window, end)
          == Int(@started.seconds() < end + @timeline.config.max_lateness <= @now.seconds())
      }
    }
  }
  claim every report in @timeline.reported { report.is_partial == @may_have_missed_some(report) }
  claim every report in @timeline.reported {
    are_missing(report.missing, @sources, report.start, report.end)
  }
  claim are_set_up_for(@sources, @timeline, @first_open())
  claim every source in @sources {
    every label in source.labels { label.seconds.end - 1 <= @last_open() }
  }
  claim every pane in @timeline.open_panes { @first_open() <= pane.start <= @last_open() }
  // A sender has sent each second that has closed, and no other, with all of its measurements.
  claim (@outbox is not none) == (@timeline.config.name.size > 0)
  claim if @outbox is some(outbox) {
    outbox.first == @timeline.first_second
      and outbox.run == @started.micros()
      and outbox.next == @first_open()
      and outbox.is_right_for(@timeline.accepted, @whole_seconds())
  }
  claim @outbox is none or @sources.size == 0
  claim @timeline.is_open_from(@first_open())
  claim @started <= @now
  claim @timeline.first_second == @started.seconds() - @timeline.config.max_lateness
  claim every series in @timeline.all_series { series.closed_until() <= @first_open() < series.end }

export fn Tracker.new(config: Config, now: Moment) -> Tracker fails ConfigError {
  claim succeeds == config.is_usable()
  claim if succeeds {
    result.started == now
      and result.now == now
      and result.timeline.config == config
      and result.timeline.accepted.size == 0
      and every source in result.sources { source.labels.size == 0 }
  }

  first_second = now.seconds() - config.max_lateness
  timeline = Timeline.new(config, first_second)
  outbox = if config.is_sender() { Outbox.new(timeline, now.micros(), first_second) } else { none }
  Tracker { started: now, now, timeline, outbox, sources: new_sources(timeline, first_second) }
}

fn new_sources(timeline: Timeline, first_second: Int) -> List<Source> {
  claim are_set_up_for(result, timeline, first_second)
  claim every source in result { source.labels.size == 0 }

  if timeline.config.sources.is_empty() { return [] }
  capacity = timeline.config.ledger_capacity(timeline.shape.capacity)
  timeline.config.sources.map(
    _ => Source.new(capacity, timeline.config.open_seconds(), first_second)
  )
}

export fn describe(error: ConfigError) -> Text { "{error}" }

// Records a batch, and writes what became of each measurement to the same position in `verdicts`.
export fn Tracker.record_all(edit self, batch: [Measurement], edit verdicts: [Verdict]) {
  require verdicts.size == batch.size

  claim every at, each in batch { (old self).is_right_verdict(each, verdicts[at]) }
  claim @timeline.accepted
    == old @timeline.accepted + batch.filter(each => (old self).should_accept(each))
  claim @has_only_recorded_since(old self) and identical(@sources, old @sources)

  for at, measurement in batch { verdicts[at] = @record(measurement) }
}

fn Tracker.record(edit self, measurement: Measurement) -> Verdict {
  claim (old self).is_right_verdict(measurement, result)
  claim if result == :accepted {
    @timeline.accepted == old @timeline.accepted + [measurement]
  } else {
    identical(self, old self)
  }

  claim @has_only_recorded_since(old self) and identical(@sources, old @sources)

  if not 0 <= measurement.region < @timeline.config.region_count { return :unknown_region }
  if measurement.nanoseconds < 0 { return :negative_time }
  if measurement.second < @first_open_second(@now) { return :too_late }
  if measurement.second > @now.seconds() + @timeline.config.max_lead { return :too_early }

  @timeline.record(measurement)
  :accepted
}

// Takes the whole of a parcel, or refuses it and changes nothing. The bytes may be anything.
export fn Tracker.receive(edit self, bytes: [u8]) fails Refusal {
  claim if succeeds { Tracker.take_parcel returned _ }
  claim if fails { identical(self, old self) }
  claim @has_only_recorded_since(old self)

  @take_parcel(parcels.read(bytes, @timeline.config, @timeline.shape))
}

// No sender can make a larger parcel for this tracker's sources and regions, so a caller needn't
// read more than this from the network.
export fn Tracker.max_parcel_size(self) -> Int {
  parcels.largest_size(@timeline.config, grid.finest_cell_count)
}

// This is proved for any parcel, whichever loads went into its buckets.
fn Tracker.take_parcel(edit self, parcel: Parcel) fails Refusal {
  proved require parcel.is_for(@timeline.config)

  spec is_late = old @now.seconds() - parcel.label.seconds.start > old @timeline.config.max_lateness
  spec is_early = parcel.label.seconds.end - 1 - old @now.seconds() > old @timeline.config.max_lead
  spec is_repeat = parcel.label.repeats_any((old @sources)[parcel.source].labels)
  spec has_too_many_runs = not (old @sources)[parcel.source].taken.would_fit(parcel.label)
  spec has_too_many_loads = parcel.loads is some(pane) and (old self).would_overflow(pane)

  claim fails == (is_late or is_early or is_repeat or has_too_many_runs or has_too_many_loads)
  claim if fails {
    (fails :too_late and is_late)
      or (fails :too_early and is_early)
      or (fails :repeat and is_repeat)
      or (fails :no_room and (has_too_many_runs or has_too_many_loads))
  }

  // A new run is never taken for a repeat, and a sender that's never restarted always has room.
  spec earlier = (old @sources)[parcel.source].labels

  claim if fails :repeat {
    any label in earlier { label.run == parcel.label.run }
  }

  claim if fails :no_room and not has_too_many_loads {
    any label in earlier { label.run != parcel.label.run }
  }

  claim if fails { identical(self, old self) }
  claim if succeeds {
    @timeline.accepted == old @timeline.accepted + parcel.measurements()
      and every at, source in @sources {
        source.labels
          == (old @sources)[at].labels + if at == parcel.source { [parcel.label] } else { [] }
      }
  }

  claim @has_only_recorded_since(old self)

  proof ledger.one_run_needs_little(
    @sources[parcel.source].taken,
    parcel.label.run,
    @last_open() + 1,
  )

  seconds = parcel.label.seconds
  if seconds.start < @first_open_second(@now) { fail :too_late }
  if seconds.end - 1 > @now.seconds() + @timeline.config.max_lead { fail :too_early }
  if @sources[parcel.source].is_repeat(parcel.label) { fail :repeat }
  if not @sources[parcel.source].taken.has_room_for(parcel.label) { fail :no_room }
  if parcel.loads is some(loads) and not @can_add_up(loads) { fail :no_room }

  @sources[parcel.source].accept(parcel.label)
  if parcel.loads is some(loads) { @timeline.record_pane(loads) }
}

fn Tracker.can_add_up(self, loads: Pane) -> Bool {
  claim result != @would_overflow(loads)

  loads.received
    <= parcels.most_loads_in_a_second(@timeline.config) - @timeline.received_in(loads.start)
}

// Moves the clock, and reports each window that can't get any more measurements. Reports are handed
// over one at a time, so that they don't pile up in memory. The clock never moves back.
export fn Tracker.advance(edit self, now: Moment, emit: fn(Report)) {
  require not @timeline.config.is_sender()

  claim @now == max(old @now, now) and @started == old @started
  claim @timeline.config == old @timeline.config and @timeline.accepted == old @timeline.accepted

  @advance_and_send(now, emit, _ => {})
}

// The same, for any tracker. One with a name gives `send` a parcel for each second that closes.
export fn Tracker.advance_and_send(edit self, now: Moment, emit: fn(Report), send: fn([u8])) {
  claim @now == max(old @now, now) and @started == old @started
  claim @timeline.config == old @timeline.config and @timeline.accepted == old @timeline.accepted
  claim every at, source in @sources { source.labels == (old @sources)[at].labels }

  later = max(@now, now)
  watched = @watched_by(later)
  @now = later
  if edit @outbox is some(outbox) { outbox.send_before(watched.end, @timeline, watched, send) }
  @timeline.close_before(watched.end, watched, @sources, emit)
  for edit source in @sources { source.forget_before(watched.end) }
}

// Ends the stream. For each window in the Config, it reports all that end by the clock, even empty
// ones, and goes on until every accepted measurement has been in a report.
export fn Tracker.finish(take self, emit: fn(Report)) {
  require not @timeline.config.is_sender()

  @finish_and_send(emit, _ => {})
}

// The same, for any tracker. One with a name gives `send` its remaining loads.
export fn Tracker.finish_and_send(take self, emit: fn(Report), send: fn([u8])) {
  (now, watched) = (@now.seconds(), @watched_by(@now))
  var timeline = take @timeline, sender = take @outbox
  if edit sender is some(outbox) and timeline.open_panes.last() is some(newest) {
    outbox.send_before(newest.start + 1, timeline, watched, send)
  }

  // These stand in for claims, which couldn't speak of a tracker that's gone.
  prove if sender is some(outbox) {
    outbox.is_right_for(timeline.accepted, (old self).whole_seconds())
      and every each in timeline.accepted { outbox.first <= each.second < outbox.next }
  }

  timeline.close_all(now, watched, @sources, emit)
  prove timeline.has_reported_everything()
    and timeline.accepted == old @timeline.accepted
    and every report in timeline.reported {
      report.is_partial == (old self).may_have_missed_some(report)
        and are_missing(report.missing, old @sources, report.start, report.end)
    }
}

fn Tracker.first_open_second(self, now: Moment) -> Int {
  now.seconds() - @timeline.config.max_lateness
}

// Returns the seconds that it has watched from beginning to end, once the clock reads `now`.
fn Tracker.watched_by(self, now: Moment) -> Span {
  Span { start: @started.micros().ceil_div(1_000_000), end: @first_open_second(now) }
}

// The claims above are written in terms of these definitions.

// The first and last seconds that can get measurements. The code works these out for itself, so
// that a slip there can't change the claims with it.
spec fn Tracker.first_open(self) -> Int { @now.seconds() - @timeline.config.max_lateness }
spec fn Tracker.last_open(self) -> Int { @now.seconds() + @timeline.config.max_lead }

// There's one for each source in the Config. Each keeps track of the open seconds, and has its
// share of the memory for that.
spec fn are_set_up_for(sources: [Source], timeline: Timeline, first_open: Int) -> Bool {
  config = timeline.config
  sources.size == config.sources.size and every source in sources {
    source.first_open() == first_open
      and source.taken.capacity == config.most_places(timeline.shape.capacity)
      and source.whole.reach == config.max_lateness + 1 + config.max_lead
  }
}

spec fn Tracker.should_accept(self, measurement: Measurement) -> Bool {
  config = @timeline.config
  0 <= measurement.region < config.region_count
    and measurement.nanoseconds >= 0
    and -Int(config.max_lateness) <= measurement.second - @now.seconds() <= config.max_lead
}

// A refusal gives a reason that's true.
spec fn Tracker.is_right_verdict(self, measurement: Measurement, verdict: Verdict) -> Bool {
  config = @timeline.config
  (verdict == :accepted) == @should_accept(measurement) and match verdict {
    :accepted => true
    :unknown_region => measurement.region < 0 or measurement.region >= config.region_count
    :negative_time => measurement.nanoseconds < 0
    :too_late => @now.seconds() - measurement.second > config.max_lateness
    :too_early => measurement.second - @now.seconds() > config.max_lead
  }
}

// If parcels brought so many loads for each of its seconds, the longest window would have over
// 2^62.
spec fn Tracker.would_overflow(self, loads: Pane) -> Bool {
  most = (1 << 62) / max(@timeline.config.windows.map(window => window.length).max() else 1, 1)
  loads.received > most or any open in @timeline.open_panes {
    open.start == loads.start and open.received + loads.received > most
  }
}

// The report begins before the tracker did, its last second could still get measurements, or it
// names a missing source.
spec fn Tracker.may_have_missed_some(self, report: Report) -> Bool {
  report.start * 1_000_000 < @started.micros()
    or @now.seconds() - (report.end - 1) <= @timeline.config.max_lateness
    or report.missing.size > 0
}

// The seconds that began once the tracker had, and can't get any more measurements.
spec fn Tracker.whole_seconds(self) -> Span {
  Span { start: (@started.micros() + 999_999).floor_div(1_000_000), end: @first_open() }
}

// No measurement, whatever its timestamp, moves the clock or closes a window.
spec fn Tracker.has_only_recorded_since(self, before: Tracker) -> Bool {
  @started == before.started
    and @now == before.now
    and @timeline.config == before.timeline.config
    and identical(@timeline.all_series, before.timeline.all_series)
    and identical(@timeline.reported, before.timeline.reported)
}
