import ./src/config { Window }
import ./src/panes { PaneShape }
import ./src/percentiles { Bounds }
import ./src/samples { names }

const minutes = Config {
  region_count: 2,
  windows: [Window { length: 60, step: 60 }],
  percentiles: [500_000, 750_000, 990_000],
  max_lateness: 5,
  max_lead: 2,
  memory_limit: 100_000,
}

fn at(second: Int) -> Moment { Moment.from_seconds(second) }
fn load_at(second: Int) -> Measurement { Measurement { second, region: 0, nanoseconds: 100 } }

fn Tracker.reports_at(edit self, second: Int) -> List<Report> {
  var reports = List<Report>()
  @advance(at(second), report => reports.push(report))
  reports
}

fn spans_and_counts(reports: [Report]) -> List<(Int, Int, Int)> {
  reports.map(report => (report.start, report.end, report.breakdown.overall.count))
}

test "a closing window yields ranges, open ranges and too few" {
  var tracker = Tracker.new(minutes, at(605))
  var verdicts = [Verdict.too_late; 5]
  batch = [
    Measurement { second: 600, region: 0, nanoseconds: 100 },
    Measurement { second: 601, region: 1, nanoseconds: 200 },
    Measurement { second: 601, region: 2, nanoseconds: 1 },
    Measurement { second: 602, region: 1, nanoseconds: 900, timed_out: true },
    Measurement { second: 600, region: 1, nanoseconds: 900, timed_out: true },
  ]

  tracker.record_all(batch, edit verdicts)
  expect verdicts == [:accepted, :accepted, :unknown_region, :accepted, :accepted]
  expect tracker.reports_at(665) is [report]
    and report.breakdown.regions.map(region => region.count) == [1, 3]
    and report.breakdown.overall.estimates
      == [:between(Bounds { low: 200, high: 200 }), :at_least(900), :too_few(100)]
}

test "each of many regions gets its own loads" {
  var tracker = Tracker.new(Config { ..minutes, region_count: 300, memory_limit: 1 << 24 }, at(630))
  for region in 0..300 {
    load = Measurement { second: 630, region, nanoseconds: 1000 + region }
    for _ in 0..2 + region % 7 { expect tracker.record(load) == :accepted }
  }

  [report] = tracker.reports_at(665) else panic("one window has closed")
  expect report.breakdown.regions.size == 300
  for region, summary in report.breakdown.regions {
    expect summary.count == 2 + region % 7
    expect summary.estimates[0] == :between(Bounds { low: 1000 + region, high: 1000 + region })
  }
}

test "a bad measurement is refused with the reason, and isn't counted" {
  var tracker = Tracker.new(minutes, at(630))
  expect tracker.record(Measurement { ..load_at(630), region: each(-1, 2) }) == :unknown_region
  expect tracker.record(Measurement { ..load_at(630), nanoseconds: -1 }) == :negative_time
  expect tracker.record(load_at(each(624, Int.min_value()))) == :too_late
  expect tracker.record(load_at(each(633, Int.max_value()))) == :too_early
  expect tracker.record(load_at(625)) == :accepted and tracker.record(load_at(632)) == :accepted
  expect spans_and_counts(tracker.reports_at(665)) == [(600, 660, 2)]
}

test "a window waits for late measurements, and a clock that steps back doesn't reopen it" {
  var tracker = Tracker.new(minutes, at(630))
  expect tracker.reports_at(664).is_empty()
  expect tracker.record(load_at(659)) == :accepted and tracker.record(load_at(660)) == :accepted
  expect spans_and_counts(tracker.reports_at(665)) == [(600, 660, 1)]
  expect tracker.reports_at(640).is_empty()
  expect tracker.record(load_at(659)) == :too_late
}

test "a clock that jumps a thousand years gives one report for the gap" {
  var tracker = Tracker.new(minutes, at(630))
  _ = tracker.record(load_at(630))
  reports = tracker.reports_at(31_536_000_665)
  expect spans_and_counts(reports) == [(600, 660, 1), (660, 31_536_000_660, 0)]
  expect reports.map(report => report.window_count) == [1, 525_600_000]
}

test "a window that began before the tracker did is partial" {
  var on_time = Tracker.new(Config { ..minutes, max_lateness: 0 }, at(600))
  expect on_time.reports_at(660) is [whole] and not whole.is_partial

  var just_after = Tracker.new(Config { ..minutes, max_lateness: 0 }, at(600) + 1ms)
  expect just_after.reports_at(660) is [first] and first.is_partial
  expect just_after.reports_at(720) is [next] and not next.is_partial
}

fn Tracker.final_reports(take self) -> List<Report> {
  var reports = List<Report>()
  @finish(report => reports.push(report))
  reports
}

test "finishing reports what's still open, even ahead of the clock, as partial" {
  var tracker = Tracker.new(minutes, at(599))
  _ = tracker.reports_at(659)
  expect tracker.record(load_at(655)) == :accepted and tracker.record(load_at(661)) == :accepted
  reports = tracker.final_reports()
  expect spans_and_counts(reports) == [(600, 660, 1), (660, 720, 1)]
  expect reports.all(report => report.is_partial)
}

test "finishing slides a window past the clock only for a load that it has yet to report" {
  sliding = Config { ..minutes, windows: [Window { length: 60, step: 10 }], max_lateness: 0 }
  var tracker = Tracker.new(sliding, at(600))
  expect tracker.record(load_at(600)) == :accepted
  expect spans_and_counts(tracker.reports_at(610)) == [(550, 610, 1)]

  if each(false, true) {
    expect tracker.record(load_at(610)) == :accepted
    expect spans_and_counts(tracker.final_reports()) == [(560, 620, 2)]
  } else {
    expect tracker.final_reports().is_empty()
  }
}

expect Tracker.new(minutes, at(630)).final_reports().is_empty()

fn sender_named(name: Str) -> Config {
  Config { ..minutes, name: copy name.bytes, region_names: names(["eu", "us"]) }
}

fn receiver_of(sources: [Str]) -> Config {
  Config { ..sender_named(""), sources: names(sources), max_lateness: 20, memory_limit: 1 << 20 }
}

fn Tracker.parcels_at(edit self, second: Int) -> List<List<u8>> {
  var sent = List<List<u8>>()
  @advance_and_send(at(second), _ => {}, parcel => sent.push(copy parcel))
  sent
}

fn Tracker.final_parcels(take self) -> List<List<u8>> {
  var sent = List<List<u8>>()
  @finish_and_send(_ => {}, parcel => sent.push(copy parcel))
  sent
}

fn opened(bytes: [u8]) -> Parcel {
  parcels.read(bytes, receiver_of(["a"]), PaneShape { region_count: 2, capacity: 64 })
}

// Returns each parcel's start and end, whether it's whole, and its number of loads.
fn contents(sent: [List<u8>]) -> List<(Int, Int, Bool, Int)> {
  sent.map(bytes => {
    parcel = opened(bytes)
    count = if parcel.loads is some(pane) { pane.regions.sum(loads => loads.count()) } else { 0 }
    (parcel.label.seconds.start, parcel.label.seconds.end, parcel.label.is_whole, count)
  })
}

test "each second goes in a parcel as it closes, and quiet ones share" {
  var sender = Tracker.new(sender_named("a"), at(600) + 1ms)
  for second in [596, 602, 602] { expect sender.record(load_at(second)) == :accepted }
  expect sender.parcels_at(600).is_empty()
  expect contents(sender.parcels_at(607))
    == [(595, 596, false, 0), (596, 597, false, 1), (597, 601, false, 0), (601, 602, true, 0)]
  expect sender.parcels_at(590).is_empty()
  expect contents(sender.parcels_at(86_405)) == [(602, 603, true, 2), (603, 86_400, true, 0)]
  expect sender.final_parcels().is_empty()
}

test "every parcel says when its sender started, to the microsecond" {
  var sender = Tracker.new(sender_named("a"), at(600) + 1us)
  var sent = sender.parcels_at(610)
  expect sender.record(load_at(605)) == :accepted
  sent += sender.final_parcels()
  expect sent.map(bytes => opened(bytes).label.run) == [600_000_001, 600_000_001, 600_000_001]
}

test "finishing hands over the remaining loads, in seconds that aren't whole" {
  var sender = Tracker.new(sender_named("a"), at(600))
  _ = sender.parcels_at(610)
  for second in [605, 612] { expect sender.record(load_at(second)) == :accepted }
  expect contents(sender.final_parcels())
    == [(605, 606, false, 1), (606, 612, false, 0), (612, 613, false, 1)]
}

test "a sender's own reports go on, and a tracker with no name sends nothing" {
  config = each(minutes, sender_named("a"))
  var tracker = Tracker.new(config, at(630)), reports = List<Report>(), sent = 0
  _ = tracker.record(load_at(630))
  tracker.advance_and_send(at(665), report => reports.push(report), _ => { sent += 1 })
  expect spans_and_counts(reports) == [(600, 660, 1)]
  expect sent == if config.is_sender() { 3 } else { 0 }
}

// Returns the parcels for 595 to 600, 600 to 602, a load at 602, and 603 to 660.
fn minute_from(name: Str) -> List<List<u8>> {
  var sender = Tracker.new(sender_named(name), at(600))
  _ = sender.record(load_at(602))
  sender.parcels_at(665)
}

test "a receiver counts each source's loads once, with its own, in any order" {
  var receiver = Tracker.new(Config { ..receiver_of(["a", "b"]), max_lead: 60 }, at(600))
  var sent = minute_from("a") + minute_from("b")
  if each(false, true) { sent.reverse() }
  expect receiver.record(load_at(603)) == :accepted
  for parcel in sent { receiver.receive(parcel) }
  for parcel in sent { expect receiver.receive(parcel) fails :repeat }
  expect spans_and_counts(receiver.reports_at(680)) == [(540, 600, 0), (600, 660, 3)]
}

test "a parcel is too late or too early if a load in any of its seconds would be" {
  quiet = minute_from("a")[1]
  var early = Tracker.new(receiver_of(["a"]), at(598))
  expect early.receive(quiet) fails :too_early
  _ = early.reports_at(each(599, 620))
  early.receive(quiet)

  var late = Tracker.new(receiver_of(["a"]), at(621))
  expect late.receive(quiet) fails :too_late
}

test "a parcel that shares a second with an earlier one of its run is a repeat, whatever it holds" {
  var receiver = Tracker.new(receiver_of(["a"]), at(610))
  var twin = Tracker.new(sender_named("a"), at(600))
  _ = twin.parcels_at(606)
  receiver.receive(twin.parcels_at(609)[0])
  expect receiver.receive(minute_from("a")[each(1, 2)]) fails :repeat
  expect receiver.final_reports().all(report => report.breakdown.overall.count == 0)
}

test "a parcel that shares a second with another run's is taken" {
  var receiver = Tracker.new(receiver_of(["a"]), at(610))
  var restarted = Tracker.new(sender_named("a"), at(606))
  expect restarted.record(load_at(602)) == :accepted
  for parcel in restarted.parcels_at(609) + minute_from("a")[..3] { receiver.receive(parcel) }
  expect receiver.final_reports().sum(report => report.breakdown.overall.count) == 2
}

test "a tracker with no sources takes no parcel" {
  var tracker = Tracker.new(each(minutes, sender_named("a")), at(603))
  expect tracker.receive(minute_from("a")[2]) fails :unknown_source
}

fn partial_and_missing(reports: [Report]) -> List<(Bool, List<Int>)> {
  reports.map(report => (report.is_partial, report.missing))
}

test "a report names each source that has a second missing, and sums up the rest" {
  var receiver = Tracker.new(Config { ..receiver_of(["c", "a", "b"]), max_lead: 60 }, at(600))
  var from_b = minute_from("b")
  _ = from_b.remove(each(1, 3))
  for parcel in minute_from("a") + from_b { receiver.receive(parcel) }
  expect receiver.reports_at(680) is [_, report]
    and report.is_partial
    and report.missing == [0, 2]
    and report.breakdown.overall.count == 2
}

test "a second that began before its sender did, or was closed early, isn't heard in full" {
  (started, finished, is_heard) =
    each((at(600), 665, true), (at(600) + 1ms, 665, false), (at(600), 664, false))
  var sender = Tracker.new(sender_named("a"), started)
  var receiver = Tracker.new(Config { ..receiver_of(["a"]), max_lead: 60 }, at(600))
  var sent = sender.parcels_at(660)
  expect sender.record(load_at(659)) == :accepted
  sent += sender.parcels_at(finished)
  for parcel in sent + sender.final_parcels() { receiver.receive(parcel) }

  expect receiver.reports_at(680) is [_, report]
    and report.is_partial != is_heard
    and report.missing.is_empty() == is_heard
    and report.breakdown.overall.count == 1
}

test "a window names a source until it has slid past the gap, and so do several that share a report" {
  config = Config { ..receiver_of(["a"]), windows: [Window { length: 20, step: 10 }], max_lead: 60 }
  var receiver = Tracker.new(config, at(600))
  for position, parcel in minute_from("a") {
    if position != 2 { receiver.receive(parcel) }
  }

  _ = receiver.reports_at(630)
  expect partial_and_missing(receiver.reports_at(640)) == [(true, [0])]
  expect partial_and_missing(receiver.reports_at(650)) == [(false, [])]
  expect partial_and_missing(receiver.reports_at(670)) == [(false, [])]
  expect partial_and_missing(receiver.reports_at(690)) == [(true, [0])]
}
