// Hands a sender's seconds over as parcels, just before its timeline closes them.
import ./measurements { Measurement }
import ./panes { Pane, times_held }
import ./parcels { Label, Run }
import ./spans { Span }
import ./timeline { Timeline }

// What a parcel was written from.
pub spec data Sent { label: Label, loads: Pane? }

pub type Outbox {
  pub readonly run: Run,
  // The first second that's in no parcel yet.
  pub readonly next: Int,
  // Every parcel is written here, so it has room for the largest.
  bytes: List<u8>,
  // The first second that it ever had, and every parcel that it has handed over.
  pub readonly first: ProofOnly<Int>,
  pub readonly sent: ProofOnly<List<Sent>> = proof_only([]),
}
  // No second is skipped or sent twice.
  claim every second: Int {
    @sent.count(parcel => parcel.label.seconds.has(second)) == Int(@first <= second < @next)
  }
  claim @first <= @next and every parcel in @sent { parcel.label.seconds.end <= @next }
  claim every parcel in @sent { parcel.label.run == @run }

pub fn Outbox.new(timeline: Timeline, run: Run, first_second: Int) -> Outbox {
  claim result.first == first_second and result.next == first_second and result.sent.size == 0
  claim result.run == run

  var bytes = List<u8>()
  bytes.reserve_exact(parcels.largest_size(timeline.config, timeline.shape.capacity))
  Outbox { run, next: first_second, bytes, first: proof_only(first_second) }
}

// Hands over the seconds before `until`, in order. Just those in `watched` are marked whole.
pub fn Outbox.send_before(
  edit self,
  until: Int,
  timeline: Timeline,
  watched: Span,
  send: fn([u8]),
) {
  proved require @next <= until and (until <= watched.end or watched.end <= @next)
  proved require every pane in timeline.open_panes { pane.start >= @next }
  proved require timeline.is_open_from(@next) and @is_right_for(timeline.accepted, watched)

  claim @next == until and @first == old @first and @is_right_for(timeline.accepted, watched)

  for at, pane in timeline.open_panes {
    // The panes that have been sent are just those before this one.
    invariant every i, each in timeline.open_panes { (each.start < @next) == (i < at) }

    if pane.start >= until { break }
    proof is_quiet(timeline, old @next, @next, pane.start)
    @send_quiet(pane.start, timeline, watched, send)
    proof has_its_second(timeline, old @next, at)
    @send_next(pane.start + 1, pane, timeline, watched, send)
  }

  proof is_quiet(timeline, old @next, @next, until)
  @send_quiet(until, timeline, watched, send)
}

// Seconds that began before the sender did aren't whole, so they don't share with those that are.
fn Outbox.send_quiet(edit self, until: Int, timeline: Timeline, watched: Span, send: fn([u8])) {
  proved require @next <= until and (until <= watched.end or watched.end <= @next)
  proved require every each in timeline.accepted { not @next <= each.second < until }
  proved require @is_right_for(timeline.accepted, watched)

  claim @next == until and @first == old @first and @is_right_for(timeline.accepted, watched)

  if @next < watched.start < until { @send_next(watched.start, none, timeline, watched, send) }
  if @next < until { @send_next(until, none, timeline, watched, send) }
}

// Every parcel is made and handed over here.
fn Outbox.send_next(
  edit self,
  end: Int,
  loads: read Pane?,
  timeline: Timeline,
  watched: Span,
  send: fn([u8]),
) {
  proved require @next < end

  label = Label {
    run: @run,
    seconds: Span { start: @next, end },
    is_whole: watched.start <= @next and end <= watched.end,
  }

  parcels.write(
    edit @bytes,
    timeline.config,
    label,
    if loads is some(pane) { pane.regions[..] } else { [] },
  )
  send(@bytes)
  @sent = proof_only(@sent + [Sent { label, loads }])
  @next = end
}

pub spec fn Outbox.is_right_for(self, accepted: [Measurement], watched: Span) -> Bool {
  every parcel in @sent {
    parcel.holds_its_share(accepted) and parcel.is_labeled_by(watched)
  }
}

// It has each accepted measurement that's timed in its seconds, once, and no other.
spec fn Sent.holds_its_share(self, accepted: [Measurement]) -> Bool {
  seconds = @label.seconds
  pane = @loads else return every each in accepted { not seconds.has(each.second) }
  seconds.end == seconds.start + 1 and every each: Measurement {
    pane.measurements.count_of(each)
      == if seconds.has(each.second) { accepted.count_of(each) } else { 0 }
  }
}

// It says truly of each of its seconds whether that was watched from beginning to end.
spec fn Sent.is_labeled_by(self, watched: Span) -> Bool {
  every second in @label.seconds.start..@label.seconds.end {
    @label.is_whole == (watched.start <= second < watched.end)
  }
}

proof fn is_quiet(timeline: Timeline, first_open: Int, start: Int, end: Int) {
  require timeline.is_open_from(first_open), first_open <= start
  require every pane in timeline.open_panes { not start <= pane.start < end }

  claim every each in timeline.accepted { not start <= each.second < end }
}

proof fn has_its_second(timeline: Timeline, first_open: Int, at: Int) {
  require timeline.is_open_from(first_open), 0 <= at < timeline.open_panes.size
  require timeline.open_panes[at].start >= first_open

  spec pane = timeline.open_panes[at]

  claim every each: Measurement {
    pane.measurements.count_of(each)
      == if each.second == pane.start { timeline.accepted.count_of(each) } else { 0 }
  }

  prove every each: Measurement {
    each.second != pane.start or times_held(timeline.open_panes.without(at), each) == 0
  }
}
