// Hands a sender's seconds over as parcels, just before its timeline closes them.
import ./config { Config }
import ./histogram { Histogram }
import ./panes { Pane }
import ./parcels { Label }
import ./spans { Span }
import ./timeline { Timeline, Watched }

pub type Outbox {
  // The first second that's in no parcel yet.
  pub readonly next: Int,
  // Every parcel is written here, so it has room for the largest.
  bytes: List<u8>,
}

pub fn Outbox.new(timeline: Timeline, first_second: Int) -> Outbox {
  var bytes = List<u8>()
  bytes.reserve_exact(parcels.largest_size(timeline.config, timeline.shape.capacity))
  Outbox { next: first_second, bytes }
}

// Hands over the seconds before `until`, in order.
pub fn Outbox.send_before(
  edit self,
  until: Int,
  timeline: Timeline,
  watched: Watched,
  send: fn([u8]),
) {
  for second in timeline.open_seconds {
    if second.start >= until { break }
    @send_quiet(second.start, timeline.config, watched, send)
    @send_next(second.start + 1, second.regions, timeline.config, watched, send)
  }

  @send_quiet(until, timeline.config, watched, send)
}

// Seconds that began before the sender did aren't whole, so they don't share with those that are.
fn Outbox.send_quiet(edit self, until: Int, config: Config, watched: Watched, send: fn([u8])) {
  if @next < watched.start < until { @send_next(watched.start, [], config, watched, send) }
  if @next < until { @send_next(until, [], config, watched, send) }
}

// Every parcel is made and handed over here.
fn Outbox.send_next(
  edit self,
  end: Int,
  regions: [Histogram],
  config: Config,
  watched: Watched,
  send: fn([u8]),
) {
  label = Label {
    seconds: Span { start: @next, end },
    is_whole: watched.start <= @next and end <= watched.end,
  }

  parcels.write(edit @bytes, config, label, regions)
  send(@bytes)
  @next = end
}
