// Stretches of whole seconds, and sets of those.

// The seconds from `start` up to, but not including, `end`, in Unix time.
pub data Span { start: Int, end: Int }

// A set of seconds that can forget the old ones. Seconds in a row share a span, so there's usually
// just one, however long it gets.
pub type SecondSet { pub readonly spans: List<Span> = [] }

pub fn SecondSet.new() -> SecondSet { SecondSet {} }

pub fn SecondSet.has_any(self, seconds: Span) -> Bool {
  @spans.any(span => span.start < seconds.end and seconds.start < span.end)
}

pub fn SecondSet.has_all(self, seconds: Span) -> Bool {
  @spans.any(span => span.start <= seconds.start and seconds.end <= span.end)
}

// Adds some seconds that it doesn't have.
pub fn SecondSet.add(edit self, seconds: Span) {
  var joined = seconds
  if @spans.find_where(span => span.end == seconds.start) is some(before) {
    joined.start = @spans.remove(before).start
  }

  if @spans.find_where(span => span.start == seconds.end) is some(after) {
    joined.end = @spans.remove(after).end
  }

  @spans.push(joined)
}

// Drops the spans that no second from `first` on could be in, or be joined to.
pub fn SecondSet.forget_before(edit self, first: Int) { @spans.retain(span => span.end >= first) }
