// Spans of whole seconds, and sets of those.
import ./growth { room_to_reserve }

// The seconds from `start` up to, but not including, `end`, in Unix time.
pub data Span { start: Int, end: Int }

// A set of seconds that can forget the old ones. Seconds in a row share a span, so there's usually
// just one, however long it gets.
pub type SecondSet {
  // How many seconds, from the first, it can be given.
  pub readonly reach: Size,
  pub readonly spans: List<Span> = [],
  // Every span that was ever added, and the first second that still can be.
  pub readonly added: ProofOnly<List<Span>> = proof_only([]),
  pub readonly first: ProofOnly<Int>,
}
  claim every span in @spans {
    is_maximal_in(span, @added) and @first <= span.end <= @first + @reach
  }
  claim every second: Int {
    if second + 1 >= @first and is_in(second, @added) { is_in(second, @spans) }
  }
  claim @spans.all_distinct(span => span.end)

pub fn SecondSet.new(reach: Size, first: Int) -> SecondSet {
  claim result.reach == reach and result.first == first and result.added.size == 0

  SecondSet { reach, first: proof_only(first) }
}

pub fn SecondSet.has_all(self, seconds: Span) -> Bool {
  proved require seconds.start < seconds.end and @first <= seconds.end

  claim result == every second in seconds.start..seconds.end { is_in(second, @added) }

  @spans.any(span => span.start <= seconds.start and seconds.end <= span.end)
}

// Adds some seconds, any of which it may already have.
pub fn SecondSet.add(edit self, seconds: Span) {
  proved require @first <= seconds.start < seconds.end <= @first + @reach

  claim @added == old @added + [seconds] and @first == old @first and @reach == old @reach

  var joined = seconds
  if @spans.first_where(span => span.start <= seconds.start <= span.end) is some(before) {
    joined.start = before.start
  }

  if @spans.first_where(span => span.start <= seconds.end <= span.end) is some(after) {
    joined.end = after.end
  }

  @spans.retain(span => span.start < joined.start or span.end > joined.end)
  @spans.reserve_exact(room_to_reserve(@spans.size, most_spans(@reach)))
  @spans.push(joined)
  @added = proof_only(@added + [seconds])
}

// Drops the spans that no second from `first` on could be in, or be joined to.
pub fn SecondSet.forget_before(edit self, first: Int) {
  proved require first >= @first

  claim @first == first and @added == old @added and @reach == old @reach

  @spans.retain(span => span.end >= first)
  @first = proof_only(first)
}

// There's a gap after each span, so only every other second can end one.
fn most_spans(reach: Size) -> Int { reach / 2 + 1 }

// So its list never grows by itself.
pub proof fn spans_are_few(set: SecondSet) {
  claim set.spans.size <= most_spans(set.reach)

  pigeonhole_in_range(set.spans, span => (span.end - set.first) / 2, 0, set.reach / 2 + 1)
}

pub spec fn Span.has(self, second: Int) -> Bool { @start <= second < @end }

pub spec fn is_in(second: Int, spans: [Span]) -> Bool {
  any span in spans { span.has(second) }
}

// All of its seconds were added, and neither of those beside it was.
spec fn is_maximal_in(span: Span, added: [Span]) -> Bool {
  span.start < span.end
    and not is_in(span.start - 1, added)
    and not is_in(span.end, added)
    and every second in span.start..span.end { is_in(second, added) }
}
