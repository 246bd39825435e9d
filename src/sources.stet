// What a receiver has had from each of its sources.
import ./ledger { Ledger }
import ./parcels { Label, Run }
import ./spans { SecondSet, Span, is_in }

pub type Source {
  // The seconds of its accepted parcels, by run, and those that any run sent whole.
  pub readonly taken: Ledger,
  pub readonly whole: SecondSet,
  // The label of every parcel that was ever accepted from it.
  pub readonly labels: ProofOnly<List<Label>> = proof_only([]),
}
  // No second is taken twice from one run.
  claim every run: Run {
    every second: Int { @labels.count(label => label.covers(run, second)) <= 1 }
  }
  claim @taken.added == @labels
  claim every second: Int { is_in(second, @whole.added) == @has_sent_whole(second) }
  claim @taken.first == @whole.first

pub fn Source.new(ledger_capacity: Int, open_seconds: Size, first_open: Int) -> Source {
  proved require ledger_capacity >= 0

  claim result.labels.size == 0 and result.first_open() == first_open
  claim result.taken.capacity == ledger_capacity and result.whole.reach == open_seconds

  Source {
    taken: Ledger.new(ledger_capacity, first_open),
    whole: SecondSet.new(open_seconds, first_open),
  }
}

pub fn Source.is_repeat(self, label: Label) -> Bool {
  proved require @first_open() <= label.seconds.start < label.seconds.end

  claim result == label.repeats_any(@labels)

  @taken.has_any(label)
}

pub fn Source.accept(edit self, label: Label) {
  proved require @first_open() <= label.seconds.start < label.seconds.end
  proved require label.seconds.end <= @first_open() + @whole.reach
  proved require not label.repeats_any(@labels) and @taken.would_fit(label)

  claim @labels == old @labels + [label] and @first_open() == (old self).first_open()
  claim @taken.capacity == old @taken.capacity and @whole.reach == old @whole.reach

  @taken.add(label)
  if label.is_whole { @whole.add(label.seconds) }
  @labels = proof_only(@labels + [label])
}

// Once the windows that end by `first_open` have closed, this keeps just what the others need.
pub fn Source.forget_before(edit self, first_open: Int) {
  proved require first_open >= @first_open()

  claim @labels == old @labels and @first_open() == first_open
  claim @taken.capacity == old @taken.capacity and @whole.reach == old @whole.reach

  @taken.forget_before(first_open)
  @whole.forget_before(first_open)
}

// Returns the positions of the sources that haven't been heard from in full for these seconds.
pub fn missing_from(sources: [Source], seconds: Span) -> List<Int> {
  proved require seconds.start < seconds.end
  proved require every source in sources { source.first_open() <= seconds.end }

  claim are_missing(result, sources, seconds.start, seconds.end)

  var missing = List<Int>()
  missing.reserve_exact(sources.size)
  for at, source in sources {
    if not source.whole.has_all(seconds) { missing.push(at) }
  }

  missing
}

// The claims are written in terms of these definitions, which go by the parcels' labels.

pub spec fn Source.first_open(self) -> Int { @taken.first }

spec fn Source.has_sent_whole(self, second: Int) -> Bool {
  any label in @labels { label.is_whole and label.seconds.has(second) }
}

spec fn Source.was_heard_in_full(self, start: Int, end: Int) -> Bool {
  every second in start..end { @has_sent_whole(second) }
}

// `missing` has, in order, just the sources that lack a whole parcel for one of these seconds.
pub spec fn are_missing(missing: [Int], sources: [Source], start: Int, end: Int) -> Bool {
  (every at in missing { 0 <= at < sources.size })
    and (every j in 1..missing.size { missing[j - 1] < missing[j] })
    and every at, source in sources { missing.has(at) != source.was_heard_in_full(start, end) }
}
