// What a receiver has had from each of its sources.
import ./parcels { Label }
import ./spans { SecondSet, Span }

pub type Source {
  // The seconds of its accepted parcels, and those of them that were whole.
  pub readonly taken: SecondSet,
  pub readonly whole: SecondSet,
}

pub fn Source.new() -> Source { Source { taken: SecondSet.new(), whole: SecondSet.new() } }

pub fn Source.accept(edit self, label: Label) {
  @taken.add(label.seconds)
  if label.is_whole { @whole.add(label.seconds) }
}

// Once the windows that end by `first_open` have closed, this keeps just what the others need.
pub fn Source.forget_before(edit self, first_open: Int) {
  @taken.forget_before(first_open)
  @whole.forget_before(first_open)
}

// Returns the positions of the sources that haven't been heard from in full for these seconds.
pub fn missing_from(sources: [Source], seconds: Span) -> List<Int> {
  var missing = List<Int>()
  missing.reserve_exact(sources.size)
  for at, source in sources {
    if not source.whole.has_all(seconds) { missing.push(at) }
  }

  missing
}
