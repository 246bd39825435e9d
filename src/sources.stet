// What a receiver has had from each of its sources.
import ./parcels { Label }
import ./spans { SecondSet }

pub type Source {
  // The seconds of its accepted parcels.
  pub readonly taken: SecondSet,
}

pub fn Source.new() -> Source { Source { taken: SecondSet.new() } }

pub fn Source.accept(edit self, label: Label) { @taken.add(label.seconds) }

// Once the windows that end by `first_open` have closed, this keeps just what the others need.
pub fn Source.forget_before(edit self, first_open: Int) { @taken.forget_before(first_open) }
