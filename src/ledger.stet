// Which of the open seconds have been taken from each run of one source.
import ./parcels { Label, Run }

// Some seconds in a row, from `start` up to, but not including, `end`.
pub data Stretch { run: Run, start: Int, end: Int }

// A run has one stretch, and one more for each gap in what has arrived from it.
pub type Ledger {
  // The most stretches that it may have.
  pub readonly capacity: Int,
  // In order of run, and then of time.
  pub readonly stretches: List<Stretch> = [],
  // Every label that was ever added, and the first second that one still can have.
  pub readonly added: ProofOnly<List<Label>> = proof_only([]),
  pub readonly first: ProofOnly<Int>,
}

pub fn Ledger.new(capacity: Int, first: Int) -> Ledger {
  Ledger { capacity, first: proof_only(first) }
}

// Whether any of the label's seconds was taken from its run.
pub fn Ledger.has_any(self, label: Label) -> Bool {
  @stretches.get(@place_of(label)) is some(next)
    and next.run == label.run
    and next.start < label.seconds.end
}

// Seconds that join a stretch need no room.
pub fn Ledger.has_room_for(self, label: Label) -> Bool {
  if @stretches.size < @capacity { return true }
  at = @place_of(label)
  @joins_previous(at, label) or @joins_next(at, label)
}

// Adds some seconds that it doesn't have from their run.
pub fn Ledger.add(edit self, label: Label) {
  (at, seconds) = (@place_of(label), label.seconds)
  match (@joins_previous(at, label), @joins_next(at, label)) {
    (false, false) => {
      @stretches.reserve_exact(size_to_reserve(@stretches.size + 1, @capacity) - @stretches.size)
      @stretches.insert(at, Stretch { run: label.run, start: seconds.start, end: seconds.end })
    }
    (true, false) => @stretches[at - 1].end = seconds.end
    (false, true) => @stretches[at].start = seconds.start
    (true, true) => {
      next = @stretches.remove(at)
      @stretches[at - 1].end = next.end
    }
  }

  @added = proof_only(@added + [label])
}

// Drops the stretches that have no second from `first` on, since a repeat of one would be too late.
pub fn Ledger.forget_before(edit self, first: Int) {
  @stretches.retain(stretch => stretch.end > first)
  @first = proof_only(first)
}

// Returns how many stretches come wholly before the label's.
fn Ledger.place_of(self, label: Label) -> Size {
  @stretches.partition_point(
    each => each.run < label.run or (each.run == label.run and each.end <= label.seconds.start)
  )
}

fn Ledger.joins_previous(self, at: Size, label: Label) -> Bool {
  @stretches.get(at - 1) is some(previous)
    and previous.run == label.run
    and previous.end == label.seconds.start
}

fn Ledger.joins_next(self, at: Size, label: Label) -> Bool {
  @stretches.get(at) is some(next) and next.run == label.run and next.start == label.seconds.end
}

// A list that doubled by itself would overshoot the memory limit. These sizes double too, but end
// at the capacity, so together they're less than twice that.
fn size_to_reserve(needed: Int, capacity: Int) -> Int {
  var size = capacity
  while size / 2 >= max(needed, 4) { size /= 2 }
  size
}
