// Which of the open seconds have been taken from each run of one source.
import ./growth { room_to_reserve }
import ./parcels { Label, Run, was_sent }

// Some seconds in a row, from `start` up to, but not including, `end`.
pub data Stretch { run: Run, start: Int, end: Int }

// A run has one stretch, and one more for each gap in what has arrived from it.
pub type Ledger {
  // The most stretches that it may have.
  pub readonly capacity: Int,
  // In order of run, and then of time.
  pub readonly stretches: List<Stretch> = [],
  // Every label that was ever added, and the first second that one still can have.
  pub readonly added: ProofOnly<List<Label>> = proof_only([]),
  pub readonly first: ProofOnly<Int>,
}
  claim @stretches.size <= @capacity
  claim are_apart(@stretches)
  claim every stretch in @stretches { stretch.end > max(stretch.start, @first) }
  // The stretches have just the open seconds that were added, each under its own run.
  claim every stretch in @stretches {
    every second in stretch.start..stretch.end { was_sent(stretch.run, second, @added) }
  }
  claim every run: Run {
    every second: Int {
      if second >= @first and was_sent(run, second, @added) { is_held(run, second, @stretches) }
    }
  }

pub fn Ledger.new(capacity: Int, first: Int) -> Ledger {
  proved require capacity >= 0

  claim result.capacity == capacity and result.first == first and result.added.size == 0

  Ledger { capacity, first: proof_only(first) }
}

// Whether any of the label's seconds was taken from its run.
pub fn Ledger.has_any(self, label: Label) -> Bool {
  proved require @first <= label.seconds.start < label.seconds.end

  claim result == label.repeats_any(@added)

  @stretches.get(@place_of(label)) is some(next)
    and next.run == label.run
    and next.start < label.seconds.end
}

// Seconds that join a stretch need no room.
pub fn Ledger.has_room_for(self, label: Label) -> Bool {
  proved require @first <= label.seconds.start < label.seconds.end and not label.repeats_any(@added)

  claim result == @would_fit(label)

  if @stretches.size < @capacity { return true }
  at = @place_of(label)
  @joins_previous(at, label) or @joins_next(at, label)
}

// Adds some seconds that it doesn't have from their run.
pub fn Ledger.add(edit self, label: Label) {
  proved require @first <= label.seconds.start < label.seconds.end and not label.repeats_any(@added)
  proved require @would_fit(label)

  claim @added == old @added + [label] and @first == old @first and @capacity == old @capacity

  (at, seconds) = (@place_of(label), label.seconds)
  match (@joins_previous(at, label), @joins_next(at, label)) {
    (false, false) => {
      @stretches.reserve_exact(room_to_reserve(@stretches.size, @capacity))
      @stretches.insert(at, Stretch { run: label.run, start: seconds.start, end: seconds.end })
    }
    (true, false) => @stretches[at - 1].end = seconds.end
    (false, true) => @stretches[at].start = seconds.start
    (true, true) => {
      next = @stretches.remove(at)
      @stretches[at - 1].end = next.end
    }
  }

  @added = proof_only(@added + [label])
}

// Drops the stretches that have no second from `first` on, since a repeat of one would be too late.
pub fn Ledger.forget_before(edit self, first: Int) {
  proved require first >= @first

  claim @first == first and @added == old @added and @capacity == old @capacity

  @stretches.retain(stretch => stretch.end > first)
  @first = proof_only(first)
}

// Returns how many stretches come wholly before the label's.
fn Ledger.place_of(self, label: Label) -> Size {
  @stretches.partition_point(
    each => each.run < label.run or (each.run == label.run and each.end <= label.seconds.start)
  )
}

fn Ledger.joins_previous(self, at: Size, label: Label) -> Bool {
  @stretches.get(at - 1) is some(previous)
    and previous.run == label.run
    and previous.end == label.seconds.start
}

fn Ledger.joins_next(self, at: Size, label: Label) -> Bool {
  @stretches.get(at) is some(next) and next.run == label.run and next.start == label.seconds.end
}

// The claims are written in terms of these definitions.

// It isn't full, or the label's run has sent an open second that's next to the label's.
pub spec fn Ledger.would_fit(self, label: Label) -> Bool {
  @stretches.size < @capacity
    or (label.seconds.start > @first and was_sent(label.run, label.seconds.start - 1, @added))
    or was_sent(label.run, label.seconds.end, @added)
}

spec fn is_held(run: Run, second: Int, stretches: [Stretch]) -> Bool {
  any stretch in stretches { stretch.run == run and stretch.start <= second < stretch.end }
}

// They're in order, and no two could be joined.
spec fn are_apart(stretches: [Stretch]) -> Bool {
  every j, later in stretches {
    every i in 0..j {
      stretches[i].run < later.run
        or (stretches[i].run == later.run and stretches[i].end < later.start)
    }
  }
}

// One run has no more stretches than there are open seconds, however its parcels arrive.
pub proof fn one_run_needs_little(ledger: Ledger, run: Run, end: Int) {
  require ledger.first <= end

  claim if every label in ledger.added { label.run == run and label.seconds.end <= end } {
    ledger.stretches.size <= end - ledger.first
  }

  if every label in ledger.added { label.run == run and label.seconds.end <= end } {
    pigeonhole_in_range(ledger.stretches, stretch => stretch.end, ledger.first + 1, end + 1)
  }
}
