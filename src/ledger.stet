// Which of the open seconds have been taken from each run of one source.
import ./growth { room_to_reserve }
import ./parcels { Label, Run, was_sent }
import ./spans { Span }

// Some seconds in a row that were all taken from one run.
pub data Place { run: Run, seconds: Span }

// A run has one place, and one more for each gap in what has arrived from it.
pub type Ledger {
  // The most places that it may have.
  pub readonly capacity: Int,
  // In order of run, and then of time.
  pub readonly places: List<Place> = [],
  // Every label that was ever added, and the first second that one still can have.
  pub readonly added: ProofOnly<List<Label>> = proof_only([]),
  pub readonly first: ProofOnly<Int>,
}
  claim @places.size <= @capacity
  claim are_apart(@places)
  claim every place in @places { place.seconds.end > max(place.seconds.start, @first) }
  // The places have just the open seconds that were added, each under its own run.
  claim every place in @places {
    every second in place.seconds.start..place.seconds.end { was_sent(place.run, second, @added) }
  }
  claim every run: Run {
    every second: Int {
      if second >= @first and was_sent(run, second, @added) { is_held(run, second, @places) }
    }
  }

pub fn Ledger.new(capacity: Int, first: Int) -> Ledger {
  proved require capacity >= 0

  claim result.capacity == capacity and result.first == first and result.added.size == 0

  Ledger { capacity, first: proof_only(first) }
}

// Whether any of the label's seconds was taken from its run.
pub fn Ledger.has_any(self, label: Label) -> Bool {
  proved require @first <= label.seconds.start < label.seconds.end

  claim result == label.repeats_any(@added)

  @places.get(@position_of(label)) is some(next)
    and next.run == label.run
    and next.seconds.start < label.seconds.end
}

// Seconds that join a place need no room.
pub fn Ledger.has_room_for(self, label: Label) -> Bool {
  proved require @first <= label.seconds.start < label.seconds.end and not label.repeats_any(@added)

  claim result == @would_fit(label)

  if @places.size < @capacity { return true }
  at = @position_of(label)
  @joins_previous(at, label) or @joins_next(at, label)
}

// Adds some seconds that it doesn't have from their run.
pub fn Ledger.add(edit self, label: Label) {
  proved require @first <= label.seconds.start < label.seconds.end and not label.repeats_any(@added)
  proved require @would_fit(label)

  claim @added == old @added + [label] and @first == old @first and @capacity == old @capacity

  (at, seconds) = (@position_of(label), label.seconds)
  match (@joins_previous(at, label), @joins_next(at, label)) {
    (false, false) => {
      @places.reserve_exact(room_to_reserve(@places.size, @capacity))
      @places.insert(at, Place { run: label.run, seconds })
    }
    (true, false) => @places[at - 1].seconds.end = seconds.end
    (false, true) => @places[at].seconds.start = seconds.start
    (true, true) => {
      next = @places.remove(at)
      @places[at - 1].seconds.end = next.seconds.end
    }
  }

  @added = proof_only(@added + [label])
}

// Drops the places that have no second from `first` on, since a repeat of one would be too late.
pub fn Ledger.forget_before(edit self, first: Int) {
  proved require first >= @first

  claim @first == first and @added == old @added and @capacity == old @capacity

  @places.retain(place => place.seconds.end > first)
  @first = proof_only(first)
}

// Returns how many places come wholly before the label's.
fn Ledger.position_of(self, label: Label) -> Size {
  @places.partition_point(
    each => each.run < label.run
      or (each.run == label.run and each.seconds.end <= label.seconds.start)
  )
}

fn Ledger.joins_previous(self, at: Size, label: Label) -> Bool {
  @places.get(at - 1) is some(previous)
    and previous.run == label.run
    and previous.seconds.end == label.seconds.start
}

fn Ledger.joins_next(self, at: Size, label: Label) -> Bool {
  @places.get(at) is some(next)
    and next.run == label.run
    and next.seconds.start == label.seconds.end
}

// The claims are written in terms of these definitions.

// It isn't full, or the label's run has sent an open second that's next to the label's.
pub spec fn Ledger.would_fit(self, label: Label) -> Bool {
  @places.size < @capacity
    or (label.seconds.start > @first and was_sent(label.run, label.seconds.start - 1, @added))
    or was_sent(label.run, label.seconds.end, @added)
}

spec fn is_held(run: Run, second: Int, places: [Place]) -> Bool {
  any place in places { place.run == run and place.seconds.has(second) }
}

// They're in order, and no two could be joined.
spec fn are_apart(places: [Place]) -> Bool {
  every j, later in places {
    every i in 0..j {
      places[i].run < later.run
        or (places[i].run == later.run and places[i].seconds.end < later.seconds.start)
    }
  }
}

// One run has no more places than there are open seconds, however its parcels arrive.
pub proof fn one_run_needs_little(ledger: Ledger, run: Run, end: Int) {
  require ledger.first <= end

  claim if every label in ledger.added { label.run == run and label.seconds.end <= end } {
    ledger.places.size <= end - ledger.first
  }

  if every label in ledger.added { label.run == run and label.seconds.end <= end } {
    pigeonhole_in_range(ledger.places, place => place.seconds.end, ledger.first + 1, end + 1)
  }
}
