type Few = Int where 0 <= it < 3
type Second = Int where 0 <= it < 12

fn label(run: Run, start: Int, end: Int) -> Label {
  Label { run, seconds: Span { start, end }, is_whole: true }
}

test "a ledger agrees with a set of each run's seconds, in as few places as can be" (
  offers: List<(Few, Second, Few)>,
) {
  var ledger = Ledger.new(99, 0), taken = Set<(Run, Int)>()
  for (run, start, more) in offers {
    (offer, seconds) =
      (label(run, start, start + 1 + more), List.filled_by(1 + more, i => start + i))
    is_repeat = seconds.any(second => taken.has((run, second)))
    expect ledger.has_any(offer) == is_repeat
    if is_repeat { continue }

    ledger.add(offer)
    for second in seconds { taken.add((run, second)) }
    expect ledger.places.size == taken.count(each => not taken.has((each.0, each.1 + 1)))
  }
}

test "a run is forgotten once its last second has closed" {
  var ledger = Ledger.new(99, 0)
  for each in [label(2, 0, 5), label(1, 3, 6)] { ledger.add(each) }
  ledger.forget_before(4)
  expect ledger.has_any(label(2, 4, 5))
  ledger.forget_before(5)
  expect ledger.places == [Place { run: 1, seconds: Span { start: 3, end: 6 } }]
}

test "a full ledger only has room for seconds that join a place of their run" {
  var ledger = Ledger.new(2, 0)
  for each in [label(1, 3, 5), label(2, 6, 8)] {
    expect ledger.has_room_for(each)
    ledger.add(each)
  }

  expect ledger.has_room_for(each(label(1, 5, 9), label(2, 0, 6)))
  expect not ledger.has_room_for(each(label(1, 6, 7), label(2, 0, 3), label(3, 8, 9)))
}
