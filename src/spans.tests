fn span(start: Int, end: Int) -> Span { Span { start, end } }

test "seconds in a row share a span, in whatever order they're added" {
  var set = SecondSet.new(9, 0)
  for seconds in [span(7, 9), span(0, 3), span(4, 5), span(3, 4)] { set.add(seconds) }
  expect set.spans.sorted_by(each => each.start) == [span(0, 5), span(7, 9)]
  expect set.has_all(span(0, 5)) and not set.has_all(span(0, 6)) and not set.has_all(span(4, 8))

  set.add(span(5, 7))
  expect set.spans == [span(0, 9)]
}

test "seconds that are added again join the spans that they overlap" {
  var set = SecondSet.new(9, 0)
  for seconds in [span(0, 3), span(4, 5), span(7, 9), span(1, 2), span(7, 9)] { set.add(seconds) }
  expect set.spans.sorted_by(each => each.start) == [span(0, 3), span(4, 5), span(7, 9)]

  set.add(each(span(2, 8), span(0, 9)))
  expect set.spans == [span(0, 9)]
}

test "a span is kept for as long as an open second could join it" {
  var set = SecondSet.new(9, 0)
  set.add(span(0, 5))
  set.forget_before(5)
  expect set.spans == [span(0, 5)]
  set.forget_before(6)
  expect set.spans.is_empty()
}
