fn at(seconds: Int) -> Moment { Moment.from_seconds(seconds) }
fn span(start: Int, end: Int) -> Span { Span { start: at(start), end: at(end) } }

test "spans that overlap, touch or nest become one" {
  spans = Spans([span(20, 30), span(0, 10), span(2, 3), span(10, 12), span(25, 40)])
  expect spans.current_or_next(at(5)) == span(0, 12)
  expect spans.current_or_next(at(12)) == span(20, 40)
  expect spans.current_or_next(at(40)) is none
}

type Second = Int where 0 <= it < 20

test "overlaps agrees with a look at every span" (pairs: List<(Second, Second)>, start: Second) {
  given = pairs.map(((first, length)) => span(first, first + length + 1))
  end = start + each(1, 5)
  expect Spans(given).overlaps(at(start), at(end))
    == given.any(one => one.start < at(end) and at(start) < one.end)
}

test "a span has its start, and not its end" {
  spans = Spans([span(10, 20), span(20, 22), span(30, 40)])
  second = each(0..50)
  expect spans.has(at(second)) == (10 <= second < 22 or 30 <= second < 40)
}
