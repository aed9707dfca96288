const thin = Style { offset: 2, thickness: 2, clearance: 1 }

fn span(left: Int, right: Int, style: Style = thin) -> Span {
  Span { left, right, baseline: 10, style }
}

fn strokes(spans: [Span]) -> List<Size> { place(spans).map(section => section.stroke) }

test "spans join if they touch and share a row" {
  expect strokes([span(0, 5), span(5, 9, Style { ..thin, offset: 3 })]) == [0, 0]
  expect strokes([span(0, 5), span(5, 9, Style { ..thin, offset: 4 })]) == [0, 1]
  expect strokes([span(0, 5), span(6, 9)]) == [0, 1]
}

test "an empty span doesn't come between its neighbors" {
  expect strokes([span(0, 5), span(5, 5, Style { ..thin, offset: 40 }), span(5, 9)]) == [0, 0]
}

test "spans that are backward, overlapping or out of order are refused" {
  expect place([span(5, 4)]) fails MisplacedSpan { index: 0 }
  expect place([span(0, 5), span(4, 9)]) fails MisplacedSpan { index: 1 }
  expect place([span(0, 1), span(5, 9), span(2, 3)]) fails MisplacedSpan { index: 2 }
}

test "a section that only touches the columns isn't under them" {
  sections = place([span(0, 5), span(5, 9), span(9, 12), span(12, 20)])
  expect under(sections, Interval(5, 12)) == sections[1..3]
  expect under(sections, Interval(4, 13)) == sections
  expect under(sections, Interval(20, 30)).is_empty()
}
