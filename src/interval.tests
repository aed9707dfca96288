fn left_of_ten(blocked: [(Int, Int)]) -> List<(Int, Int)> {
  parts = Interval(0, 10).without(blocked.map(((start, end)) => Interval(start, end)))
  parts.map(part => (part.start, part.end))
}

test "blocks may be unsorted, nested, touching or outside" {
  expect left_of_ten([]) == [(0, 10)]
  expect left_of_ten([(7, 8), (2, 4)]) == [(0, 2), (4, 7), (8, 10)]
  expect left_of_ten([(1, 9), (3, 4)]) == [(0, 1), (9, 10)]
  expect left_of_ten([(2, 4), (4, 6)]) == [(0, 2), (6, 10)]
  expect left_of_ten([(-5, 1), (9, 20), (30, 40)]) == [(1, 9)]
  expect left_of_ten([(0, 10)]).is_empty()
}

test "an empty block doesn't split a stretch" { expect left_of_ten([(5, 5), (8, 2)]) == [(0, 10)] }
