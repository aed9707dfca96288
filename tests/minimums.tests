// Pieces that run through spans with different minimums.

import underlines { Frame, Span, Style, Underline }
import ./helpers/builders { block, dotted, solid, span }
import ./helpers/measures { piece_bounds }
import ./helpers/pictures { drawn, picture }

const rounded = Style { ..solid, ends: :round }

fn with_minimum(left: Int, right: Int, min_length: Int, style: Style = rounded) -> Span {
  span(left, right, Style { ..style, min_length })
}

test "a neighbor's minimum only takes the neighbor's columns" {
  first = with_minimum(0, 40, 4)
  line = Underline([block(42, -10, 2, 25)], [first, with_minimum(40, 100, 50)])
  expect piece_bounds(line) == [(0, 40), (45, 100)]
  expect drawn(line, Frame(0, 0, 45, 6)) == drawn(Underline([], [first]), Frame(0, 0, 45, 6))
}

test "what's left of a piece is measured again" {
  (minimum, end) = each((35, 10), (30, 30))
  spans = [with_minimum(0, 10, 4), with_minimum(10, 30, minimum), with_minimum(30, 40, 50)]
  expect piece_bounds(Underline([], spans)) == [(0, end)]
}

test "a dot that has a column of a span that's left out goes whole" {
  line = Underline([], [with_minimum(0, 20, 4, dotted), with_minimum(20, 30, 50, dotted)])
  expect piece_bounds(line) == [(0, 16)]
  expect picture(line, Frame(0, 3, 24, 1)) == "9##9..9##9..9##9........"
}

test "a span that's left out between two dots parts them, and costs neither" {
  spans = [span(0, 4, dotted), with_minimum(4, 6, 50, dotted), span(6, 16, dotted)]
  expect piece_bounds(Underline([], spans)) == [(0, 4), (6, 16)]
}

test "the minimum is measured after the insets" {
  strict = with_minimum(0, 4, 200, Style { ..rounded, inset: each(0, 4) })
  expect piece_bounds(Underline([], [strict, span(4, 100, rounded)])) == [(4, 100)]
  expect Underline([], [with_minimum(0, 100, 95, Style { ..rounded, inset: 5 })]).pieces.is_empty()
}
