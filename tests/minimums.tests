// Which pieces are too short to draw, and what's left of one whose spans have different minimums.

import underlines { Frame, Span, Style, Underline }
import ./helpers/builders { block, common_wave, dotted, solid, span }
import ./helpers/measures { piece_bounds }
import ./helpers/pictures { drawn, picture }

const rounded = Style { ..solid, ends: :round }

fn with_minimum(left: Int, right: Int, min_length: Int, style: Style = rounded) -> Span {
  span(left, right, Style { ..style, min_length })
}

test "a piece of exactly the minimum is kept, and a shorter one isn't" {
  stems = [block(6, 0, 1, 5), block(14, 0, 1, 5)]
  line = Underline(stems, [with_minimum(0, 30, 4, Style { ..solid, clearance: 2 })])
  expect piece_bounds(line) == [(0, 4), (17, 30)]
}

test "a piece is measured across the spans that it joins, against the larger minimum" {
  first = with_minimum(0, 3, 5, solid)
  expect piece_bounds(Underline([], [first, span(3, 6, solid)])) == [(0, 6)]
  expect Underline([], [first, with_minimum(3, 6, 7, solid)]).pieces.is_empty()
}

test "a neighbor's minimum only takes the neighbor's columns" {
  first = with_minimum(0, 40, 4)
  line = Underline([block(42, -10, 2, 25)], [first, with_minimum(40, 100, 50)])
  expect piece_bounds(line) == [(0, 40), (45, 100)]
  expect drawn(line, Frame(0, 0, 45, 6)) == drawn(Underline([], [first]), Frame(0, 0, 45, 6))
}

test "what's left of a piece is measured again" {
  (minimum, end) = each((35, 10), (30, 30))
  spans = [with_minimum(0, 10, 4), with_minimum(10, 30, minimum), with_minimum(30, 40, 50)]
  expect piece_bounds(Underline([], spans)) == [(0, end)]
}

test "the minimum is measured from the first dot to the last" {
  small_dots = Style { ..dotted, offset: 0, thickness: 3, clearance: 0 }
  line = Underline([block(7, 0, 1, 3)], [with_minimum(0, 20, 4, small_dots)])
  expect piece_bounds(line) == [(10, 18)]
}

test "a dot that has a column of a span that's left out goes whole" {
  line = Underline([], [with_minimum(0, 20, 4, dotted), with_minimum(20, 30, 50, dotted)])
  expect piece_bounds(line) == [(0, 16)]
  expect picture(line, Frame(0, 3, 24, 1)) == "9##9..9##9..9##9........"
}

test "a span that's left out between two dots parts them, and costs neither" {
  spans = [span(0, 4, dotted), with_minimum(4, 6, 50, dotted), span(6, 16, dotted)]
  expect piece_bounds(Underline([], spans)) == [(0, 4), (6, 16)]
}

test "a span that's left out doesn't shift the wave after it" {
  spans = [
    span(0, 30, common_wave),
    with_minimum(30, 40, 200, common_wave),
    span(40, 100, common_wave),
  ]
  line = Underline([], spans)
  expect piece_bounds(line) == [(0, 30), (40, 100)]

  whole = Underline([], [span(0, 100, common_wave)])
  for frame in [Frame(0, 0, 30, 10), Frame(40, 0, 60, 10)] {
    expect drawn(line, frame) == drawn(whole, frame)
  }
}

// Returns the pieces of a line in the columns 0 to 99 that has an inset of 5.
fn inset_pieces(min_length: Int, style: Style) -> List<(Int, Int)> {
  piece_bounds(Underline([], [with_minimum(0, 100, min_length, Style { ..style, inset: 5 })]))
}

test "a piece that an inset leaves shorter than the minimum goes" {
  style = each(solid, rounded)
  expect inset_pieces(90, style) == [(5, 95)]
  expect inset_pieces(each(91, 95), style) == []

  // These dots have 90 columns of room, but only reach across 88.
  expect inset_pieces(88, dotted) == [(6, 94)]
  expect inset_pieces(89, dotted) == []
}

test "a span's minimum costs no other span a column, whether or not an inset covers it" {
  style = each(solid, rounded)
  strict = with_minimum(0, 4, 200, Style { ..style, inset: each(0, 3, 4) })
  expect piece_bounds(Underline([], [strict, span(4, 100, style)])) == [(4, 100)]
}
