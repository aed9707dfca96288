import underlines { Color, Dots, Frame, Style, Underline }
import ./helpers/builders { block, span }
import ./helpers/pictures { drawn, picture }

const small_dots = Style {
  pattern: :dotted(Dots { gap: 2 }),
  offset: 0,
  thickness: 3,
  clearance: 0,
}

test "a dot that ink grazes is skipped, and the others stay where they were" {
  line = Underline([block(7, 0, 1, 3)], [span(0, 18, small_dots)])
  expect picture(line, Frame(0, 0, 18, 3)) == """
    595.......595..595
    ###.......###..###
    595.......595..595
    """
}

test "a dot that doesn't fit at the end is skipped" {
  expect picture(Underline([], [span(0, 7, small_dots)]), Frame(0, 1, 8, 1)) == "###....."
}

test "a dot that lies across a border has the first span's color" {
  invisible = Style { ..small_dots, color: Color(0, 0, 0, 0) }
  frame = Frame(0, 0, 14, 3)
  line = Underline([], [span(0, 6, small_dots), span(6, 14, invisible)])
  expect drawn(line, frame) == drawn(Underline([], [span(0, 8, small_dots)]), frame)
}

test "dots of a new size keep their distance from the last of the old" {
  small = Style { ..small_dots, offset: 1, thickness: 1 }
  line = Underline([], [span(0, 8, small_dots), span(8, 15, small)])
  expect picture(line, Frame(0, 1, 15, 1)) == "###..###..8..8."
}

test "closely spaced dots don't fill the gap after a widely spaced one" {
  dense = Style { ..small_dots, pattern: :dotted(Dots { gap: 1 }), offset: 1, thickness: 1 }
  line = Underline([], [span(0, 3, small_dots), span(3, 8, dense)])
  expect picture(line, Frame(0, 1, 8, 1)) == "###..8.8"
}

test "a frame shows its part of a dot that starts outside it" {
  expect picture(Underline([], [span(0, 18, small_dots)]), Frame(1, 1, 6, 1)) == "##..##"
}
