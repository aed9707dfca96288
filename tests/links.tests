import underlines { Link, RefusedLine, Span, Style, Wave }
import ./pictures { block, link_style, piece_bounds, text_line }

const first = text_line(40, 99, 10)
const second = text_line(0, 39, 30)

test "a line avoids the ink of the other lines" {
  link = Link([block(60, 14, 2, 16)], [first, [], second])
  expect link.lines.map(piece_bounds) == [[(40, 59), (63, 100)], [], [(0, 40)]]
}

test "boxes may touch, but not share a pixel" {
  expect Link([], [first, text_line(0, 39, 11)]) succeeds
  expect Link([], [first, text_line(0, 40, 12)]) succeeds
  expect Link([], [first, text_line(0, 40, 11)]) fails RefusedLine { line: 1, fault: :overlap }
}

test "a box holds the space between its spans, and all the rows of a wave" {
  wavy = Style { ..link_style, pattern: :wavy(Wave { amplitude: 2, wavelength: 16 }) }
  apart = text_line(0, 9, 0) + text_line(90, 99, 10, wavy)
  expect Link([], [apart, text_line(50, 50, 16)]) succeeds
  expect Link([], [apart, text_line(50, 50, 15)]) fails RefusedLine { line: 1, fault: :overlap }
}

test "a line's box is there even if it has no piece" {
  too_short = text_line(40, 99, 10, Style { ..link_style, min_length: 61 })
  expect Link([], [too_short, first]) fails RefusedLine { line: 1, fault: :overlap }
}

test "an empty span adds nothing to a box" {
  expect Link([], [text_line(0, -1, 30) + first, second, text_line(50, 49, 10)]) succeeds
}

test "a line may lie between earlier ones, but not on any of them" {
  expect Link([], [first, second, text_line(0, 99, 20)]) succeeds
  expect Link([], [first, second, [], text_line(99, 120, 9)]) fails RefusedLine {
    line: 3,
    fault: :overlap,
  }
}

test "a refusal names the first line that has a fault, and says which" {
  misplaced: List<Span> = second + second
  expect Link([], [first, misplaced, first]) fails RefusedLine {
    line: 1,
    fault: :misplaced_span(1),
  }

  expect Link([], [first, first, misplaced]) fails RefusedLine { line: 1, fault: :overlap }
  expect Link([], [second, misplaced]) fails RefusedLine { line: 1, fault: :misplaced_span(1) }
}

test "a refusal reads as a sentence" {
  expect "{RefusedLine { line: 1, fault: :overlap }}" == "line 1 overlaps an earlier line"
  expect "{RefusedLine { line: 2, fault: :misplaced_span(1) }}"
    == "in line 2, span 1 is backward, or starts before the previous one ends"
}
