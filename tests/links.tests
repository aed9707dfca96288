import underlines { Direction, Link, LinkAnchor, RefusedLine, ShortBuffer, Span, Style }
import ./helpers/builders { block, common_wave, dotted, solid }
import ./helpers/link_fixtures { drawn_at, first, link_page, runs, second, text_line }
import ./helpers/measures { piece_bounds }

test "a line avoids the ink of the other lines" {
  link = Link([block(60, 14, 2, 16)], [first, [], second])
  expect link.lines.map(piece_bounds) == [[(40, 59), (63, 100)], [], [(0, 40)]]
}

test "boxes may touch, but not share a pixel" {
  expect Link([], [first, text_line(0, 40, 11)]) succeeds
  expect Link([], [first, text_line(0, 41, 12)]) succeeds
  expect Link([], [first, text_line(0, 41, 11)]) fails RefusedLine { line: 1, fault: :overlap }
}

test "a box holds the space between its spans, and all the rows of a wave" {
  apart = text_line(0, 10, 0) + text_line(90, 100, 10, common_wave)
  expect Link([], [apart, text_line(50, 51, 16)]) succeeds
  expect Link([], [apart, text_line(50, 51, 15)]) fails RefusedLine { line: 1, fault: :overlap }
}

test "a line's box is there even if it has no piece" {
  too_short = text_line(40, 100, 10, Style { ..solid, min_length: 61 })
  expect Link([], [too_short, first]) fails RefusedLine { line: 1, fault: :overlap }
}

test "an inset doesn't shrink a box" {
  inset = Style { ..solid, inset: each(5, 65_535) }
  lines = [text_line(40, 100, 10, inset), text_line(0, 41, 11, inset)]
  expect Link([], lines) fails RefusedLine { line: 1, fault: :overlap }
}

test "an empty span adds nothing to a box" {
  expect Link([], [text_line(0, 0, 30) + first, second, text_line(50, 50, 10)]) succeeds
}

test "a line may lie between earlier ones, but not on any of them" {
  expect Link([], [first, second, text_line(0, 100, 20)]) succeeds
  expect Link([], [first, second, [], text_line(99, 121, 9)]) fails RefusedLine {
    line: 3,
    fault: :overlap,
  }
}

test "a refusal names the first line that has a fault, and says which" {
  misplaced: List<Span> = second + second
  expect Link([], [first, misplaced, first]) fails RefusedLine {
    line: 1,
    fault: :misplaced_span(1),
  }

  expect Link([], [first, first, misplaced]) fails RefusedLine { line: 1, fault: :overlap }
  expect Link([], [second, misplaced]) fails RefusedLine { line: 1, fault: :misplaced_span(1) }
}

test "a refusal reads as a sentence" {
  expect "{RefusedLine { line: 1, fault: :overlap }}" == "line 1 overlaps an earlier line"
  expect "{RefusedLine { line: 2, fault: :misplaced_span(1) }}"
    == "in line 2, span 1 is backward, or starts before the previous one ends"
}

// Returns what shows of the lines on baselines 10 and 30.
fn shown(link: Link, progress: F64) -> List<List<(Int, Int)>> {
  pixels = drawn_at(link, progress)
  [runs(pixels, 13), runs(pixels, 33)]
}

test "the lines share one progress, in either direction, and a line with no spans takes none" {
  lines = each([first, second][..], [first, [], second][..])
  expect shown(Link([], lines), 0.3) == [[(40, 70)], []]
  expect shown(Link([], lines), 0.75) == [[(40, 100)], [(0, 15)]]
  expect shown(Link([], lines, :right_to_left), 0.75) == [[(40, 100)], [(25, 40)]]
  expect shown(Link([], lines, from: :end), 0.5) == [[(90, 100)], [(0, 40)]]
}

test "the middle column of an odd length belongs to the later half, and halves round up" {
  lines = [first, text_line(0, 41, 30)]
  expect shown(Link([], lines, from: :middle), 0.5) == [[(65, 100)], [(0, 16)]]
  expect shown(Link([], lines, :right_to_left, :middle), 0.5) == [[(40, 75)], [(25, 41)]]
}

test "a line gives the track its gaps, but not what's beyond its outermost pieces" {
  // The pieces are 50 to 58 and 63 to 99, so the track is 90 long.
  link = Link([block(40, 12, 9, 1), block(60, 14, 2, 16)], [first, second])
  expect shown(link, 0.2) == [[(50, 59), (63, 68)], []]
}

test "a dot shows just when its leftmost column does" {
  dots = text_line(0, 40, 30, dotted)
  expect shown(Link([], [dots]), 0.3)[1] == [(0, 4), (6, 10)]
  expect shown(Link([], [dots]), 0.325)[1] == [(0, 4), (6, 10), (12, 16)]
  expect shown(Link([], [dots], :right_to_left), 0.075)[1] == []
  expect shown(Link([], [dots], :right_to_left), 0.1)[1] == [(36, 40)]
}

test "progress may overshoot" {
  link = Link([], [first, second], each(Direction.all), each(LinkAnchor.all))
  expect shown(link, each(0.0, -0.5, -F64.infinity())) == [[], []]
  expect shown(link, each(1.0, 1.3, F64.infinity())) == [[(40, 100)], [(0, 40)]]
}

test "a link isn't drawn in too short a buffer" {
  var pixels = List.filled(link_page.buffer_size() - 1, u32(0))
  expect Link([], [first]).draw(edit pixels, link_page) fails ShortBuffer { .. }
  expect pixels.all(pixel => pixel == 0)
}

test "a link with no lines draws nothing" {
  expect drawn_at(Link([], []), 1.0).all(pixel => pixel == 0)
}
