// Checks that a step costs about as much as it shows or hides, and a hover as much as its
// underline.

import tasks { Limits }
import underlines { Direction, Frame, Hover, Link, Span }
import ./helpers/link_fixtures { text_line }
import ./helpers/pictures { blank }

const count = 100_000

// Takes `count` steps in and as many out, and returns how many rectangles they gave. If each step
// went through every line, span or pixel, that would take many times the limit.
fn hover_in_and_out(lines: [List<Span>], frame: Frame, progress_at: fn(Int) -> F64) -> Int {
  tasks.isolated(Limits { cpu: :total(5s) }, () => {
    var hover = Hover(Link([], lines), frame), pixels = blank(frame)
    var total = 0
    for step in 1..=2 * count { total += hover.step(edit pixels, progress_at(step)).size }
    total
  })
}

fn evenly(step: Int) -> F64 { F64(count - (count - step).abs()) / F64(count) }

test "a step doesn't pay for the other lines" {
  lines = List.filled_by(count, i => text_line(0, 1, 2 * i))
  expect hover_in_and_out(lines, Frame(0, 2, 1, 2 * count), evenly) == 2 * count
}

test "a step doesn't pay for the rest of its line, in one span or many" {
  spans = each(text_line(0, count, 0), List.filled_by(count, x => text_line(x, x + 1, 0)).flatten())
  expect hover_in_and_out([spans], Frame(0, 0, count, 10), evenly) == 2 * count
}

test "a step doesn't pay for the lines with no piece that it passes" {
  var lines = List.filled(count, List<Span>())
  lines[0] = text_line(0, 1, 0)
  lines[count - 1] = text_line(1, 2, 0)
  expect hover_in_and_out(lines, Frame(0, 2, 2, 2), step => F64(step % 2)) == 4 * count
}

const highest = (1 << 31) - 1
const small = Limits { cpu: :total(1s), memory: 1 << 20 }

test "a hover doesn't store the page, or the empty part of a line's box" {
  corners = text_line(0, 100, 0) + text_line(highest - 100, highest, highest - 10)
  expect tasks.isolated(small, () => {
    _ = Hover(Link([], [corners]), Frame(0, 0, highest, highest))
  }) succeeds
}

test "lines may cross the whole page, and a hover only stores what's in its frame" {
  lines = List.filled_by(3, i => text_line(-highest - 1, highest, 10 * i))
  link = Link([], lines, each(Direction.all), :middle)
  expect tasks.isolated(small, () => {
    var hover = Hover(link, Frame(-5, 0, 10, 30)), pixels = List.filled(300, u32(0))
    [0.5, 1.0, 0.0].map(progress => {
      _ = hover.step(edit pixels, progress)
      pixels.count(pixel => pixel != 0)
    })
  }) == [20, 60, 0]
}
