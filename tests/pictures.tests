// Helpers for drawing a line and looking at the result. As in a Span or an Interval, each range of
// columns or rows stops just before its end.

import underlines { Frame, Glyph, Link, Span, Style, Underline }

const full_ink = [u8(255); 256]

// Returns a glyph that's a filled rectangle.
pub fn block(left: Int, top: Int, width: Int, height: Int) -> Glyph {
  Glyph(Frame(left, top, width, height), full_ink)
}

pub fn span(left: Int, right: Int, style: Style) -> Span {
  Span { left, right, baseline: 0, style }
}

pub fn piece_bounds(line: Underline) -> List<(Int, Int)> {
  line.pieces.map(piece => (piece.start, piece.end))
}

// Draws the line on a transparent background.
pub fn drawn(line: Underline, frame: Frame) -> List<u32> {
  var pixels = List.filled(frame.buffer_size(), u32(0))
  line.draw(edit pixels, frame)
  pixels
}

// Shows each pixel's alpha as a digit from 1 to 9, with . for none and # for full.
pub fn sketch(pixels: [u32], frame: Frame) -> Text {
  pixels.chunks(frame.stride).map(row => row.map(pixel => shade(pixel >> 24)).join("")).join("\n")
}

pub fn picture(line: Underline, frame: Frame) -> Text { sketch(drawn(line, frame), frame) }

fn shade(alpha: u32) -> Text {
  if alpha == 0 { "." } else if alpha == 255 { "#" } else { "{1 + alpha * 9 / 255}" }
}

// The style of the links in the tests. On baseline 10, its rows are 12 and 13.
pub const link_style = Style { offset: 2, thickness: 2, clearance: 1, ends: :flat }

// Returns a line of a link that has one span.
pub fn text_line(left: Int, right: Int, baseline: Int, style: Style = link_style) -> List<Span> {
  [Span { left, right, baseline, style }]
}

// Holds all of any link in the tests.
pub const link_page = Frame(0, 0, 110, 40)

pub fn drawn_at(link: Link, progress: F64) -> List<u32> {
  var pixels = List.filled(link_page.buffer_size(), u32(0))
  link.draw(edit pixels, link_page, progress)
  pixels
}

// Returns the start and the end of each run that's painted in row y of `link_page`.
pub fn runs(pixels: [u32], y: Int) -> List<(Int, Int)> {
  var found = List<(Int, Int)>()
  for x, pixel in pixels.chunk(y, link_page.width) {
    if pixel == 0 { continue }
    if edit found.last() is some(last) and last.1 == x {
      last.1 = x + 1
    } else {
      found.push((x, x + 1))
    }
  }

  found
}

// Returns the rows of column x that are covered at least half as much as its fullest pixel.
pub fn strong_rows(pixels: [u32], frame: Frame, x: Int) -> List<Int> {
  alphas = List.filled_by(frame.height, row => pixels[frame.index(x, frame.top + row)] >> 24)
  fullest = alphas.max() else 0
  rows = List.filled_by(frame.height, row => frame.top + row)
  rows.filter(y => fullest > 0 and 2 * alphas[y - frame.top] >= fullest)
}

// Says whether a strong pixel of column x touches one of the column before, by a side or a corner.
pub fn is_unbroken_at(pixels: [u32], frame: Frame, x: Int) -> Bool {
  before = strong_rows(pixels, frame, x - 1)
  strong_rows(pixels, frame, x).any(y => before.any(other => (y - other).abs() <= 1))
}

// Returns how many separate marks there are, if pixels that touch by a side or a corner are one.
pub fn mark_count(pixels: [u32], frame: Frame) -> Int {
  var left = copy pixels, count = 0
  while left.find_where(pixel => pixel != 0) is some(first) {
    var waiting: List<Int> = [first]
    count += 1
    while waiting.pop() is some(at) {
      if replace(edit left[at], 0) == 0 { continue }
      (x, y) = (at % frame.width, at / frame.width)
      for row in max(y - 1, 0)..min(y + 2, frame.height) {
        for column in max(x - 1, 0)..min(x + 2, frame.width) {
          waiting.push(row * frame.width + column)
        }
      }
    }
  }

  count
}
