// The lines and the page that the tests of links and hovers share.

import underlines { Frame, Link, Span, Style }
import ./builders { solid }
import ./pictures { blank }

// Returns a line of a link that has one span.
pub fn text_line(left: Int, right: Int, baseline: Int, style: Style = solid) -> List<Span> {
  [Span { left, right, baseline, style }]
}

// The two lines of a link that wraps. They have the rows 12 and 13, and 32 and 33.
pub const first = text_line(40, 100, 10)
pub const second = text_line(0, 40, 30)

// Holds all of any link in the tests.
pub const link_page = Frame(0, 0, 110, 40)

pub fn drawn_at(link: Link, progress: F64) -> List<u32> {
  var pixels = blank(link_page)
  link.draw(edit pixels, link_page, progress)
  pixels
}

// Returns the start and the end of each run that's painted in row y of `link_page`.
pub fn runs(pixels: [u32], y: Int) -> List<(Int, Int)> {
  var found = List<(Int, Int)>()
  for x, pixel in pixels.chunk(y, link_page.width) {
    if pixel == 0 { continue }
    if edit found.last() is some(last) and last.1 == x {
      last.1 = x + 1
    } else {
      found.push((x, x + 1))
    }
  }

  found
}
