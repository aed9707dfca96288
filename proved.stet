// The promises of SPEC.md that take several calls, proved of the calls that a user would make.

import ./src/frame as frames
import ./src/sections
import ./underlines { Frame, Glyph, Span, Underline }

// An underline never comes within the requested clearance of letter ink.
pub fn draws_clear_of_ink(glyphs: [Glyph], spans: [Span], edit pixels: [u32], frame: Frame) {
  claim if succeeds { is_clear_of_ink(old pixels, pixels, frame, glyphs, spans) }

  Underline(glyphs, spans).draw(edit pixels, frame)
  proof sections.spans_are_apart(spans)
  proof frames.positions_are_in_rows(frame)
}

// Says whether each pixel that has changed is in a span, and that span's clearance from all ink.
spec fn is_clear_of_ink(
  before: [u32],
  after: [u32],
  frame: Frame,
  glyphs: [Glyph],
  spans: [Span],
) -> Bool {
  every row in 0..frame.height {
    every column in 0..frame.width {
      (x, y, at) = (frame.left + column, frame.top + row, row * frame.stride + column)
      if after.get(at) != before.get(at) {
        (any span in spans { span.left <= x < span.right }) and every span in spans {
          if span.left <= x < span.right {
            every glyph in glyphs { not glyph.is_near(x, y, span.style.clearance) }
          }
        }
      }
    }
  }
}
