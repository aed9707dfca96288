// The promises of SPEC.md that take several calls, proved of the calls that a user would make.

import ./src/frame as frames
import ./src/sections
import ./src/style { is_inset }
import ./underlines {
  Anchor, Direction, Frame, Glyph, Hover, Link, LinkAnchor, Progress, Reveal, Span, Underline,
}

// An underline never comes within the requested clearance of letter ink, or into an inset.
pub fn draws_clear_of_ink(glyphs: [Glyph], spans: [Span], edit pixels: [u32], frame: Frame) {
  claim if succeeds { is_clear_of_ink(old pixels, pixels, frame, glyphs, spans) }
  claim if succeeds { leaves_insets_bare(old pixels, pixels, frame, spans) }

  Underline(glyphs, spans).draw(edit pixels, frame)
  proof sections.spans_are_apart(spans)

  // This ties the buffer's rows and columns to the page's.
  proof frames.positions_are_in_rows(frame)
}

// Nor does it at any stage of a reveal.
pub fn reveals_clear_of_ink(
  glyphs: [Glyph],
  spans: [Span],
  from: Anchor,
  stages: [Progress],
  edit pixels: [u32],
  frame: Frame,
) {
  claim if succeeds { is_clear_of_ink(old pixels, pixels, frame, glyphs, spans) }
  claim if succeeds { leaves_insets_bare(old pixels, pixels, frame, spans) }

  _ = reveal_in_stages(Underline(glyphs, spans), from, stages, edit pixels, frame)
  proof sections.spans_are_apart(spans)
  proof frames.positions_are_in_rows(frame)
}

// Revealing a line in stages ends with exactly the same pixels as drawing it once.
pub fn reveal_ends_as_one_draw(
  line: Underline,
  from: Anchor,
  stages: [Progress],
  backdrop: [u32],
  frame: Frame,
) -> Bool {
  claim if backdrop.size >= frame.buffer_size() { succeeds and result }

  var once = copy backdrop, staged = copy backdrop
  line.draw(edit once, frame)
  var animation = reveal_in_stages(line, from, stages, edit staged, frame)
  animation.advance(edit staged, frame, 1.0)
  staged == once
}

fn reveal_in_stages(
  line: Underline,
  from: Anchor,
  stages: [Progress],
  edit pixels: [u32],
  frame: Frame,
) -> Reveal {
  claim if pixels.size >= frame.buffer_size() { succeeds }
  claim if succeeds { result.has_shown(line, old pixels, pixels, frame) }

  var animation = Reveal(line, from)
  for progress in stages {
    // The pixels depend on how much is shown, and not on the stages that led there.
    invariant animation.has_shown(line, old pixels, pixels, frame)

    animation.advance(edit pixels, frame, progress)
  }

  animation
}

// After any steps, forward or back, the page is exactly as if the link had been drawn once at the
// last progress.
pub fn hover_ends_as_one_draw(
  link: Link,
  steps: [Progress],
  last: Progress,
  backdrop: [u32],
  frame: Frame,
) -> Bool {
  claim if backdrop.size >= frame.buffer_size() { succeeds and result }

  var once = copy backdrop, stepped = copy backdrop, hover = Hover(link, frame)
  link.draw(edit once, frame, last)
  for progress in steps {
    // The pixels depend on how much is shown, and not on the steps that led there.
    invariant hover.has_shown(link, backdrop, stepped, frame)

    _ = hover.step(edit stepped, progress)
  }

  _ = hover.step(edit stepped, last)
  stepped == once
}

// So this holds after any steps too: no line comes within its clearance of any line's ink, or into
// its own insets.
pub fn link_draws_clear_of_ink(
  glyphs: [Glyph],
  lines: [List<Span>],
  direction: Direction,
  from: LinkAnchor,
  progress: Progress,
  edit pixels: [u32],
  frame: Frame,
) {
  claim if succeeds {
    every row in 0..frame.height {
      every column in 0..frame.width {
        at = row * frame.stride + column
        if pixels.get(at) != (old pixels).get(at) {
          any spans in lines {
            is_clear_in_line(glyphs, spans, frame.left + column, frame.top + row)
              and not is_inset(spans, frame.left + column)
          }
        }
      }
    }
  }

  link = Link(glyphs, lines, direction, from)
  link.draw(edit pixels, frame, progress)
  proof frames.positions_are_in_rows(frame)
}

// Says whether the pixel is in the line's columns and rows, and its span's clearance from all ink.
spec fn is_clear_in_line(glyphs: [Glyph], spans: [Span], x: Int, y: Int) -> Bool {
  (any span in spans { span.left < span.right and span.rows().has(y) }) and any span in spans {
    span.left <= x < span.right
      and every glyph in glyphs { not glyph.is_near(x, y, span.style.clearance) }
  }
}

// Says whether each pixel that has changed is in a span, and that span's clearance from all ink.
spec fn is_clear_of_ink(
  before: [u32],
  after: [u32],
  frame: Frame,
  glyphs: [Glyph],
  spans: [Span],
) -> Bool {
  every row in 0..frame.height {
    every column in 0..frame.width {
      (x, y, at) = (frame.left + column, frame.top + row, row * frame.stride + column)
      if after.get(at) != before.get(at) {
        (any span in spans { span.left <= x < span.right }) and every span in spans {
          if span.left <= x < span.right {
            every glyph in glyphs { not glyph.is_near(x, y, span.style.clearance) }
          }
        }
      }
    }
  }
}

// Says whether every pixel in the columns of the line's insets is as it was.
spec fn leaves_insets_bare(before: [u32], after: [u32], frame: Frame, spans: [Span]) -> Bool {
  every row in 0..frame.height {
    every column in 0..frame.width {
      at = row * frame.stride + column
      if is_inset(spans, frame.left + column) { after.get(at) == before.get(at) }
    }
  }
}
