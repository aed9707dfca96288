// Draws solid, dotted and wavy text decorations, with gaps where letter ink crosses them.
//
// Make an Underline from a run's glyphs and spans, and then draw it as often as you need to. For a
// link that wraps, or a hover that can go back, make a Link and a Hover.

pub module

import ./src/color
import ./src/frame as frames
import ./src/glides { with_glides }
import ./src/growth
import ./src/ink
import ./src/interval
import ./src/joins { Join, find_joins }
import ./src/pieces { find_pieces, fits_line, is_clear, loses_nothing }
import ./src/rectangle
import ./src/reveals { Sweep }
import ./src/sections { Section }
import ./src/shapes
import ./src/stamps { Backdrop, Sheet, two_windows_paint_as_one }
import ./src/style
import ./src/tracks { Change, Track }

part src/hovers, src/links, src/proofs/links, src/proofs/underlines

pub type Anchor = reveals.Anchor
pub type Color = color.Color
pub type Coordinate = frames.Coordinate
pub type Dimension = frames.Dimension
pub type Direction = tracks.Direction
pub type Dots = style.Dots
pub type Ends = style.Ends
pub type Frame = frames.Frame
pub type Glyph = ink.Glyph
pub type Interval = interval.Interval
pub type MisplacedSpan = sections.MisplacedSpan
pub type Pattern = style.Pattern
pub type Progress = growth.Progress
pub type Rectangle = rectangle.Rectangle
pub type ShortBuffer = frames.ShortBuffer
pub type Span = style.Span
pub type Style = style.Style
pub type Thickness = style.Thickness
pub type Wave = style.Wave
pub type Wavelength = style.Wavelength

// Whether a link's underline grows from its `:start`, its `:middle` or its `:end`.
pub type LinkAnchor = growth.Origin

// The decoration of one run of text, ready to draw. It doesn't hold on to the glyphs.
pub type Underline {
  // The columns of each piece that's drawn, from left to right.
  pub readonly pieces: List<Interval>,
  sheet: Sheet,
}
  claim interval.are_in_order(@pieces)
  claim stamps.go_rightward(@sheet.stamps)

// Says whether drawing or revealing the line can change the pixel (x, y) of the page.
pub spec fn Underline.may_paint(self, x: Int, y: Int) -> Bool {
  any stamp in @sheet.stamps { stamp.has(x, y) }
}

// Says whether two buffers are the same, apart from the frame's pixels that the line may paint.
spec fn Underline.accounts_for(self, before: [u32], after: [u32], frame: Frame) -> Bool {
  before.size == after.size and every at, pixel in after {
    (x, y) = (frames.column_at(frame, at), frames.row_at(frame, at))
    pixel == before[at] or (@may_paint(x, y) and x < frame.columns().end and y < frame.rows().end)
  }
}

// Says whether `pixels` is the whole line over `backdrop`.
pub spec fn Underline.is_drawn(self, backdrop: [u32], pixels: [u32], frame: Frame) -> Bool {
  @sheet.is_painted(@columns(), frame, backdrop, pixels)
}

// Says whether the pixel is in a span, and keeps that span's clearance from all ink. Only a wave
// can leave its span's rows, as it does in a glide.
spec fn is_fit_to_paint(glyphs: [Glyph], spans: [Span], x: Int, y: Int) -> Bool {
  any span in spans {
    span.left <= x < span.right
      and (span.rows().has(y) or span.style.pattern is :wavy(_))
      and every glyph in glyphs { not glyph.is_near(x, y, span.style.clearance) }
  }
}

spec fn has_row(spans: [Span], y: Int) -> Bool {
  any span in spans { span.left < span.right and span.rows().has(y) }
}

// Says whether paint stays within the pieces and the spans, and clear of ink. Even in a glide, it
// has to stay within rows that the nonempty spans have.
spec fn Underline.paints_safely(self, glyphs: [Glyph], spans: [Span]) -> Bool {
  every x: Int {
    every y: Int {
      if @may_paint(x, y) {
        interval.covers(@pieces, x) and is_fit_to_paint(glyphs, spans, x, y) and has_row(spans, y)
      }
    }
  }
}

// Says whether each piece is as long as the minimum of each span that it runs through.
spec fn are_long_enough(pieces: [Interval], spans: [Span]) -> Bool {
  every piece in pieces {
    every span in spans {
      if piece.overlaps(Interval(span.left, span.right)) {
        piece.end - piece.start >= span.style.min_length
      }
    }
  }
}

// Lays out a line along `spans` that avoids the ink of `glyphs`, which may be in any order. Fails
// with MisplacedSpan unless the spans go from left to right without overlapping.
pub fn Underline.new(glyphs: [Glyph], spans: [Span]) -> Underline fails MisplacedSpan {
  claim succeeds == sections.go_rightward(spans)
  claim if succeeds { result.paints_safely(glyphs, spans) }
  claim if succeeds { are_long_enough(result.pieces, spans) }

  // No piece, and so no paint, is in an inset's columns.
  claim if succeeds {
    every x: Int {
      if interval.covers(result.pieces, x) { not style.is_inset(spans, x) }
    }
  }

  // A clear stretch between the insets that meets its own spans' minimums is drawn. Only a span's
  // own rows and clearance decide which of its columns are blocked, so a glide never costs one.
  claim if succeeds and sections.place(spans) returns placed {
    every section in placed {
      (any span in spans { section.is_from(span) and section.band == span.rows() })
        and loses_nothing(result.pieces, section, placed, glyphs, style.between_insets(spans))
    }
  }

  // Each piece is stamped within its band.
  claim if succeeds
      and sections.place(spans) returns placed
      and with_glides(placed, glyphs) returns parts {
    every stamp in result.sheet.stamps { shapes.stays_within(stamp, parts, result.pieces) }
  }

  line = sections.place(spans)
  pieces = find_pieces(line, glyphs, style.between_insets(spans))
  parts = with_glides(line, glyphs)
  joins = find_joins(parts)
  uncut = uncut_pieces(line, joins, glyphs) else pieces
  sheet = shapes.sheet_for(parts, joins, pieces, uncut)

  proof pieces_are_long_enough(pieces, line, spans)
  proof bands_are_fit_to_paint(pieces, parts, line, glyphs, spans)
  Underline { sheet, pieces }
}

// Joins are shaped as if there were no inset, so this returns the pieces that there would be then.
// It returns none, and spares a second pass over the glyphs, if the line has no join or no inset.
fn uncut_pieces(line: [Section], joins: [Join], glyphs: [Glyph]) -> List<Interval>? {
  proved require sections.is_chain(line), sections.is_in_order(line)
  proved require line.is_empty() or line[0].stroke == 0

  if joins.is_empty() or line.all(section => section.style.inset == 0) { return none }
  find_pieces(line, glyphs, interval.all_columns)
}

// Returns the columns from the start of the first piece to the end of the last.
fn Underline.columns(self) -> Interval {
  claim every piece in @pieces { result.start <= piece.start and piece.end <= result.end }

  first = @pieces.first() else return Interval(0, 0)
  first.hull(@pieces[@pieces.size - 1])
}

// Blends the line over `pixels`, which are 0xAARRGGBB with premultiplied alpha, and hold the part
// of the page that `frame` describes. Fails with ShortBuffer if there are too few of them.
pub fn Underline.draw(self, edit pixels: [u32], frame: Frame) fails ShortBuffer {
  claim fails == (pixels.size < frame.buffer_size())
  claim if fails { pixels == old pixels }
  claim @accounts_for(old pixels, pixels, frame)
  claim if succeeds { @is_drawn(old pixels, pixels, frame) }

  frames.check_buffer(frame, pixels.size)
  @sheet.paint(edit pixels, frame, @columns())
}

// A line that's being drawn a little at a time, as when the pointer moves onto a link.
pub type Reveal { line: Underline, sweep: Sweep }
  claim @sweep.growth.whole == @line.columns()

// Says whether this is a reveal of `line`, and `pixels` is what it has shown so far over
// `backdrop`.
pub spec fn Reveal.has_shown(
  self,
  line: Underline,
  backdrop: [u32],
  pixels: [u32],
  frame: Frame,
) -> Bool {
  @line == line and line.sheet.is_painted(@sweep.shown, frame, backdrop, pixels)
}

// Returns a reveal that has drawn nothing yet.
pub fn Reveal.new(take line: Underline, from: Anchor = :left) -> Reveal {
  Reveal { sweep: Sweep(line.columns(), from), line }
}

// Draws the part of the line up to `progress` that earlier calls haven't, so pass the same pixels
// and frame each time. At 1 they're exactly what `Underline.draw` would have made. This never
// erases, so to shrink the line, or to draw on a repainted page, advance a new Reveal.
//
// Fails with ShortBuffer as `draw` does, and then changes nothing.
pub fn Reveal.advance(edit self, edit pixels: [u32], frame: Frame, progress: Progress)
    fails ShortBuffer {
  claim fails == (pixels.size < frame.buffer_size())
  claim if fails { pixels == old pixels and self == old self }
  claim @line == old @line and @line.accounts_for(old pixels, pixels, frame)
  claim if succeeds and progress >= 1.0 { @sweep.shown == @line.columns() }

  // However it was reached, a stage looks as if all that it shows had been painted at once.
  claim if succeeds {
    every at, pixel in pixels {
      every backdrop: u32 {
        if (old pixels)[at] == @line.sheet.painted(old @sweep.shown, frame, at, backdrop) {
          pixel == @line.sheet.painted(@sweep.shown, frame, at, backdrop)
        }
      }
    }
  }

  frames.check_buffer(frame, pixels.size)
  (leftward, rightward) = @sweep.advance(progress)
  spec with_left = Interval(@sweep.shown.start, (old @sweep.shown).end)
  proof two_windows_paint_as_one(@line.sheet, frame, old @sweep.shown, leftward, with_left)
  proof two_windows_paint_as_one(@line.sheet, frame, with_left, rightward, @sweep.shown)
  @line.sheet.paint(edit pixels, frame, leftward)
  @line.sheet.paint(edit pixels, frame, rightward)
}
