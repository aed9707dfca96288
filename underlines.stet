// Draws solid, dotted and wavy text decorations, with gaps where letter ink crosses them.
//
// Make an Underline from a run's glyphs and spans, and then draw it as often as you need to.

pub module

import ./src/color
import ./src/frame as frames
import ./src/ink
import ./src/interval
import ./src/pieces { find_pieces }
import ./src/reveals { Sweep }
import ./src/sections
import ./src/shapes
import ./src/stamps { Sheet }
import ./src/style

pub type Anchor = reveals.Anchor
pub type Color = color.Color
pub type Coordinate = frames.Coordinate
pub type Dimension = frames.Dimension
pub type Dots = style.Dots
pub type Ends = style.Ends
pub type Frame = frames.Frame
pub type Glyph = ink.Glyph
pub type Interval = interval.Interval
pub type MisplacedSpan = sections.MisplacedSpan
pub type Pattern = style.Pattern
pub type Progress = reveals.Progress
pub type ShortBuffer = frames.ShortBuffer
pub type Span = style.Span
pub type Style = style.Style
pub type Thickness = style.Thickness
pub type Wave = style.Wave
pub type Wavelength = style.Wavelength

// The decoration of one run of text, ready to draw. It doesn't hold on to the glyphs.
pub type Underline {
  // The columns of each piece that's drawn, from left to right.
  pub readonly pieces: List<Interval>,
  sheet: Sheet,
}

// Lays out a line along `spans` that avoids the ink of `glyphs`, which may be in any order. Fails
// with MisplacedSpan unless the spans go from left to right without overlapping.
pub fn Underline.new(glyphs: [Glyph], spans: [Span]) -> Underline fails MisplacedSpan {
  line = sections.place(spans)
  pieces = find_pieces(line, glyphs)
  Underline { sheet: shapes.sheet_for(line, pieces), pieces }
}

// Returns the columns from the start of the first piece to the end of the last.
fn Underline.columns(self) -> Interval {
  first = @pieces.first() else return Interval(0, 0)
  first.hull(@pieces[@pieces.size - 1])
}

// Blends the line over `pixels`, which are 0xAARRGGBB with premultiplied alpha, and hold the part
// of the page that `frame` describes. Fails with ShortBuffer if there are too few of them.
pub fn Underline.draw(self, edit pixels: [u32], frame: Frame) fails ShortBuffer {
  frames.check_buffer(frame, pixels.size)
  @sheet.paint(edit pixels, frame, @columns())
}

// A line that's being drawn a little at a time, as when the pointer moves onto a link.
pub type Reveal { line: Underline, sweep: Sweep }

// Returns a reveal that has drawn nothing yet.
pub fn Reveal.new(take line: Underline, from: Anchor = :left) -> Reveal {
  Reveal { sweep: Sweep(line.columns(), from), line }
}

// Draws the part of the line up to `progress` that earlier calls haven't, so pass the same pixels
// each time. At 1 they're exactly what `Underline.draw` would have made. This never erases, so to
// shrink the line, or to draw on a repainted page, advance a new Reveal.
//
// Fails with ShortBuffer as `draw` does, and then changes nothing.
pub fn Reveal.advance(edit self, edit pixels: [u32], frame: Frame, progress: Progress)
    fails ShortBuffer {
  frames.check_buffer(frame, pixels.size)
  (leftward, rightward) = @sweep.advance(progress)
  @line.sheet.paint(edit pixels, frame, leftward)
  @line.sheet.paint(edit pixels, frame, rightward)
}
