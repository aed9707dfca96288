// Builds glyphs, spans and styles. As in a Span or an Interval, a range of columns or rows in any
// of the helpers stops just before its end.

import underlines { Dots, Ends, Frame, Glyph, Span, Style, Wave }

const full_ink = [u8(255); 256]

// Returns a glyph that's a filled rectangle.
pub fn block(left: Int, top: Int, width: Int, height: Int) -> Glyph {
  Glyph(Frame(left, top, width, height), full_ink)
}

pub fn span(left: Int, right: Int, style: Style) -> Span {
  Span { left, right, baseline: 0, style }
}

// Its rows are the two that start 2 below the baseline.
pub const solid = Style { offset: 2, thickness: 2, clearance: 1, ends: :flat }

// Its dots are 4 wide, and one starts every 6 columns.
pub const dotted = Style { ..solid, pattern: :dotted(Dots { gap: 2 }), thickness: 4 }

pub const common_wave = wavy(2, 16, 2, 2, :flat)
pub const thin_wave = wavy(2, 16, 0, 1, :flat)

pub fn wavy(
  amplitude: u16,
  wavelength: u16,
  offset: Int,
  thickness: u16,
  ends: Ends = :round,
) -> Style {
  Style { pattern: :wavy(Wave { amplitude, wavelength }), offset, thickness, clearance: 1, ends }
}
