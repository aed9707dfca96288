// Builds glyphs and spans. As in a Span or an Interval, a range of columns or rows in any of these
// helpers stops just before its end.

import underlines { Frame, Glyph, Span, Style }

const full_ink = [u8(255); 256]

// Returns a glyph that's a filled rectangle.
pub fn block(left: Int, top: Int, width: Int, height: Int) -> Glyph {
  Glyph(Frame(left, top, width, height), full_ink)
}

pub fn span(left: Int, right: Int, style: Style) -> Span {
  Span { left, right, baseline: 0, style }
}
