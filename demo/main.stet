// Draws a page of links, and writes it to standard output as a BMP picture.

import io
import underlines { Color, Dots, Frame, Hover, Link, Reveal, Span, Style, Underline, Wave }
import ./lettering { Bitmap, Font }

const page = Frame(0, 0, 1320, 1110)
const regular = Font { x_height: 36.0 }
const bold_italic = Font { x_height: 44.0, weight: 2.3, slant: 0.2 }
const small = Font { x_height: 27.0 }

const solid = Style {
  color: Color(20, 110, 235),
  offset: 6,
  thickness: 5,
  clearance: 4,
  min_length: 12,
}

const tapered = Style { ..solid, color: Color(240, 130, 20), thickness: 7, ends: :tapered }

const dotted = Style {
  ..solid,
  pattern: :dotted(Dots { gap: 4 }),
  color: Color(10, 150, 110),
  thickness: 6,
}

const wavy = Style {
  ..solid,
  pattern: :wavy(Wave { amplitude: 2, wavelength: 16 }),
  color: Color(225, 40, 100),
  offset: 5,
  thickness: 3,
}

const bold_wavy = Style {
  ..wavy,
  pattern: :wavy(Wave { amplitude: 4, wavelength: 28 }),
  thickness: 5,
}

fn main() {
  var pixels = List.filled(page.buffer_size(), Color(255, 255, 255).pixel())
  for row, style in [solid, tapered, dotted, wavy] {
    line = write_link(edit pixels, 40, 85 + 105 * row, [("jolly typography", regular, style)])
    line.draw(edit pixels, page)
  }

  // The wave keeps its phase where the font changes.
  mixed = [("jolly typo", small, wavy), ("graph", bold_italic, bold_wavy), ("ology", small, wavy)]
  write_link(edit pixels, 40, 530, mixed).draw(edit pixels, page)

  // These are four moments of a reveal. An app would keep one Reveal, and advance it on each frame.
  for row, progress in [0.2, 0.5, 0.8, 1.0] {
    line = write_link(edit pixels, 670, 85 + 105 * row, [("jolly typography", regular, bold_wavy)])
    var animation = Reveal(line, from: :center)
    animation.advance(edit pixels, page, progress)
  }

  // A link that wraps hovers in along one row, and out along the next. Each moment has been through
  // all the steps before it, so the second row is what's left after going back.
  steps = [0.3, 0.75, 1.0, 0.7, 0.25, 0.0]
  for moment in 0..steps.size {
    link = write_wrapped_link(edit pixels, 40 + 430 * (moment % 3), 680 + 190 * (moment / 3))
    var hover = Hover(link, page)
    for progress in steps[..moment + 1] { _ = hover.step(edit pixels, progress) }
  }

  // Two neighboring links look like one, until an inset pulls their lines apart.
  write_neighbors(edit pixels, 40, 1060, solid)
  write_neighbors(edit pixels, 470, 1060, Style { ..solid, inset: 6 })

  io.write_stdout(bmp(pixels))
}

// Draws a link's letters, and returns its underline.
fn write_link(
  edit pixels: [u32],
  left: Int,
  baseline: Int,
  parts: [(Str, Font, Style)],
) -> Underline {
  var bitmaps = List<Bitmap>(), spans = List<Span>(), x = left
  for (text, font, style) in parts {
    right = lettering.typeset(edit bitmaps, text, font, x, baseline)
    spans.push(Span { left: x, right, baseline, style })
    x = right
  }

  for bitmap in bitmaps { darken(edit pixels, bitmap) }
  Underline(bitmaps.map(bitmap => bitmap.glyph()), spans)
}

// Draws two links, the second of which starts where the first ends.
fn write_neighbors(edit pixels: [u32], left: Int, baseline: Int, style: Style) {
  var bitmaps = List<Bitmap>(), spans = List<Span>(), x = left
  for text in ["alto", "art"] {
    right = lettering.typeset(edit bitmaps, text, regular, x, baseline)
    spans.push(Span { left: x, right, baseline, style })
    x = right
  }

  for bitmap in bitmaps { darken(edit pixels, bitmap) }
  glyphs = bitmaps.map(bitmap => bitmap.glyph())
  for span in spans { Underline(glyphs, [span]).draw(edit pixels, page) }
}

// Draws the letters of a link that starts partway along one line and ends on the next. The second
// line's ascenders come near enough to cut the first line's underline.
fn write_wrapped_link(edit pixels: [u32], left: Int, top_baseline: Int) -> Link {
  var bitmaps = List<Bitmap>(), lines = List<List<Span>>()
  for (text, x, baseline) in [
    ("a jolly royal", left + 70, top_baseline),
    ("photography", left, top_baseline + 58),
  ] {
    right = lettering.typeset(edit bitmaps, text, small, x, baseline)
    lines.push([Span { left: x, right, baseline, style: wavy }])
  }

  for bitmap in bitmaps { darken(edit pixels, bitmap) }
  Link(bitmaps.map(bitmap => bitmap.glyph()), lines)
}

// Draws a black letter on a part of the page that's still white or gray.
fn darken(edit pixels: [u32], bitmap: Bitmap) {
  Frame { left, top, width, .. } = bitmap.frame
  for at, coverage in bitmap.coverage {
    edit pixel = pixels[page.index(left + at % width, top + at / width)]
    gray = u8((pixel & 0xff) * (255 - coverage) / 255)
    if coverage > 0 { pixel = Color(gray, gray, gray).pixel() }
  }
}

fn bmp(pixels: [u32]) -> List<u8> {
  header_size = 54
  var file = copy "BM".bytes
  for field in [header_size + 4 * pixels.size, 0, header_size] { file.put_le32(u32(field)) }

  // A negative height puts the top row first. The picture has one plane, with 32 bits a pixel.
  for field in [40, page.width, -page.height] { file.put_le32(u32.wrap(field)) }
  file.put_le16(1)
  file.put_le16(32)
  file.grow_to(header_size, 0)
  for pixel in pixels { file.put_le32(pixel) }
  file
}
