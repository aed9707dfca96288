import underlines { Ends, Glyph, Reveal, Span, Style, Underline }
import ./helpers/builders { block, common_wave, dotted, solid, wavy }
import ./helpers/link_fixtures { link_page, runs, text_line }
import ./helpers/measures { piece_bounds }
import ./helpers/pictures { blank, cropped, drawn }

// Returns a line of one span, over the columns 0 to 99.
fn inset_by(inset: u16, style: Style = solid, glyphs: [Glyph] = []) -> Underline {
  Underline(glyphs, text_line(0, 100, 10, Style { ..style, inset }))
}

test "an inset shortens both ends, and a reveal goes by what's left" {
  expect piece_bounds(inset_by(5)) == [(5, 95)]
  expect piece_bounds(inset_by(49)) == [(49, 51)]

  var pixels = blank(link_page), animation = Reveal(inset_by(5))
  animation.advance(edit pixels, link_page, 0.5)
  expect runs(pixels, 12) == [(5, 50)]
}

test "insets that meet or cross leave no piece" {
  line = inset_by(each(50, 65_535), each(solid, dotted, common_wave))
  expect line.pieces.is_empty()

  var pixels = drawn(line, link_page), animation = Reveal(line, :center)
  animation.advance(edit pixels, link_page, 1.0)
  expect pixels.all(pixel => pixel == 0)
}

test "an end at an inset's edge has its usual shape" {
  style = Style { ..solid, thickness: 6, ends: each(Ends.round, Ends.tapered) }
  narrowed = Underline([], text_line(5, 95, 10, style))
  expect drawn(inset_by(5, style), link_page) == drawn(narrowed, link_page)
}

test "an inset counts the columns of a gap, and takes a piece that's wholly within it" {
  stem = [block(3, 0, 2, 16)]
  expect piece_bounds(inset_by(0, glyphs: stem)) == [(0, 2), (6, 100)]
  expect piece_bounds(inset_by(4, glyphs: stem)) == [(6, 96)]
  expect piece_bounds(inset_by(10, glyphs: stem)) == [(10, 90)]
}

test "only the outermost nonempty spans' insets count, and the new outermost ones shape the ends" {
  thick = Style { ..solid, thickness: 6 }
  spans = text_line(-10, -10, 10, Style { ..thick, inset: 30 })
    + text_line(0, 4, 10, Style { ..thick, ends: :round, inset: 10 })
    + text_line(4, 50, 10, Style { ..thick, inset: 20 })
    + text_line(50, 100, 10, Style { ..thick, inset: 2 })
  line = Underline([], spans)
  expect piece_bounds(line) == [(10, 98)]
  expect drawn(line, link_page) == drawn(Underline([], text_line(10, 98, 10, thick)), link_page)
}

test "an inset counts the spaces between spans, from either end" {
  inset = Style { ..solid, inset: 12 }
  spans = text_line(0, 4, 10, inset)
    + text_line(10, 90, 10)
    + text_line(96, 100, 10, inset)
    + text_line(105, 105, 10)
  expect piece_bounds(Underline([], spans)) == [(12, 88)]
}

test "a line of empty spans has no piece, whatever their insets" {
  spans: List<Span> = text_line(7, 7, 10, Style { ..solid, inset: 3 })
  expect Underline([], spans).pieces.is_empty()
}

test "a dot that an inset reaches into goes, and the others stay where they were" {
  line = inset_by(each(3, 5, 6), dotted)
  expect piece_bounds(line) == [(6, 94)]
  expect runs(drawn(line, link_page), 13).size == 15
  expect drawn(line, link_page) == cropped(inset_by(0, dotted), link_page, 6, 94)
}

test "an inset doesn't shift a wave" {
  expect drawn(inset_by(5, common_wave), link_page)
    == cropped(inset_by(0, common_wave), link_page, 5, 95)
}

// The wave changes size at column 30, so a glide after that has the columns 30 to 45.
fn growing_wave(inset: u16, glyphs: [Glyph]) -> Underline {
  taller = wavy(5, 16, 2, 2, :flat)
  spans = text_line(0, 30, 10, Style { ..common_wave, inset }) + text_line(30, 100, 14, taller)
  Underline(glyphs, spans)
}

test "an inset doesn't move a glide, even if it covers the ink that keeps one away" {
  speck = [block(31, 12, 1, 1)]
  expect cropped(growing_wave(0, speck), link_page, 35, 100)
    != cropped(growing_wave(0, []), link_page, 35, 100)

  glyphs = speck[..each(0, 1)]
  inset = each(20, 35)
  expect drawn(growing_wave(u16(inset), glyphs), link_page)
    == cropped(growing_wave(0, glyphs), link_page, inset, 100)
}
