import underlines { Color, Frame, Glyph, ShortBuffer, Style, Underline }
import ./helpers/builders { block, solid, span }
import ./helpers/measures { painted_rows, piece_bounds }
import ./helpers/pictures { blank, drawn, picture, white }

const roomy = Style { ..solid, clearance: 2 }

test "a descender opens a gap, and a letter on the baseline doesn't" {
  line = Underline([block(2, -5, 3, 5), block(9, -5, 2, 10)], [span(1, 19, roomy)])
  expect picture(line, Frame(0, 1, 20, 4)) == """
    ....................
    .######......######.
    .######......######.
    ....................
    """
}

test "an overline avoids the ink in its own rows" {
  glyphs = [block(10, -14, 2, 14), block(25, -8, 2, 14)]
  line = Underline(glyphs, [span(0, 40, Style { ..solid, offset: -12 })])
  expect piece_bounds(line) == [(0, 9), (13, 40)]
  expect painted_rows(line, Frame(0, -20, 40, 30)) == (-12, -10)
}

test "a glyph in an atlas has ink in its faintest byte, and none in its padding" {
  frame = Frame { left: 10, top: 2, width: 2, height: 2, stride: 5 }
  bytes: List<u8> = [0, 1, 255, 255, 255, 0, 0]
  expect piece_bounds(Underline([Glyph(frame, bytes)], [span(0, 40, solid)])) == [(0, 10), (13, 40)]

  var refusal = ""
  _ = Glyph(frame, bytes[..6]) catch short { refusal = "{short}" }
  expect refusal == "the frame needs 7 pixels, but its buffer has 6"
}

test "each span keeps its own clearance from a tail at their border" {
  spans = [span(0, 10, Style { ..roomy, clearance: 4 }), span(10, 20, roomy)]
  expect piece_bounds(Underline([block(11, 0, 1, 5)], spans)) == [(0, 7), (14, 20)]
}

test "each span has its own color" {
  spans = [span(0, 1, Style { ..roomy, color: Color(255, 0, 0) }), span(1, 2, roomy)]
  expect drawn(Underline([], spans), Frame(0, 2, 2, 1)) == [0xffff_0000, 0xff00_0000]
}

test "a translucent color is premultiplied, and blended over the page" {
  line = Underline([], [span(0, 40, Style { ..solid, color: Color(200, 100, 0, 128) })])
  frame = Frame(0, 2, 40, 2)
  expect drawn(line, frame).all(pixel => pixel == 0x8064_3200)

  var pixels = blank(frame, white)
  line.draw(edit pixels, frame)
  expect pixels.all(pixel => pixel == 0xffe3_b17f)
}

test "a run may have no spans, and a glyph no pixels" {
  expect picture(Underline([block(0, 0, 2, 2)], []), Frame(0, 2, 3, 1)) == "..."
  spaces = [Glyph(Frame(1, 2, 0, 4), []), Glyph(Frame(1, 2, 4, 0), [])]
  expect piece_bounds(Underline(spaces, [span(0, 9, roomy)])) == [(0, 9)]
}

test "a buffer that's too small is refused, and left alone" {
  var pixels = [u32(0); 7]
  line = Underline([], [span(0, 4, roomy)])
  expect line.draw(edit pixels, Frame(0, 2, 4, 2)) fails ShortBuffer { needed: 8, given: 7 }
  expect pixels.all(pixel => pixel == 0)
}
