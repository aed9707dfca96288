// Checks that laying out a line costs about as much as the glyphs and spans that it's given.

import tasks { Limits }
import underlines { Dots, Frame, Glyph, Span, Style, Underline, Wave }
import ./pictures { block, span }

const plain = Style { offset: 2, thickness: 2, clearance: 2 }

// A test fails if it goes over these, which are many times what any line here should take.
const limits = Limits { cpu: :total(2s), memory: 16 << 20 }

const letters = 2000
const advance = 20

fn span_for_each_letter(style: Style) -> List<Span> {
  List.filled_by(letters, i => span(i * advance, (i + 1) * advance, style))
}

fn piece_count(glyphs: [Glyph], spans: [Span]) -> Int {
  tasks.isolated(limits, () => Underline(glyphs, spans).pieces.size)
}

test "one bitmap may hold a whole line that has many spans" {
  frame = Frame(0, 0, letters * advance, 4)
  stems = List.filled_by(frame.buffer_size(), at => u8(Int(at % advance == 9)))
  expect piece_count([Glyph(frame, stems)], span_for_each_letter(plain)) == letters + 1
}

test "a bitmap with no rows costs nothing, however wide it is" {
  nothing = Glyph(Frame(0, 2, (1 << 31) - 1, 0), [])
  expect piece_count([nothing], [span(0, (1 << 31) - 1, plain)]) == 1
}

test "one span's large clearance doesn't make the others store distant ink" {
  stems = List.filled_by(letters, i => block(i * advance + 9, 0, 1, 4))
  var spans = span_for_each_letter(plain)
  spans[0].style.clearance = 65_535
  expect piece_count(stems, spans) == letters
}

test "a span doesn't pay for dots that are outside it" {
  sparse = Style { ..plain, pattern: :dotted(Dots { gap: 30_000 }) }
  expect piece_count([], span_for_each_letter(sparse)) == 1
}

test "a short span doesn't pay for a whole cycle of a long wave" {
  long = Style { ..plain, pattern: :wavy(Wave { amplitude: 2, wavelength: 65_535 }) }
  expect piece_count([], span_for_each_letter(long)) == 1
}

test "a short span doesn't pay for many cycles of a tall wave" {
  tall = Style { ..plain, pattern: :wavy(Wave { amplitude: 20_000, wavelength: 1 }) }
  expect piece_count([], List.filled_by(5, x => span(x, x + 1, tall))) == 1
}
