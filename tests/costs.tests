// Checks that laying out a line costs about as much as the glyphs and spans that it's given, and
// that a stage costs about as much as it shows.

import random { Rng }
import tasks { Limits }
import underlines { Dots, Ends, Frame, Glyph, Pattern, Reveal, Span, Style, Underline, Wave }
import ./helpers/builders { block, span }

const basic = Style { offset: 2, thickness: 2, clearance: 2 }

// A test fails if it goes over these, which are many times what any line here should take.
const limits = Limits { cpu: :total(2s), memory: 16 << 20 }

const letters = 2000
const advance = 20

fn span_for_each_letter(style: Style) -> List<Span> {
  List.filled_by(letters, i => span(i * advance, (i + 1) * advance, style))
}

fn piece_count(glyphs: [Glyph], spans: [Span]) -> Int {
  tasks.isolated(limits, () => Underline(glyphs, spans).pieces.size)
}

test "one bitmap may hold a whole line that has many spans" {
  frame = Frame(0, 0, letters * advance, 4)
  stems = List.filled_by(frame.buffer_size(), at => u8(Int(at % advance == 9)))
  expect piece_count([Glyph(frame, stems)], span_for_each_letter(basic)) == letters + 1
}

test "a bitmap with no rows costs nothing, however wide it is" {
  nothing = Glyph(Frame(0, 2, (1 << 31) - 1, 0), [])
  expect piece_count([nothing], [span(0, (1 << 31) - 1, basic)]) == 1
}

test "one span's large clearance doesn't make the others store distant ink" {
  stems = List.filled_by(letters, i => block(i * advance + 9, 0, 1, 4))
  var spans = span_for_each_letter(basic)
  spans[0].style.clearance = 65_535
  expect piece_count(stems, spans) == letters
}

test "a span doesn't pay for dots that are outside it" {
  sparse = Style { ..basic, pattern: :dotted(Dots { gap: 30_000 }) }
  expect piece_count([], span_for_each_letter(sparse)) == 1
}

test "a short span doesn't pay for a whole cycle of a long wave" {
  long = Style { ..basic, pattern: :wavy(Wave { amplitude: 2, wavelength: 65_535 }) }
  expect piece_count([], span_for_each_letter(long)) == 1
}

test "a short span doesn't pay for many cycles of a tall wave" {
  tall = Style { ..basic, pattern: :wavy(Wave { amplitude: 20_000, wavelength: 1 }) }
  expect piece_count([], List.filled_by(5, x => span(x, x + 1, tall))) == 1
}

// Returns a number of up to this many bits, which is as likely to have few as many.
fn any_size(edit rng: Rng, bits: Int) -> u16 { u16(rng.between(1, (2 << rng.below(bits)) - 1)) }

fn any_pattern(edit rng: Rng) -> Pattern {
  match rng.below(3) {
    0 => :solid
    1 => :dotted(Dots { gap: any_size(edit rng, 16) })
    else => :wavy(Wave { amplitude: any_size(edit rng, 7), wavelength: any_size(edit rng, 16) })
  }
}

test "a line takes a few bytes for each pixel of its spans, whatever its patterns" (seed: u32) {
  var rng = random.new(seed), spans = List<Span>(), style = basic, left = 0, area = 0, height = 0
  for _ in 0..60 {
    if rng.chance(0.3) {
      (thickness, ends) = (any_size(edit rng, 3), Ends.all[rng.below(Ends.all.size)])
      style = Style { ..basic, pattern: any_pattern(edit rng), thickness, ends }
    }

    // A glide can be as high as any wave before it.
    swing = if style.pattern is :wavy(wave) { 2 * Int(wave.amplitude) } else { 0 }
    height = max(swing + style.thickness, if swing > 0 { height } else { 0 })
    width = any_size(edit rng, 5)
    spans.push(span(left, left + width, style))
    left += width
    area += width * height
  }

  budget = Limits { cpu: :total(200ms), memory: 4 * area + 2048 * spans.size }
  expect tasks.isolated(budget, () => Underline([], spans).pieces.size) succeeds
}

test "a wave may change its size at each letter, and try both places for every glide" {
  small = Style { ..basic, pattern: :wavy(Wave { amplitude: 1, wavelength: 4 }), offset: 3 }
  large = Style { ..small, offset: 6, clearance: 4 }
  var spans = span_for_each_letter(small)
  for i in 1..letters by 2 { spans[i].style = large }

  stems = List.filled_by(letters, i => block(i * advance + 1, -3, 1, 4))
  frame = Frame(0, -3, letters * advance, 4)
  whole_line = List.filled_by(frame.buffer_size(), at => u8(Int(at % advance == 1)))
  expect piece_count(stems + [Glyph(frame, whole_line)], spans) == 1
}

test "a piece may be cut again at each of its spans, from either end or from both" {
  count = 200_000
  from = each("right", "left", "both")
  spans = List.filled_by(count, x => {
    rank = match from {
      "right" => x
      "left" => count - 1 - x
      else => if 2 * x < count { count - 1 - 2 * x } else { 2 * x - count }
    }

    span(x, x + 1, Style { ..basic, min_length: rank + 2 })
  })

  expect tasks.isolated(Limits { cpu: :total(10s) }, () => Underline([], spans).pieces.size) == 0
}

test "a stage of a reveal doesn't pay for the rest of the line" {
  count = 100_000
  frame = Frame(0, 2, count, 1)
  line = Underline([], List.filled_by(count, x => span(x, x + 1, Style { ..basic, ends: :flat })))
  shown = tasks.isolated(Limits { cpu: :total(2s) }, () => {
    var pixels = List.filled(count, u32(0)), animation = Reveal(line)
    for stage in 1..=count {
      animation.advance(edit pixels, frame, F64(stage) / F64(count))
    }

    pixels.count(pixel => pixel != 0)
  })

  expect shown == count
}
