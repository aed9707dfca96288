import underlines { Anchor, Dots, Ends, Frame, Pattern, Reveal, Span, Style, Underline, Wave }
import ./pictures { block, drawn, piece_bounds, span }

const lowest = -(1 << 31)
const highest = (1 << 31) - 1

const patterns: List<Pattern> = [
  :solid,
  :dotted(Dots { gap: 2 }),
  :wavy(Wave { amplitude: 2, wavelength: 5 }),
]

test "a line may cross the whole page, and looks at its far end as it does near its start" {
  style = Style {
    pattern: each(patterns),
    offset: 0,
    thickness: 3,
    clearance: 1,
    ends: each(Ends.all),
  }

  long = Underline([], [Span { left: lowest, right: highest, baseline: highest, style }])

  // Both lengths are multiples of 5, which is each pattern's period.
  far_end = Frame(highest - 20, highest, 30, 8)
  expected = drawn(Underline([], [span(0, 40, style)]), Frame(20, 0, 30, 8))
  expect drawn(long, far_end) == expected

  var pixels = List.filled(far_end.buffer_size(), u32(0))
  var animation = Reveal(long, each(Anchor.all))
  for progress in [0.3, 0.999_999_998, 1.0] { animation.advance(edit pixels, far_end, progress) }
  expect pixels == expected
}

test "the largest clearance is kept exactly" {
  // The ink is 3/5 of the clearance above the line, so it blocks 4/5 of it on each side.
  style = Style { offset: 0, thickness: 1, clearance: 65_535 }
  line = Underline([block(0, -39_322, 1, 1)], [span(lowest, highest, style)])
  expect piece_bounds(line) == [(lowest, -52_428), (52_429, highest)]
}

test "the tallest and the longest waves can be drawn" {
  wave = each(Wave { amplitude: 65_535, wavelength: 1 }, Wave { amplitude: 1, wavelength: 65_535 })
  style = Style { pattern: :wavy(wave), offset: 0, thickness: 3, clearance: 0, ends: :flat }
  line = Underline([], [span(0, 4, style)])
  expect drawn(line, Frame(0, Int(wave.amplitude) + 1, 4, 1)).all(pixel => pixel == 0xff00_0000)
}

test "the tallest waves can glide into each other, when they share just one row" {
  wave = Wave { amplitude: 65_535, wavelength: 1 }
  style = Style { pattern: :wavy(wave), offset: 0, thickness: 3, clearance: 0, ends: :flat }
  moved = Style { ..style, offset: each(131_072, -131_072) }
  line = Underline([], [span(0, 2, style), span(2, 4, moved)])

  // The first of these columns is the glide, which ends at the second wave's height.
  middle = Frame(2, moved.offset + 65_536, 2, 1)
  expect drawn(line, middle).all(pixel => pixel != 0)
}
