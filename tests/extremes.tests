import random { Rng }
import underlines { Anchor, Dots, Ends, Frame, Pattern, Reveal, Span, Style, Underline, Wave }
import ./helpers/builders { block, span }
import ./helpers/measures { piece_bounds }
import ./helpers/pictures { blank, drawn }

const lowest = -(1 << 31)
const highest = (1 << 31) - 1

const patterns: List<Pattern> = [
  :solid,
  :dotted(Dots { gap: 2 }),
  :wavy(Wave { amplitude: 2, wavelength: 5 }),
]

test "a line may cross the whole page, and looks at its far end as it does near its start" {
  style = Style {
    pattern: each(patterns),
    offset: 0,
    thickness: 3,
    clearance: 1,
    ends: each(Ends.all),
  }

  long = Underline([], [Span { left: lowest, right: highest, baseline: highest, style }])

  // Both lengths are multiples of 5, which is each pattern's period.
  far_end = Frame(highest - 20, highest, 30, 8)
  expected = drawn(Underline([], [span(0, 40, style)]), Frame(20, 0, 30, 8))
  expect drawn(long, far_end) == expected

  var pixels = blank(far_end)
  var animation = Reveal(long, each(Anchor.all))
  for progress in [0.3, 0.999_999_998, 1.0] { animation.advance(edit pixels, far_end, progress) }
  expect pixels == expected
}

test "the largest clearance is kept exactly" {
  // The ink is 3/5 of the clearance above the line, so it blocks 4/5 of it on each side.
  style = Style { offset: 0, thickness: 1, clearance: 65_535 }
  line = Underline([block(0, -39_322, 1, 1)], [span(lowest, highest, style)])
  expect piece_bounds(line) == [(lowest, -52_428), (52_429, highest)]
}

test "the largest inset is kept exactly, and may reach past the edge of the page" {
  style = Style { offset: 0, thickness: 1, clearance: 0, inset: 65_535 }
  whole_page = Underline([], [span(lowest, highest, style)])
  expect piece_bounds(whole_page) == [(lowest + 65_535, highest - 65_535)]

  left = each(lowest, highest - 9)
  expect Underline([], [span(left, left + 9, Style { ..style, pattern: each(patterns) })]).pieces
    == []
}

test "the tallest and the longest waves can be drawn" {
  wave = each(Wave { amplitude: 65_535, wavelength: 1 }, Wave { amplitude: 1, wavelength: 65_535 })
  style = Style { pattern: :wavy(wave), offset: 0, thickness: 3, clearance: 0, ends: :flat }
  line = Underline([], [span(0, 4, style)])
  expect drawn(line, Frame(0, Int(wave.amplitude) + 1, 4, 1)).all(pixel => pixel == 0xff00_0000)
}

test "the tallest waves can glide into each other, when they share just one row" {
  wave = Wave { amplitude: 65_535, wavelength: 1 }
  style = Style { pattern: :wavy(wave), offset: 0, thickness: 3, clearance: 0, ends: :flat }
  moved = Style { ..style, offset: each(131_072, -131_072) }
  line = Underline([], [span(0, 2, style), span(2, 4, moved)])

  // The first of these columns is the glide, which ends at the second wave's height.
  middle = Frame(2, moved.offset + 65_536, 2, 1)
  expect drawn(line, middle).all(pixel => pixel != 0)
}

fn any_extreme(edit rng: Rng, least: u16) -> u16 {
  if rng.chance(0.5) { least } else { 65_535 }
}

fn height_of(style: Style) -> Int {
  style.thickness + if style.pattern is :wavy(wave) { 2 * Int(wave.amplitude) } else { 0 }
}

fn profile_of(style: Style) -> (Int, Int, u16) { (style.offset, height_of(style), style.thickness) }

// The style's rows begin at the last row of `before`, or end at its first.
fn extreme_after(edit rng: Rng, before: Style) -> Style {
  wave = Wave { amplitude: any_extreme(edit rng, 0), wavelength: any_extreme(edit rng, 1) }
  var style = Style {
    pattern: if before.pattern is :wavy(_) { :wavy(wave) } else { :solid },
    offset: before.offset,
    thickness: any_extreme(edit rng, 1),
    clearance: any_extreme(edit rng, 0),
    ends: Ends.all[rng.below(Ends.all.size)],
  }

  style.offset += if rng.chance(0.5) { height_of(before) - 1 } else { 1 - height_of(style) }
  style
}

test "spans of the least and the greatest sizes join, and are drawn" (seed: u32) {
  var rng = random.new(seed)
  left = [lowest, 0, highest - 3][rng.below(3)]
  pattern = if rng.chance(0.8) { patterns[2] } else { :solid }
  var style = Style { pattern, offset: 0, thickness: 1, clearance: 0 }, spans = List<Span>()
  for x in left..left + 3 {
    style = extreme_after(edit rng, style)
    spans.push(span(x, x + 1, style))
  }

  line = Underline([], spans)
  expect piece_bounds(line) == [(left, left + 3)]

  // A glide is somewhere in its own span's rows, or those of the last span that was different.
  for i, Span { left: x, style: own, .. } in spans {
    from =
      spans[..i].last_where(other => profile_of(other.style) != profile_of(own))?.style else own
    expect [own, from].any(near => {
      drawn(line, Frame(x, near.offset, 1, height_of(near))).any(pixel => pixel != 0)
    })
  }
}
