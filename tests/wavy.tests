import underlines { Frame, Span, Underline }
import ./helpers/builders { block, common_wave, solid, span, thin_wave, wavy }
import ./helpers/measures { piece_bounds }
import ./helpers/pictures { drawn, picture }

test "a wave starts at its middle, and rises" {
  expect picture(Underline([], [span(0, 24, thin_wave)]), Frame(0, 0, 24, 5)) == """
    .279972..........279972.
    594114951......159411495
    71....1771....1771....17
    1......1594114951......1
    .........279972.........
    """
}

test "a wave goes on after a gap as if there had been none" {
  spans = [span(0, 60, thin_wave)]
  after = Frame(14, 0, 46, 5)
  expect drawn(Underline([block(10, 0, 3, 5)], spans), after) == drawn(Underline([], spans), after)
}

test "a wave carries on across a space between spans, and starts afresh after a solid span" {
  (first, last) = (span(0, 20, common_wave), span(25, 100, common_wave))
  whole = Underline([], [span(0, 100, common_wave)])
  spaced = Underline([], [first, last])
  expect piece_bounds(spaced) == [(0, 20), (25, 100)]

  (before, after) = (Frame(0, 0, 20, 10), Frame(25, 0, 75, 10))
  for frame in [before, after] { expect drawn(spaced, frame) == drawn(whole, frame) }

  interrupted = Underline([], [first, span(20, 25, solid), last])
  expect drawn(interrupted, after) == drawn(Underline([], [last]), after)
}

test "a crest at a change of font is a crest of the new wave too" {
  // The first wave has run for 1.25 cycles. A quarter of the second's cycle is 7 columns.
  changed = Underline([], [span(0, 20, thin_wave), span(20, 80, wavy(2, 28, 0, 1, :flat))])
  alone = Underline([], [span(13, 80, wavy(2, 28, 0, 1, :flat))])
  expect drawn(changed, Frame(20, 0, 60, 5)) == drawn(alone, Frame(20, 0, 60, 5))
}

test "the phase doesn't drift over hundreds of changes of font" {
  // Each pair of spans is 1/3 + 4/6 of a cycle.
  var spans = List<Span>()
  for x in 0..1500 by 5 {
    spans.extend([
      span(x, x + 1, wavy(2, 3, 0, 1, :flat)),
      span(x + 1, x + 5, wavy(2, 6, 0, 1, :flat)),
    ])
  }

  last = span(1500, 1540, thin_wave)
  spans.push(last)

  // In column 1500, the pen still touches the wavelength before.
  frame = Frame(1501, 0, 39, 5)
  expect drawn(Underline([], spans), frame) == drawn(Underline([], [last]), frame)
}

test "a long wave is the same in every cycle" {
  wavelength = each(13, 150)
  line = Underline([], [span(0, 1000, wavy(2, u16(wavelength), 0, 1, :flat))])
  for row in drawn(line, Frame(0, 0, 1000, 5)).chunks(1000) {
    expect row.any(pixel => pixel != 0) and row[wavelength..] == row[..1000 - wavelength]
  }
}
