// Changes of font in a wave, where ink is near the rows of one wave and not the other's.

import underlines { Span, Style, Underline, Wave }
import ./pictures { block, piece_bounds, span }

// Its rows are 3 to 8.
const small = Style {
  pattern: :wavy(Wave { amplitude: 2, wavelength: 16 }),
  offset: 3,
  thickness: 2,
  clearance: 2,
}

// Its rows are 6 to 14.
const large = Style {
  pattern: :wavy(Wave { amplitude: 3, wavelength: 28 }),
  offset: 6,
  thickness: 3,
  clearance: 4,
}

fn small_then_large() -> List<Span> { [span(0, 40, small), span(40, 100, large)] }

fn small_between_large(end: Int) -> List<Span> {
  [span(0, 40, large), span(40, end, small), span(end, 120, large)]
}

test "a wave stays whole under a letter that's near the earlier wave's rows" {
  line = Underline([block(48, -10, 12, 11)], small_then_large())
  expect piece_bounds(line) == [(0, 100)]
}

test "a wave stays whole if ink is near on both sides of the join" {
  line = Underline([block(48, -10, 12, 11), block(30, 13, 1, 1)], small_then_large())
  expect piece_bounds(line) == [(0, 100)]
}

test "a descender opens its own gap in a glide" {
  line = Underline([block(50, -10, 2, 25)], small_then_large())
  expect piece_bounds(line) == [(0, 46), (56, 100)]
}

test "a wave stays whole after a short word in a small font" {
  line = Underline([block(70, -10, 12, 11)], small_between_large(62))
  expect piece_bounds(line) == [(0, 120)]
}

test "a wave stays whole after a word that's shorter than its glide" {
  line = Underline([block(58, -10, 12, 11)], small_between_large(50))
  expect piece_bounds(line) == [(0, 120)]
}
