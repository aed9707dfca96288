// How a piece looks where the spans under it change.

import underlines { Frame, Style, Underline, Wave }
import ./pictures { block, drawn, is_unbroken_at, piece_bounds, span }

fn wavy(amplitude: u16, wavelength: u16, offset: Int, thickness: u16) -> Style {
  Style { pattern: :wavy(Wave { amplitude, wavelength }), offset, thickness, clearance: 1 }
}

fn coverage_at(line: Underline, x: Int, y: Int) -> F64 {
  F64(drawn(line, Frame(x, y, 1, 1))[0] >> 24) / 255.0
}

test "a wave has no barb or notch where its wavelength changes" {
  line = Underline([], [span(0, 70, wavy(6, 20, 2, 4)), span(70, 140, wavy(6, 90, 2, 4))])
  (x, y, expected) = each((69, 12, 0.03), (69, 13, 0.0), (70, 7, 0.89))
  expect coverage_at(line, x, y).is_near(expected, 0.1)
}

test "a large wave has no barb where it glides into a small one" {
  line = Underline([], [span(0, 68, wavy(5, 34, 6, 5)), span(68, 140, wavy(2, 14, 6, 2))])
  expect coverage_at(line, 68, each(17, 18)) < 0.1
}

const page = Frame(0, 0, 100, 18)

// Returns the first and the last row that has paint in these columns.
fn painted_rows(line: Underline, start: Int, end: Int) -> (Int?, Int?) {
  pixels = drawn(line, Frame(start, 0, end - start, page.height))
  rows = pixels.chunks(end - start).map(row => row.any(pixel => pixel != 0))
  (rows.find(true), rows.find_last_where(is_painted => is_painted))
}

test "a taper just past a change of font doesn't float clear of the line" {
  small = Style { offset: 3, thickness: 2, clearance: 2, min_length: 12, ends: :tapered }
  large = Style { ..small, offset: 4, thickness: 6, clearance: 3 }
  line = Underline([block(46, -10, 4, 25)], [span(0, 40, small), span(40, 100, large)])
  expect piece_bounds(line) == [(0, 43), (53, 100)]
  expect is_unbroken_at(drawn(line, page), page, 40)
  expect painted_rows(line, 0, 40) == (3, 4) and painted_rows(line, 40, 100) == (4, 9)
}

test "a wave that steps is unbroken" {
  small = Style { ..wavy(2, 16, 3, 2), clearance: 2, min_length: 12 }
  large = Style { ..wavy(3, 28, 6, 3), clearance: 4, min_length: 12 }
  glyphs = [block(48, -10, 12, 11), block(33, -10, 2, 25), block(30, 13, 1, 1)]
  line = Underline(glyphs, [span(0, 40, small), span(40, 100, large)])
  expect piece_bounds(line) == [(0, 31), (37, 100)]
  expect is_unbroken_at(drawn(line, page), page, 40)
  expect painted_rows(line, 0, 40) == (3, 8) and painted_rows(line, 40, 100) == (6, 14)
}
