// How a piece looks where the spans under it change.

import underlines { Frame, Style, Underline, Wave }
import ./pictures { drawn, span }

fn wavy(amplitude: u16, wavelength: u16, offset: Int, thickness: u16) -> Style {
  Style { pattern: :wavy(Wave { amplitude, wavelength }), offset, thickness, clearance: 1 }
}

fn coverage_at(line: Underline, x: Int, y: Int) -> F64 {
  F64(drawn(line, Frame(x, y, 1, 1))[0] >> 24) / 255.0
}

test "a wave has no barb or notch where its wavelength changes" {
  line = Underline([], [span(0, 70, wavy(6, 20, 2, 4)), span(70, 140, wavy(6, 90, 2, 4))])
  (x, y, expected) = each((69, 12, 0.03), (69, 13, 0.0), (70, 7, 0.89))
  expect coverage_at(line, x, y).is_near(expected, 0.1)
}

test "a large wave has no barb where it glides into a small one" {
  line = Underline([], [span(0, 68, wavy(5, 34, 6, 5)), span(68, 140, wavy(2, 14, 6, 2))])
  expect coverage_at(line, 68, each(17, 18)) < 0.1
}
