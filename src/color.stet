// Colors, and how one is blended over a pixel. A pixel is 0xAARRGGBB with premultiplied alpha.

// The channels aren't premultiplied, as in CSS.
pub data Color { red: u8, green: u8, blue: u8, alpha: u8 = 255 }

pub fn Color.new(red: u8, green: u8, blue: u8, alpha: u8 = 255) -> Color {
  Color { red, green, blue, alpha }
}

// Returns this color as a pixel.
pub fn Color.pixel(self) -> u32 {
  scaled(0xff00_0000 | (u32(@red) << 16) | (u32(@green) << 8) | u32(@blue), @alpha)
}

// Returns `source` over `backdrop`, where the source covers `coverage` 255ths of the pixel.
pub inline fn blend(source: u32, coverage: u8, backdrop: u32) -> u32 {
  covering = scaled(source, coverage)

  // No channel of a premultiplied source exceeds its alpha, so none carries into the next.
  covering +% scaled(backdrop, u8(255 - (covering >> 24)))
}

// Says whether `source` would show on a transparent page, at this coverage.
pub inline fn leaves_mark(source: u32, coverage: u8) -> Bool { blend(source, coverage, 0) != 0 }

// Multiplies each channel by factor / 255, rounded to the nearest.
inline fn scaled(pixel: u32, factor: u8) -> u32 {
  scaled_pair(pixel, factor) | (scaled_pair(pixel >> 8, factor) << 8)
}

// Scales bytes 0 and 2 with one multiplication, since each product fits in its own 16 bits.
inline fn scaled_pair(pixel: u32, factor: u8) -> u32 {
  products = (pixel & 0x00ff_00ff) * u32(factor) + 0x0080_0080
  ((products + ((products >> 8) & 0x00ff_00ff)) >> 8) & 0x00ff_00ff
}

// Painting relies on this to leave alone the pixels that are beside a line, or between its dots.
pub proof fn no_coverage_changes_nothing(source: u32, backdrop: u32) {
  claim blend(source, 0, backdrop) == backdrop by bits
}

// Painting relies on this to fill an opaque line without reading the pixels.
pub proof fn opaque_color_hides_backdrop(color: Color) {
  claim every backdrop: u32 {
    if color.alpha == 255 { blend(color.pixel(), 255, backdrop) == color.pixel() }
  }
}

// Going back relies on this to skip the pixels that have no mark.
pub proof fn no_mark_changes_nothing(source: u32, coverage: u8, backdrop: u32) {
  claim if blend(source, coverage, 0) == 0 { blend(source, coverage, backdrop) == backdrop }

  prove scaled(backdrop, 255) == backdrop by bits
}
