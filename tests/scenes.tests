// Generates runs of text, and measures their clearance the slow way.

import random { Rng }
import underlines { Color, Dots, Ends, Frame, Glyph, Pattern, Span, Style, Underline, Wave }

// Every scene fits in this frame, with room to spare.
pub const page = Frame(-30, -8, 150, 32)

pub data Bitmap { frame: Frame, coverage: List<u8> }

pub data Scene { bitmaps: List<Bitmap>, spans: List<Span> }

pub fn Scene.new(edit rng: Rng) -> Scene {
  bitmaps = List.filled_by(rng.below(7), _ => any_bitmap(edit rng))
  var spans = List<Span>(), left = rng.between(-25, 0), style = any_style(edit rng)
  for _ in 0..rng.between(1, 4) {
    width = if rng.chance(0.25) { rng.below(4) } else { rng.between(4, 26) }
    spans.push(Span { left, right: left + width, baseline: Int(rng.chance(0.1)), style })
    left += width + Int(rng.chance(0.15))
    if rng.chance(0.6) { style = restyled(edit rng, style) }
  }

  Scene { bitmaps, spans }
}

fn any_bitmap(edit rng: Rng) -> Bitmap {
  frame = Frame(rng.between(-28, 70), rng.between(-8, 12), rng.below(7), rng.below(9))
  coverage = List.filled_by(frame.buffer_size(), _ => {
    if rng.chance(0.3) { u8(rng.between(1, 255)) } else { 0 }
  })

  Bitmap { frame, coverage }
}

fn any_style(edit rng: Rng) -> Style {
  Style {
    pattern: any_pattern(edit rng),
    color: Color(u8(rng.below(256)), 40, u8(rng.below(256))),
    offset: rng.between(-2, 4),
    thickness: u16(rng.between(1, 6)),
    clearance: u16(rng.below(5)),
    min_length: rng.below(12),
    ends: Ends.all[rng.below(Ends.all.size)],
  }
}

fn any_pattern(edit rng: Rng) -> Pattern {
  match rng.below(3) {
    0 => :solid
    1 => :wavy(Wave { amplitude: u16(rng.below(5)), wavelength: u16(rng.between(1, 24)) })
    else => :dotted(Dots { gap: u16(rng.below(5)) })
  }
}

// Often keeps the line's shape and place, since that's when spans join.
fn restyled(edit rng: Rng, style: Style) -> Style {
  other = any_style(edit rng)
  match rng.below(3) {
    0 => other
    1 => Style { ..other, pattern: style.pattern }
    else => Style {
      ..other,
      pattern: style.pattern,
      offset: style.offset,
      thickness: style.thickness,
    }
  }
}

pub fn Scene.underline(self) -> Underline {
  Underline(@bitmaps.map(bitmap => Glyph(bitmap.frame, bitmap.coverage)), @spans)
}

pub fn Scene.span_at(self, x: Int) -> Span? {
  @spans.first_where(span => span.left <= x < span.right)
}

// Lists every pixel of ink.
pub fn Scene.ink(self) -> List<(Int, Int)> {
  var pixels = List<(Int, Int)>()
  for Bitmap { frame, coverage } in @bitmaps {
    for at, byte in coverage {
      if byte > 0 {
        pixels.push((frame.left + at % frame.width, frame.top + at / frame.width))
      }
    }
  }

  pixels
}

pub fn is_too_close(ink: [(Int, Int)], x: Int, y: Int, clearance: Int) -> Bool {
  ink.any(((ink_x, ink_y)) => {
    across = max((x - ink_x).abs() - 1, 0)
    down = max((y - ink_y).abs() - 1, 0)
    (x, y) == (ink_x, ink_y) or across * across + down * down < clearance * clearance
  })
}
