// Generates runs of text, and measures their clearance the slow way.

import random { Rng }
import underlines { Color, Dots, Ends, Frame, Glyph, Pattern, Span, Style, Underline, Wave }

// The largest that each part of a scene can be. Small scenes are crowded with joins and gaps. Large
// ones have spans that are several unrolled tiles long, and glyphs that are several strips wide.
pub table Scale | span: Int | glyph: Int | thickness: Int | clearance: Int | gap: Int | wave: Int {
  small         | 26        | 6          | 6              | 4              | 4        | 24
  large         | 600       | 80         | 10             | 12             | 160      | 300
}

pub data Bitmap { frame: Frame, coverage: List<u8> }

pub data Scene { bitmaps: List<Bitmap>, spans: List<Span> }

pub fn Scene.new(edit rng: Rng, scale: Scale) -> Scene {
  var spans = List<Span>(), left = rng.between(-scale.span, 0), style = any_style(edit rng, scale)
  for _ in 0..rng.between(1, 5) {
    width = if rng.chance(0.25) { rng.below(4) } else { rng.between(4, scale.span) }
    spans.push(Span { left, right: left + width, baseline: Int(rng.chance(0.1)), style })
    left += width + Int(rng.chance(0.15))
    if rng.chance(0.6) { style = restyled(edit rng, style, scale) }
  }

  // Some glyphs are beyond the ends of the line.
  margin = scale.glyph + scale.clearance
  bitmaps = List.filled_by(rng.below(7), _ => {
    x = rng.between(spans[0].left - margin, left + margin)
    any_bitmap(edit rng, x, scale)
  })

  if rng.chance(0.3) { give_insets(edit rng, edit spans, scale) }
  Scene { bitmaps, spans }
}

// Returns a wave whose font changes often, among specks of ink that are seldom near all its rows.
pub fn Scene.with_changing_wave(edit rng: Rng) -> Scene {
  var spans = List<Span>(), left = 0, style = any_style(edit rng, :small)
  for _ in 0..rng.between(2, 7) {
    other = any_style(edit rng, :small)
    var wave = any_wave(edit rng, :small)
    if rng.chance(0.3) and style.pattern is :wavy(earlier) {
      wave.amplitude = earlier.amplitude
      style = Style { ..other, offset: style.offset, thickness: style.thickness }
    } else {
      style = other
    }

    style.pattern = :wavy(wave)
    width = rng.below(if rng.chance(0.3) { 4 } else { 20 })
    spans.push(Span { left, right: left + width, baseline: 0, style })
    left += width + Int(rng.chance(0.05))
  }

  bitmaps = List.filled_by(rng.between(1, 8), _ => {
    Bitmap { frame: Frame(rng.between(0, left), rng.between(-6, 18), 1, 1), coverage: [255] }
  })

  if rng.chance(0.3) { give_insets(edit rng, edit spans, :small) }
  Scene { bitmaps, spans }
}

// Returns a solid or wavy line whose short spans all join, often by just one row, among descenders.
pub fn Scene.with_changing_rows(edit rng: Rng) -> Scene {
  is_wavy = rng.chance(0.5)
  var spans = List<Span>(), left = 0, top = 4, bottom = 8
  for _ in 0..rng.between(2, 7) {
    var style = any_style(edit rng, :large)
    wave = any_wave(edit rng, :small)
    height = style.thickness + if is_wavy { 2 * Int(wave.amplitude) } else { 0 }
    (highest, lowest) = (max(top + 1 - height, -8), min(bottom - 1, 26 - height))
    top = if rng.chance(0.5) {
      rng.between(highest, lowest)
    } else {
      [highest, lowest][rng.below(2)]
    }

    bottom = top + height
    style = Style {
      ..style,
      pattern: if is_wavy { :wavy(wave) } else { :solid },
      offset: top,
      clearance: u16(rng.below(2)),
      min_length: rng.below(4),
    }

    width = rng.between(1, if rng.chance(0.4) { 3 } else { 24 })
    spans.push(Span { left, right: left + width, baseline: 0, style })
    left += width
  }

  // A speck just outside a span's rows keeps a glide away.
  bitmaps = List.filled_by(rng.below(10), _ => {
    span = spans[rng.below(spans.size)]
    x = if rng.chance(0.5) { span.left } else { span.right - 1 }
    if rng.chance(0.8) {
      y = if rng.chance(0.5) { span.band().start - 2 } else { span.band().end + 1 }
      Bitmap { frame: Frame(x, y, 1, 1), coverage: [255] }
    } else {
      Bitmap { frame: Frame(x + rng.between(-6, 6), -8, 1, 34), coverage: List.filled(34, u8(255)) }
    }
  })

  if rng.chance(0.3) { give_insets(edit rng, edit spans, :small) }
  Scene { bitmaps, spans }
}

// Returns a line of one shape, whose many short spans have different minimums.
pub fn Scene.with_changing_minimum(edit rng: Rng) -> Scene {
  var spans = List<Span>(), left = 0, style = any_style(edit rng, :small)
  for _ in 0..rng.between(2, 12) {
    style.min_length = rng.below(if rng.chance(0.5) { 12 } else { 60 })
    width = rng.below(10)
    spans.push(Span { left, right: left + width, baseline: 0, style })
    left += width
  }

  bitmaps = List.filled_by(rng.below(3), _ => any_bitmap(edit rng, rng.between(0, left), :small))
  if rng.chance(0.3) { give_insets(edit rng, edit spans, :small) }
  Scene { bitmaps, spans }
}

// Most insets are a few columns, and some reach past their span or meet the other.
pub fn give_insets(edit rng: Rng, edit spans: [Span], scale: Scale) {
  for edit span in spans {
    span.style.inset = u16(rng.below(if rng.chance(0.7) { 8 } else { scale.span }))
  }
}

pub fn without_insets(take scene: Scene) -> Scene {
  for edit span in scene.spans { span.style.inset = 0 }
  scene
}

// The padding between rows has ink too, as it would in an atlas.
fn any_bitmap(edit rng: Rng, left: Int, scale: Scale) -> Bitmap {
  top = rng.between(-4 - scale.clearance, 8 + scale.clearance)
  var frame = Frame(left, top, rng.between(0, scale.glyph), rng.below(9))
  frame.stride += rng.below(3)
  density = if frame.width > 6 and rng.chance(0.5) { 0.02 } else { 0.3 }
  coverage = List.filled_by(frame.buffer_size(), _ => {
    if rng.chance(density) { u8(rng.between(1, 255)) } else { 0 }
  })

  Bitmap { frame, coverage }
}

fn any_style(edit rng: Rng, scale: Scale) -> Style {
  Style {
    pattern: any_pattern(edit rng, scale),
    color: Color(u8(rng.below(256)), u8(rng.below(256)), u8(rng.below(256))),
    offset: rng.between(-2, 4),
    thickness: u16(rng.between(1, scale.thickness)),
    clearance: u16(rng.between(0, scale.clearance)),
    min_length: rng.below(if rng.chance(0.75) { 12 } else { scale.span / 2 }),
    ends: Ends.all[rng.below(Ends.all.size)],
  }
}

// A short period is unrolled and a long one isn't, so a large scene has both.
fn any_pattern(edit rng: Rng, scale: Scale) -> Pattern {
  limits = if rng.chance(0.5) { scale } else { :small }
  match rng.below(3) {
    0 => :solid
    1 => :wavy(any_wave(edit rng, limits))
    else => :dotted(Dots { gap: u16(rng.between(0, limits.gap)) })
  }
}

fn any_wave(edit rng: Rng, scale: Scale) -> Wave {
  Wave { amplitude: u16(rng.below(5)), wavelength: u16(rng.between(1, scale.wave)) }
}

// Often keeps the line's shape and place, since that's when spans join.
fn restyled(edit rng: Rng, style: Style, scale: Scale) -> Style {
  other = any_style(edit rng, scale)
  match rng.below(3) {
    0 => other
    1 => Style { ..other, pattern: style.pattern }
    else => Style {
      ..other,
      pattern: style.pattern,
      offset: style.offset,
      thickness: style.thickness,
    }
  }
}

// Returns a frame that holds the whole line, with room to spare.
pub fn Scene.page(self) -> Frame {
  left = @spans[0].left - 12
  Frame(left, -8, @spans[@spans.size - 1].right + 12 - left, 34)
}

pub fn Scene.underline(self) -> Underline {
  Underline(@bitmaps.map(bitmap => Glyph(bitmap.frame, bitmap.coverage)), @spans)
}

pub fn Scene.span_at(self, x: Int) -> Span? {
  @spans.first_where(span => span.left <= x < span.right)
}

// Lists every pixel of ink.
pub fn Scene.ink(self) -> List<(Int, Int)> {
  var pixels = List<(Int, Int)>()
  for Bitmap { frame, coverage } in @bitmaps {
    for at, byte in coverage {
      if byte > 0 and at % frame.stride < frame.width {
        pixels.push((frame.left + at % frame.stride, frame.top + at / frame.stride))
      }
    }
  }

  pixels
}

pub fn is_too_close(ink: [(Int, Int)], x: Int, y: Int, clearance: Int) -> Bool {
  ink.any(((ink_x, ink_y)) => {
    across = max((x - ink_x).abs() - 1, 0)
    down = max((y - ink_y).abs() - 1, 0)
    (x, y) == (ink_x, ink_y) or across * across + down * down < clearance * clearance
  })
}

// Returns premultiplied pixels, of any alpha.
pub fn any_pixels(edit rng: Rng, count: Size) -> List<u32> {
  List.filled_by(count, _ => {
    pixel = u32.wrap(rng.next())
    pixel & ((pixel >> 24) * 0x0101_0101)
  })
}

// Returns a part of the page, which may cut the line on any side, and often has padding.
pub fn any_frame(edit rng: Rng, page: Frame) -> Frame {
  (left, top) = (rng.below(page.width), rng.below(page.height / 2))
  width = rng.between(0, min(page.width - left, if rng.chance(0.3) { 10 } else { page.width }))
  var frame = Frame(page.left + left, page.top + top, width, rng.between(0, page.height - top))
  if rng.chance(0.7) { frame.stride += rng.between(1, 12) }
  frame
}
