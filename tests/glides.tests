// Whether and where a wave glides into one of another size or height, and how the glide looks.

import underlines { Frame, Glyph, Span, Style, Underline, Wave }
import ./helpers/builders { block, common_wave, span, thin_wave, wavy }
import ./helpers/measures { coverage_at, mark_count, piece_bounds }
import ./helpers/pictures { drawn, picture }

// Its rows are 3 to 8.
const small = Style { ..wavy(2, 16, 3, 2), clearance: 2 }

// Its rows are 6 to 14.
const large = Style { ..wavy(3, 28, 6, 3), clearance: 4 }

fn small_then_large() -> List<Span> { [span(0, 40, small), span(40, 100, large)] }

fn small_between_large(end: Int) -> List<Span> {
  [span(0, 40, large), span(40, end, small), span(end, 120, large)]
}

// Returns the span with the size and height of `other`, and its own wavelength.
fn resized(own: Span, other: Span) -> Span {
  (:wavy(wave), :wavy(like)) = (own.style.pattern, other.style.pattern) else panic("both are waves")
  pattern = Wave { ..wave, amplitude: like.amplitude }
  span(own.left, own.right, Style { ..other.style, pattern: :wavy(pattern) })
}

// Lists the columns that wouldn't look the same if the whole wave had their span's size and height.
// Those are in a glide, or are bent toward a step.
fn reshaped_columns(glyphs: [Glyph], spans: [Span]) -> List<Int> {
  line = Underline(glyphs, spans)
  spans.flat_map(own => {
    level = Underline(glyphs, spans.map(other => resized(other, own)))
    columns(own.left, own.right).filter(x => {
      drawn(line, Frame(x, 0, 1, 18)) != drawn(level, Frame(x, 0, 1, 18))
    })
  })
}

fn columns(start: Int, end: Int) -> List<Int> { List.filled_by(end - start, k => start + k) }

fn is_blank(line: Underline, frame: Frame) -> Bool { drawn(line, frame).all(pixel => pixel == 0) }

test "a wave glides into a heavier and lower one, with no step" {
  line = Underline([], [span(0, 4, thin_wave), span(4, 24, common_wave)])
  expect picture(line, Frame(0, 0, 24, 8)) == """
    .279962.................
    59411593................
    71....394.......1489973.
    1......295.....38######6
    ........2972.26##841159#
    .........28#9##951....28
    ..........136641.......1
    ........................
    """
}

test "a wave glides into a heavier one that takes up the same rows" {
  heavy = wavy(1, 16, 0, 3, :flat)
  line = Underline([], [span(0, 4, thin_wave), span(4, 40, heavy)])

  // The join is at a crest, where the light wave has one row and the heavy one would have three.
  expect picture(line, Frame(3, 2, 2, 1)) == ".."
  after = Frame(20, 0, 20, 5)
  expect drawn(line, after) == drawn(Underline([], [span(0, 40, heavy)]), after)
}

test "a wave doesn't glide into ink that's near the earlier wave's rows" {
  // The glide's last column is 19, so a speck at 20 is in its way, and one at 21 isn't.
  lower = Style { ..thin_wave, offset: 3 }
  spans = [span(0, 4, thin_wave), span(4, 24, lower)]
  line = Underline([block(each(7, 20), -1, 1, 1)], spans)
  expect piece_bounds(line) == [(0, 24)]
  after = Frame(4, 0, 20, 8)
  expect drawn(line, after) == drawn(Underline([], [span(0, 24, lower)]), after)

  page = Frame(0, 0, 24, 8)
  expect drawn(Underline([block(21, -1, 1, 1)], spans), page) == drawn(Underline([], spans), page)
}

test "a wave glides before the join, if a letter after it is near the earlier wave's rows" {
  glyphs = [block(48, -10, 12, 11)]
  line = Underline(glyphs, small_then_large())
  expect piece_bounds(line) == [(0, 100)]
  expect reshaped_columns(glyphs, small_then_large()) == columns(24, 40)
  expect is_blank(line, Frame(40, -10, 60, 16))
  expect picture(line, Frame(16, 2, 44, 14)) == """
    ............................................
    .379973.....................................
    6######61...................................
    #951159#82.......35531......................
    82....28#92....38####83..................368
    1......16#95236#######93...............38###
    .........49#######747##93............16#####
    ..........27####83...6##93..........39###963
    ............2442.....18###61......16####61..
    ......................28###96311369###93....
    .......................16############61.....
    .........................38########83.......
    ...........................36899863.........
    ............................................
    """
}

test "a wave steps if ink is near on both sides of the join" {
  glyphs = [block(48, -10, 12, 11), block(30, 13, 1, 1)]
  line = Underline(glyphs, small_then_large())
  expect piece_bounds(line) == [(0, 100)]

  // These only bend so that the two sides meet, and they stay in their own rows.
  expect reshaped_columns(glyphs, small_then_large()) == columns(35, 48)
  for outside in [
    Frame(0, 0, 40, 3),
    Frame(0, 9, 40, 9),
    Frame(40, 0, 60, 6),
    Frame(40, 15, 60, 3),
  ] {
    expect is_blank(line, outside)
  }
}

test "a descender opens its own gap in a glide, which stays after the join" {
  glyphs = [block(50, -10, 2, 25)]
  line = Underline(glyphs, small_then_large())
  expect piece_bounds(line) == [(0, 46), (56, 100)]
  expect reshaped_columns(glyphs, small_then_large()) == columns(40, 46) + columns(56, 68)
}

test "a glide before a join starts where an earlier one ends" {
  glyphs = [block(70, -10, 12, 11)]
  expect piece_bounds(Underline(glyphs, small_between_large(62))) == [(0, 120)]
  expect reshaped_columns(glyphs, small_between_large(62)) == columns(40, 62)

  // The first glide is in 40 to 55, as it is with no ink, and the second has the rest.
  first = Frame(40, 0, 16, 18)
  expect drawn(Underline(glyphs, small_between_large(62)), first)
    == drawn(Underline([], small_between_large(62)), first)
}

test "a wave steps if an earlier glide leaves no column before the join" {
  glyphs = [block(58, -10, 12, 11)]
  expect piece_bounds(Underline(glyphs, small_between_large(50))) == [(0, 120)]

  // The glide is in 40 to 49, and the rest bend toward the step.
  expect reshaped_columns(glyphs, small_between_large(50)) == columns(40, 58)
  expect is_blank(Underline(glyphs, small_between_large(50)), Frame(50, 0, 70, 6))
}

test "a glide before a join isn't stopped by ink that's only near an earlier glide's columns" {
  // This wave is lower than the first, so the speck is only near its rows.
  lower = Style { ..large, offset: 8 }
  spans = [span(0, 40, large), span(40, 62, small), span(62, 120, lower)]
  glyphs = [block(70, -10, 12, 11), block(50, 17, 1, 1)]
  expect reshaped_columns(glyphs, spans) == columns(40, 62)
}

test "a glide before a join has the last wavelength, and stays in the spans of its size" {
  quick = Style { ..small, pattern: :wavy(Wave { amplitude: 2, wavelength: 10 }) }
  glyphs = [block(48, -10, 12, 11)]
  spans = [span(0, 36, small), span(36, 40, quick), span(40, 100, large)]
  expect reshaped_columns(glyphs, spans) == columns(30, 40)
  expect reshaped_columns(glyphs, [span(0, 33, small), span(34, 40, small), spans[2]])
    == columns(34, 40)
}

test "a large wave has no barb where it glides into a small one" {
  line = Underline([], [span(0, 68, wavy(5, 34, 6, 5)), span(68, 140, wavy(2, 14, 6, 2))])
  expect coverage_at(line, 68, each(17, 18)) < 0.1
}

test "a taper isn't torn apart by a short, steep glide" {
  last = wavy(1, 33, 0, 5, :tapered)
  line = Underline([], [span(0, 29, wavy(6, 36, 4, 6)), span(29, each(30, 31), last)])
  frame = Frame(0, 0, 31, 22)
  expect mark_count(drawn(line, frame), frame) == 1
}

test "a far thicker wave across a gap changes nothing beyond three of the piece's thicknesses" {
  thin = span(40, 100, wavy(2, 40, 6, 1, :flat))
  stem = [block(39, 0, 1, 24)]

  // Both thick waves have run for whole cycles at the join.
  quick = Underline(stem, [span(0, 40, wavy(8, 4, -6, 12)), thin])
  slow = Underline(stem, [span(0, 40, wavy(8, 40, -6, 12)), thin])
  expect drawn(quick, Frame(43, 0, 57, 24)) == drawn(slow, Frame(43, 0, 57, 24))
}

test "a far thicker wave that an inset cuts off still reaches as far as it did without one" {
  thin = span(40, 100, wavy(2, 40, 6, 1, :flat))
  quick = wavy(8, 4, -6, 12, :flat)
  line = Underline([], [span(0, 40, Style { ..quick, inset: 40 }), thin])
  expect piece_bounds(line) == [(40, 100)]

  frame = Frame(40, -8, 60, 32)
  expect drawn(line, frame) == drawn(Underline([], [span(0, 40, quick), thin]), frame)

  // That's half of its own thickness, which is more than three of the piece's.
  slow = Underline([], [span(0, 40, Style { ..wavy(8, 40, -6, 12, :flat), inset: 40 }), thin])
  changed = columns(0, 100)
    .filter(x => drawn(line, Frame(x, -8, 1, 32)) != drawn(slow, Frame(x, -8, 1, 32)))
  expect changed == columns(40, 46)
}
