// Which spans join, and how a piece looks where it steps or changes its wavelength. Glides are in
// glides.tests.

import underlines { Frame, MisplacedSpan, Style, Underline }
import ./helpers/builders { block, solid, span, wavy }
import ./helpers/measures { coverage_at, is_unbroken_at, mark_count, painted_rows, piece_bounds }
import ./helpers/pictures { drawn, picture }

test "spans are one piece, and meet their minimums together, only if they share a row" {
  lower = Style { ..solid, offset: 4 }
  expect piece_bounds(Underline([], [span(0, 10, solid), span(10, 20, lower)]))
    == [(0, 10), (10, 20)]

  strict = Style { ..solid, min_length: 12 }
  expect Underline([], [span(0, 10, strict), span(10, 20, Style { ..strict, offset: 4 })]).pieces
    == []

  nearer = Style { ..strict, offset: 3 }
  line = Underline([], [span(0, 10, strict), span(10, 20, nearer)])
  expect piece_bounds(line) == [(0, 20)]
  expect picture(line, Frame(0, 1, 20, 5)) == """
    ....................
    ##########..........
    ####################
    ..........##########
    ....................
    """

  expect Underline([], [span(0, 10, strict), span(9, 20, nearer)]) fails MisplacedSpan { index: 1 }
}

test "a wave has no barb or notch where its wavelength changes" {
  line = Underline([], [span(0, 70, wavy(6, 20, 2, 4)), span(70, 140, wavy(6, 90, 2, 4))])
  (x, y, expected) = each((69, 12, 0.03), (69, 13, 0.0), (70, 7, 0.89))
  expect coverage_at(line, x, y).is_near(expected, 0.1)
}

const page = Frame(0, 0, 100, 18)
const left_part = Frame(0, 0, 40, 18)
const right_part = Frame(40, 0, 60, 18)

test "a taper just past a change of font doesn't float clear of the line" {
  small = Style { offset: 3, thickness: 2, clearance: 2, min_length: 12, ends: :tapered }
  large = Style { ..small, offset: 4, thickness: 6, clearance: 3 }
  line = Underline([block(46, -10, 4, 25)], [span(0, 40, small), span(40, 100, large)])
  expect piece_bounds(line) == [(0, 43), (53, 100)]
  expect is_unbroken_at(drawn(line, page), page, 40)
  expect painted_rows(line, left_part) == (3, 5) and painted_rows(line, right_part) == (4, 10)
  expect picture(line, Frame(34, 2, 10, 6)) == """
    ..........
    ###986....
    ######852.
    ......642.
    ..........
    ..........
    """
}

test "a wave that steps is unbroken" {
  small = Style { ..wavy(2, 16, 3, 2), clearance: 2, min_length: 12 }
  large = Style { ..wavy(3, 28, 6, 3), clearance: 4, min_length: 12 }
  glyphs = [block(48, -10, 12, 11), block(33, -10, 2, 25), block(30, 13, 1, 1)]
  line = Underline(glyphs, [span(0, 40, small), span(40, 100, large)])
  expect piece_bounds(line) == [(0, 31), (37, 100)]
  expect is_unbroken_at(drawn(line, page), page, 40)
  expect painted_rows(line, left_part) == (3, 9) and painted_rows(line, right_part) == (6, 15)
  expect picture(line, Frame(36, 3, 16, 12)) == """
    ................
    .11.............
    .881............
    .7#861..........
    .18##71.........
    ..18##81........
    ....###81.......
    ....49##81....16
    .....4###831369#
    ......49########
    .......39######8
    ........1699863.
    """
}

// The specks keep a glide away from both sides of column 40.
const specks = [block(38, 14, 1, 1), block(41, 2, 1, 1)]

test "a wave doesn't bend toward a step that a gap takes away" {
  spans = [span(0, 40, wavy(2, 16, 3, 2)), span(40, 100, wavy(3, 16, 6, 3))]
  (glyphs, before) = (specks[..] + [block(41, -10, 1, 25)], Frame(0, 0, 40, 18))
  expect piece_bounds(Underline(glyphs, spans)) == [(0, 40), (43, 100)]
  expect drawn(Underline(glyphs, spans), before) == drawn(Underline([], spans[..1]), before)
}

test "an inset that takes a step away doesn't straighten the wave beside it" {
  first = span(0, 40, wavy(2, 16, 3, 2, :flat))
  second = wavy(3, 16, 6, 3, :flat)
  whole = Underline(specks, [first, span(40, 100, second)])
  cut = Underline(specks, [first, span(40, 100, Style { ..second, inset: each(60, 61) })])
  before = Frame(0, 0, cut.pieces[0].end, 18)
  expect drawn(cut, before) == drawn(whole, before)
  expect drawn(cut, before) != drawn(Underline([], [first]), before)
}

// A generated line found this. The taper starts in column 29, where its pen still reaches the quick
// wave across the gap. The spans before that one set the phase.
test "a taper is one mark beside a wavelength of one pixel" {
  spans = [
    span(0, 10, Style { ..wavy(1, 19, 4, 9, :flat), clearance: 0 }),
    span(10, 20, wavy(1, 20, -4, 7, :flat)),
    span(20, 28, wavy(4, 1, -8, 3, :flat)),
    span(28, 48, wavy(2, 17, 1, 4, :tapered)),
    span(48, 68, wavy(3, 19, 8, 6, :flat)),
    span(68, 71, Style { ..wavy(4, 10, 16, 2, :tapered), clearance: 0 }),
    span(71, 76, wavy(2, 1, 18, 1, :flat)),
  ]

  dust = [(10, 6), (10, -6), (27, 4), (28, 10), (71, 24)].map(((x, y)) => block(x, y, 1, 1))
  line = Underline(dust + [block(13, -8, 1, 34)], spans)
  expect piece_bounds(line) == [(0, 12), (15, 28), (29, 76)]
  for piece in line.pieces {
    frame = Frame(piece.start, -8, piece.length(), 34)
    expect mark_count(drawn(line, frame), frame) == 1
  }
}
