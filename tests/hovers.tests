import underlines { Color, Direction, Frame, Hover, Interval, Link, Rectangle, ShortBuffer, Style }
import ./helpers/builders { block, common_wave, dotted, solid }
import ./helpers/link_fixtures { first, link_page, runs, second, text_line }
import ./helpers/measures { piece_bounds }
import ./helpers/pictures { blank }

const pink_wave = Style { ..common_wave, color: Color(225, 40, 100, 128), ends: :round }
const red: u32 = 0xffff_0000

// Its pixels all differ.
fn busy_page() -> List<u32> {
  List.filled_by(link_page.buffer_size(), at => 0xff00_0000 | u32(at * 3001))
}

fn rectangle(columns: (Int, Int), rows: (Int, Int)) -> Rectangle {
  Rectangle { columns: Interval(columns.0, columns.1), rows: Interval(rows.0, rows.1) }
}

fn in_first(left: Int, right: Int) -> Rectangle { rectangle((left, right), (12, 14)) }

fn in_second(left: Int, right: Int) -> Rectangle { rectangle((left, right), (32, 34)) }

test "a hover goes forward and back over the lines" {
  var pixels = blank(link_page), hover = Hover(Link([], [first, second]), link_page)
  expect hover.step(edit pixels, 0.3) == [in_first(40, 70)]
  expect (runs(pixels, 12), runs(pixels, 32)) == ([(40, 70)], [])
  expect hover.step(edit pixels, 0.75) == [in_first(70, 100), in_second(0, 15)]
  expect (runs(pixels, 12), runs(pixels, 32)) == ([(40, 100)], [(0, 15)])
  expect hover.step(edit pixels, 0.5) == [in_first(90, 100), in_second(0, 15)]
  expect (runs(pixels, 12), runs(pixels, 32)) == ([(40, 90)], [])
  expect hover.step(edit pixels, 0.5) == []
}

test "each side of the anchor has its own rectangles, in track order" {
  lines = [first, text_line(0, 41, 30)]
  var pixels = blank(link_page), hover = Hover(Link([], lines, from: :middle), link_page)
  expect hover.step(edit pixels, 0.5) == [in_first(65, 90), in_first(90, 100), in_second(0, 16)]
  expect (runs(pixels, 12), runs(pixels, 32)) == ([(65, 100)], [(0, 16)])

  pixels = blank(link_page)
  hover = Hover(Link([], lines, :right_to_left, :middle), link_page)
  expect hover.step(edit pixels, 0.5) == [in_first(50, 75), in_first(40, 50), in_second(25, 41)]
}

test "a rectangle has all the rows of its line's box" {
  stepped = text_line(40, 70, 10) + text_line(70, 100, 15)
  var pixels = blank(link_page), hover = Hover(Link([], [stepped]), link_page)
  expect hover.step(edit pixels, 0.5) == [rectangle((40, 70), (12, 19))]
}

test "a dot that lies across the anchor goes with the side that has its leftmost column" {
  // The anchor is between the columns 19 and 20.
  link = Link([], [text_line(0, 40, 30, dotted)], from: :middle)
  var pixels = blank(link_page), hover = Hover(link, link_page)
  expect hover.step(edit pixels, 0.1) == [rectangle((18, 22), (32, 36))]

  pixels = blank(link_page)
  hover = Hover(Link([], [text_line(0, 40, 10, dotted)], from: :middle), link_page)
  expect hover.step(edit pixels, 1.0)
    == [rectangle((0, 22), (12, 16)), rectangle((24, 40), (12, 16))]
}

test "each line is inset as it would be alone, and the track goes by the shortened pieces" {
  inset = Style { ..solid, inset: 5 }
  lines = [text_line(40, 100, 10, inset), text_line(0, 40, 30, inset)]
  (direction, in_next) =
    each((Direction.left_to_right, (5, 15)), (Direction.right_to_left, (25, 35)))
  link = Link([], lines, direction)
  expect link.lines.map(piece_bounds) == [[(45, 95)], [(5, 35)]]

  var pixels = blank(link_page), hover = Hover(link, link_page)
  expect hover.step(edit pixels, 0.75) == [in_first(45, 95), in_second(in_next.0, in_next.1)]
  expect (runs(pixels, 12), runs(pixels, 32)) == ([(45, 95)], [in_next])
}

test "a hover of a link with no lines returns no rectangles" {
  var pixels = blank(link_page), hover = Hover(Link([], []), link_page)
  expect hover.step(edit pixels, 1.0) == []
  expect pixels == blank(link_page)
}

test "a step within a gap changes nothing" {
  var pixels = blank(link_page)
  var hover = Hover(Link([block(60, 14, 2, 16)], [first, second]), link_page)
  _ = hover.step(edit pixels, 0.19)
  before = copy pixels
  expect hover.step(edit pixels, 0.23) == []
  expect pixels == before
  expect hover.step(edit pixels, 0.3) == [in_first(63, 70)]
  expect runs(pixels, 12) == [(40, 59), (63, 70)]
}

test "going back takes a dot away whole" {
  var pixels = blank(link_page), hover = Hover(Link([], [text_line(0, 40, 30, dotted)]), link_page)
  _ = hover.step(edit pixels, 0.325)
  expect runs(pixels, 33) == [(0, 4), (6, 10), (12, 16)]
  expect hover.step(edit pixels, 0.3) == [rectangle((12, 16), (32, 36))]
  for y in 32..=35 { expect runs(pixels, y) == [(0, 4), (6, 10)] }
}

test "each step leaves the page as one draw would, and a pixel that isn't painted is left alone" {
  link = Link([], [text_line(40, 100, 10, pink_wave), text_line(0, 40, 30, pink_wave)])
  var pixels = busy_page(), hover = Hover(link, link_page)
  for progress in [1.0, 0.2, 0.9, -0.5, 1.3] {
    var once = busy_page()
    link.draw(edit once, link_page, progress)
    _ = hover.step(edit pixels, progress)
    expect pixels == once
  }

  var expected = busy_page()
  expected[link_page.index(44, 17)] = red
  pixels[link_page.index(44, 17)] = red
  _ = hover.step(edit pixels, 0.0)
  expect pixels == expected
}

test "a pixel goes back to what it was just before it was last painted" {
  var pixels = busy_page(), hover = Hover(Link([], [first, second]), link_page)
  var expected = busy_page()
  _ = hover.step(edit pixels, 1.0)
  _ = hover.step(edit pixels, 0.3)

  // The first of these is under the line now, and the second isn't.
  pixels[link_page.index(69, 12)] = red
  pixels[link_page.index(70, 12)] = red
  expected[link_page.index(70, 12)] = red
  _ = hover.step(edit pixels, 1.0)
  _ = hover.step(edit pixels, 0.0)
  expect pixels == expected
}

test "a transparent line paints nothing, so going back touches nothing" {
  clear = Style { ..each(solid, dotted, pink_wave), color: Color(255, 255, 255, 0) }
  var pixels = blank(link_page), hover = Hover(Link([], [text_line(40, 100, 10, clear)]), link_page)
  _ = hover.step(edit pixels, 1.0)
  pixels = busy_page()
  _ = hover.step(edit pixels, 0.0)
  expect pixels == busy_page()
}

test "a step that fails changes neither the pixels nor the hover" {
  frame = Frame(50, 0, 30, 13)
  var pixels = List.filled(30 * 13, u32(0)), hover = Hover(Link([], [first, second]), frame)
  expect hover.step(edit pixels[1..], 1.0) fails ShortBuffer { needed: 390, given: 389 }
  expect pixels.all(pixel => pixel == 0)
  expect hover.step(edit pixels, 1.0) == [rectangle((50, 80), (12, 13))]
  expect pixels == List.filled(30 * 12, u32(0)) + List.filled(30, u32(0xff00_0000))
}
