import underlines { Color, Dots, Frame, Hover, Link, ShortBuffer, Style, Wave }
import ./pictures { block, link_page, link_style, runs, text_line }

const first = text_line(40, 99, 10)
const second = text_line(0, 39, 30)
const dotted = Style { ..link_style, pattern: :dotted(Dots { gap: 2 }), thickness: 4 }

const wavy = Style {
  ..link_style,
  pattern: :wavy(Wave { amplitude: 2, wavelength: 16 }),
  color: Color(225, 40, 100, 128),
  ends: :round,
}

const red: u32 = 0xffff_0000

fn blank_page() -> List<u32> { List.filled(link_page.buffer_size(), u32(0)) }

// Its pixels all differ.
fn busy_page() -> List<u32> {
  List.filled_by(link_page.buffer_size(), at => 0xff00_0000 | u32(at * 3001))
}

test "a hover goes forward and back over the lines" {
  var pixels = blank_page(), hover = Hover(Link([], [first, second]), link_page)
  hover.step(edit pixels, 0.3)
  expect (runs(pixels, 12), runs(pixels, 32)) == ([(40, 69)], [])
  hover.step(edit pixels, 0.75)
  expect (runs(pixels, 12), runs(pixels, 32)) == ([(40, 99)], [(0, 14)])
  hover.step(edit pixels, 0.5)
  expect (runs(pixels, 12), runs(pixels, 32)) == ([(40, 89)], [])
}

test "a step within a gap changes nothing" {
  var pixels = blank_page(), hover = Hover(Link([block(60, 14, 2, 16)], [first, second]), link_page)
  hover.step(edit pixels, 0.19)
  before = copy pixels
  hover.step(edit pixels, 0.23)
  expect pixels == before
  hover.step(edit pixels, 0.3)
  expect runs(pixels, 12) == [(40, 58), (63, 69)]
}

test "going back takes a dot away whole" {
  var pixels = blank_page(), hover = Hover(Link([], [text_line(0, 39, 30, dotted)]), link_page)
  hover.step(edit pixels, 0.325)
  expect runs(pixels, 33) == [(0, 3), (6, 9), (12, 15)]
  hover.step(edit pixels, 0.3)
  for y in 32..=35 { expect runs(pixels, y) == [(0, 3), (6, 9)] }
}

test "each step leaves the page as one draw would, and a pixel that isn't painted is left alone" {
  link = Link([], [text_line(40, 99, 10, wavy), text_line(0, 39, 30, wavy)])
  var pixels = busy_page(), hover = Hover(link, link_page)
  for progress in [1.0, 0.2, 0.9, -0.5, 1.3] {
    var once = busy_page()
    link.draw(edit once, link_page, progress)
    hover.step(edit pixels, progress)
    expect pixels == once
  }

  var expected = busy_page()
  expected[link_page.index(44, 17)] = red
  pixels[link_page.index(44, 17)] = red
  hover.step(edit pixels, 0.0)
  expect pixels == expected
}

test "a pixel goes back to what it was just before it was last painted" {
  var pixels = busy_page(), hover = Hover(Link([], [first, second]), link_page)
  var expected = busy_page()
  hover.step(edit pixels, 1.0)
  hover.step(edit pixels, 0.3)

  // The first of these is under the line now, and the second isn't.
  pixels[link_page.index(69, 12)] = red
  pixels[link_page.index(70, 12)] = red
  expected[link_page.index(70, 12)] = red
  hover.step(edit pixels, 1.0)
  hover.step(edit pixels, 0.0)
  expect pixels == expected
}

test "a transparent line paints nothing, so going back touches nothing" {
  clear = Style { ..each(link_style, dotted, wavy), color: Color(255, 255, 255, 0) }
  var pixels = blank_page(), hover = Hover(Link([], [text_line(40, 99, 10, clear)]), link_page)
  hover.step(edit pixels, 1.0)
  pixels = busy_page()
  hover.step(edit pixels, 0.0)
  expect pixels == busy_page()
}

test "a step that fails changes neither the pixels nor the hover" {
  frame = Frame(50, 0, 30, 13)
  var pixels = List.filled(30 * 13, u32(0)), hover = Hover(Link([], [first, second]), frame)
  expect hover.step(edit pixels[1..], 1.0) fails ShortBuffer { needed: 390, given: 389 }
  expect pixels.all(pixel => pixel == 0)
  hover.step(edit pixels, 1.0)
  expect pixels == List.filled(30 * 12, u32(0)) + List.filled(30, u32(0xff00_0000))
}
