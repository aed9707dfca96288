// Follows README.md's advice for animations that would otherwise share pixels or serve two buffers.

import underlines { Color, Frame, Hover, Link, Reveal, Style, Underline }
import ./helpers/builders { span }
import ./helpers/pictures { blank, white }

const flat = Style { offset: 0, thickness: 1, clearance: 0, ends: :flat }

// This one shows a pixel that's painted twice.
const translucent = Style { ..flat, color: Color(0, 0, 200, 128) }

const page = Frame(0, 0, 20, 1)

fn link_over(left: Int, right: Int, style: Style) -> Link { Link([], [[span(left, right, style)]]) }

// Returns the white page with each link drawn on it at its progress.
fn page_with(links: [(Link, F64)]) -> List<u32> {
  var pixels = blank(page, white)
  for (link, progress) in links { link.draw(edit pixels, page, progress) }
  pixels
}

// Steps go from 0 to 1 in quarters.
type Quarters = Int where 0 <= it <= 4

fn progress_of(quarters: Quarters) -> F64 { F64(quarters) / 4.0 }

test "links that share a column fade in any order, with an inset" (steps: List<(Bool, Quarters)>) {
  style = Style { ..translucent, inset: 1 }
  links = [link_over(0, 10, style), link_over(9, 20, style)]
  var pixels = blank(page, white), hovers = links.map(link => Hover(link, page)), shown = [0.0, 0.0]

  // The pointer ends by moving from the first to the second, and then leaving.
  for (is_second, quarters) in steps + [(false, 4), (true, 4), (false, 0), (true, 0)] {
    shown[Int(is_second)] = progress_of(quarters)
    _ = hovers[Int(is_second)].step(edit pixels, progress_of(quarters))
    expect pixels == page_with([(links[0], shown[0]), (links[1], shown[1])])
  }

  expect pixels == blank(page, white)
}

test "a returning pointer turns the same hover around, or replaces one that's back at 0" {
  link = link_over(0, 20, translucent)
  var pixels = blank(page, white), hover = Hover(link, page)
  for progress in [1.0, 0.5] { _ = hover.step(edit pixels, progress) }
  if each(false, true) {
    _ = hover.step(edit pixels, 0.0)
    hover = Hover(link, page)
  }

  for progress in [0.5, 1.0, 0.0] {
    _ = hover.step(edit pixels, progress)
    expect pixels == page_with([(link, progress)])
  }

  expect pixels == blank(page, white)
}

test "swapped buffers each have their own hover" (steps: List<Quarters>) {
  link = link_over(0, 20, translucent)
  var buffers = [blank(page, white), blank(page, white)]
  var hovers = [Hover(link, page), Hover(link, page)]

  // The last progress goes to both.
  for turn, quarters in steps + [4, 0, 0] {
    _ = hovers[turn % 2].step(edit buffers[turn % 2], progress_of(quarters))
    expect buffers[turn % 2] == page_with([(link, progress_of(quarters))])
  }

  expect buffers == [blank(page, white), blank(page, white)]
}

test "swapped buffers each have their own reveal" {
  link = link_over(0, 20, translucent)
  var buffers = [blank(page, white), blank(page, white)]
  var reveals = [Reveal(link.lines[0]), Reveal(link.lines[0])]
  for turn, progress in [0.25, 0.5, 0.75, 1.0, 1.0] {
    reveals[turn % 2].advance(edit buffers[turn % 2], page, progress)
    expect buffers[turn % 2] == page_with([(link, progress)])
  }
}

const tiles = [Frame(0, 0, 10, 1), Frame(10, 0, 10, 1)]

test "tiles each have their own reveal" {
  line = Underline([], [span(0, 20, flat)])
  var buffers = tiles.map(tile => blank(tile, white)), reveals = tiles.map(_ => Reveal(line))
  for i, tile in tiles { reveals[i].advance(edit buffers[i], tile, 0.75) }
  expect buffers[0] + buffers[1]
    == List.filled_by(20, x => if x < 15 { 0xff00_0000 } else { white })

  for i, tile in tiles {
    var once = blank(tile, white)
    line.draw(edit once, tile)
    reveals[i].advance(edit buffers[i], tile, 1.0)
    expect buffers[i] == once
  }
}

test "tiles each have their own hover" (steps: List<Quarters>) {
  link = link_over(0, 20, translucent)
  var buffers = tiles.map(tile => blank(tile, white)), hovers = tiles.map(tile => Hover(link, tile))
  for quarters in steps + [3, 0] {
    for i, edit hover in hovers { _ = hover.step(edit buffers[i], progress_of(quarters)) }
    expect buffers[0] + buffers[1] == page_with([(link, progress_of(quarters))])
  }
}

test "an animation of no duration goes straight to its final progress" {
  link = link_over(0, 20, translucent)
  var revealed = blank(page, white), animation = Reveal(link.lines[0])
  animation.advance(edit revealed, page, 1.0)
  expect revealed == page_with([(link, 1.0)])

  var hovered = blank(page, white), hover = Hover(link, page)
  for progress in [1.0, 0.0] {
    _ = hover.step(edit hovered, progress)
    expect hovered == page_with([(link, progress)])
  }
}
