// Checks the rules for links and hovers on generated passages, against the plain version.

import random { Rng }
import underlines { Frame, Hover, RefusedLine }
import ./helpers/pictures { blank, drawn }
import ./helpers/plain_links { Passage, Stop }
import ./helpers/scenes { any_frame, any_pixels, is_too_close }

fn passages_from(edit rng: Rng) -> List<Passage> { List.filled_by(3, _ => Passage(edit rng, 25)) }

// Eighths often put the edge halfway across a column.
fn any_progress(edit rng: Rng) -> F64 {
  if rng.chance(0.5) { F64(rng.between(-1, 9)) / 8.0 } else { rng.float() }
}

fn page_or_part(edit rng: Rng, passage: Passage) -> Frame {
  if rng.chance(0.5) { passage.page() } else { any_frame(edit rng, passage.page()) }
}

test "a link is refused just when the plain version refuses it" (seed: u32) {
  var rng = random.new(seed)
  for _ in 0..10 {
    var passage = Passage(edit rng, rng.between(2, 16))
    for edit spans in passage.lines {
      for edit span in spans { span.left -= Int(rng.chance(0.03)) }
    }

    var refusal: RefusedLine? = none
    _ = passage.link() catch RefusedLine(refused) { refusal = refused }
    expect refusal == passage.refusal()
  }
}

test "at 1, each line has the pieces and pixels that it would have alone" (seed: u32) {
  var rng = random.new(seed)
  for passage in passages_from(edit rng) {
    (link, frame) = (passage.link(), page_or_part(edit rng, passage))
    var pixels = any_pixels(edit rng, frame.buffer_size())
    var expected = copy pixels
    link.draw(edit pixels, frame)
    for line in 0..passage.lines.size {
      alone = passage.scene(line).underline()
      expect link.lines[line].pieces == alone.pieces
      alone.draw(edit expected, frame)
    }

    expect pixels == expected
  }
}

// Returns where in the buffer the stop paints. `marks` has each line on a transparent page.
fn painted_by(stop: Stop, marks: [List<u32>], frame: Frame) -> List<Int> {
  stop.draws
    .filter(x => frame.columns().has(x))
    .flat_map(x => List.filled_by(frame.height, row => frame.index(x, frame.top + row)))
    .filter(at => marks[stop.line][at] != 0)
}

test "each step has the plain version's pixels and rectangles, though the caller paints too" (
  seed: u32,
) {
  var rng = random.new(seed)
  for passage in passages_from(edit rng) {
    (track, frame) = (passage.track(), page_or_part(edit rng, passage))
    lines = List.filled_by(passage.lines.size, line => passage.scene(line).underline())
    marks = lines.map(line => drawn(line, frame))
    var pixels = any_pixels(edit rng, frame.buffer_size() + rng.below(2) * 9)
    var saved = Map<Int, u32>(), hover = Hover(passage.link(), frame), last = 0.0
    for _ in 0..6 {
      for _ in 0..pixels.size / 8 {
        pixels[rng.below(pixels.size)] = u32.wrap(rng.next()) | 0xff00_0000
      }

      var whole = copy pixels, expected = copy pixels
      for line in lines { line.draw(edit whole, frame) }
      progress = any_progress(edit rng)
      stops = track.filter(stop => stop.shows_at(progress) != stop.shows_at(last))
      for at in stops.flat_map(stop => painted_by(stop, marks, frame)) {
        if progress > last { saved[at] = pixels[at] }
        expected[at] = if progress > last { whole[at] } else { saved[at] }
      }

      expect hover.step(edit pixels, progress) == passage.rectangles(stops, frame)
      expect pixels == expected
      last = progress
    }
  }
}

test "after any steps the page is as one draw leaves it, and each change is in a rectangle" (
  seed: u32,
) {
  var rng = random.new(seed)
  for passage in passages_from(edit rng) {
    (link, frame) = (passage.link(), page_or_part(edit rng, passage))
    backdrop = any_pixels(edit rng, frame.buffer_size())
    var pixels = copy backdrop, hover = Hover(link, frame)
    for progress in List.filled_by(6, _ => any_progress(edit rng)) + [0.0] {
      var once = copy backdrop, before = copy pixels
      link.draw(edit once, frame, progress)
      changed = hover.step(edit pixels, progress)
      expect pixels == once

      for at, pixel in pixels {
        if pixel == before[at] { continue }
        (x, y) = (frame.left + at % frame.stride, frame.top + at / frame.stride)
        expect changed.any(part => part.columns.has(x) and part.rows.has(y))
      }
    }

    expect pixels == backdrop
  }
}

test "no line comes within its clearance of any line's ink" (seed: u32) {
  var rng = random.new(seed)
  for passage in passages_from(edit rng) {
    (page, ink) = (passage.page(), passage.scene(0).ink())
    var pixels = blank(page)
    passage.link().draw(edit pixels, page, any_progress(edit rng))
    spans = passage.lines.flatten()
    for at, pixel in pixels {
      if pixel == 0 { continue }

      // A line's rows are the 25 that start 2 above its highest baseline.
      (x, y) = (page.left + at % page.width, page.top + at / page.width)
      own = spans.first_where(
        span => span.left <= x < span.right and span.baseline / 25 == (y + 2) / 25
      )
      expect own is some(span) and not is_too_close(ink, x, y, span.style.clearance)
    }
  }
}
