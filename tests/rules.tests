// Checks the rules in NOTES.md on the pixels of generated scenes.

import random { Rng }
import underlines { Anchor, Ends, Frame, Interval, Reveal, Span, Style }
import ./helpers/measures { is_unbroken_at, mark_count, piece_bounds }
import ./helpers/pictures { blank, drawn }
import ./helpers/plain_coverage
import ./helpers/plain_layout
import ./helpers/scenes { Scene, any_frame, any_pixels, give_insets, is_too_close, without_insets }

// Each seed gives several small scenes, a large one, and some that change one thing often.
fn scenes_from(seed: u32) -> List<Scene> {
  var rng = random.new(seed)
  mixed = List.filled_by(9, i => Scene(edit rng, if i < 8 { :small } else { :large }))
  mixed
    + List.filled_by(3, _ => Scene.with_changing_wave(edit rng))
    + List.filled_by(2, _ => Scene.with_changing_minimum(edit rng))
    + List.filled_by(3, _ => Scene.with_changing_rows(edit rng))
}

// Opaque lines are painted by code of their own, so some stay opaque.
fn with_any_alphas(edit rng: Rng, take scene: Scene) -> Scene {
  for edit span in scene.spans {
    if rng.chance(0.7) { span.style.color.alpha = u8(rng.below(256)) }
  }

  scene
}

fn painted_pixels(scene: Scene) -> List<(Int, Int)> {
  page = scene.page()
  var painted = List<(Int, Int)>()
  for at, pixel in drawn(scene.underline(), page) {
    if pixel != 0 {
      painted.push((page.left + at % page.width, page.top + at / page.width))
    }
  }

  painted
}

test "no pixel is painted within the clearance of ink, or outside the spans" (seed: u32) {
  for scene in scenes_from(seed) {
    ink = scene.ink()
    for (x, y) in painted_pixels(scene) {
      expect scene.span_at(x) is some(span) and not is_too_close(ink, x, y, span.style.clearance)
    }
  }
}

test "the pieces are the clear stretches that are long enough" (seed: u32) {
  for scene in scenes_from(seed) {
    expect piece_bounds(scene.underline()) == plain_layout.pieces(scene)
  }
}

test "with no minimum or inset, a span has the same gaps as it would have alone" (seed: u32) {
  for given in scenes_from(seed) {
    scene = without_insets(given)
    var whole = copy scene
    for edit span in whole.spans { span.style.min_length = 0 }

    pieces = whole.underline().pieces
    for span in whole.spans.filter(span => span.style.pattern is not :dotted(_)) {
      shares = pieces.map(piece => piece.intersection(Interval(span.left, span.right)))
      alone = Scene { ..scene, spans: [span] }
      expect shares.filter(share => not share.is_empty()) == alone.underline().pieces
    }
  }
}

test "a span keeps every column that it would have alone, whatever its neighbors ask" (seed: u32) {
  for given in scenes_from(seed) {
    scene = without_insets(given)
    pieces = scene.underline().pieces
    for span in scene.spans.filter(span => span.style.pattern is not :dotted(_)) {
      for own in Scene { ..scene, spans: [span] }.underline().pieces {
        expect pieces.any(piece => piece.start <= own.start and own.end <= piece.end)
      }
    }
  }
}

test "the painted columns are those of the pieces, less the gaps between dots" (seed: u32) {
  for scene in scenes_from(seed) {
    page = scene.page()
    line = scene.underline()
    dots = plain_layout.dots(scene)
    painted = Set.of(painted_pixels(scene).map(((x, _)) => x))
    for x in page.left..page.left + page.width {
      is_between_dots = scene.span_at(x) is some(span)
        and span.style.pattern is :dotted(_)
        and not dots.any(dot => dot.left <= x < dot.right)
      expect painted.has(x) == (line.pieces.any(piece => piece.has(x)) and not is_between_dots)
    }
  }
}

test "strong pixels touch wherever the rows or the thickness change within a piece" (seed: u32) {
  var rng = random.new(seed)
  for scene in scenes_from(seed) + List.filled_by(20, _ => Scene.with_changing_rows(edit rng)) {
    (line, page) = (scene.underline(), scene.page())
    pixels = drawn(line, page)
    for piece in line.pieces {
      for x in piece.start + 1..piece.end {
        if plain_layout.changes_at(scene, x) { expect is_unbroken_at(pixels, page, x) }
      }
    }
  }
}

test "a solid or wavy piece is one mark" (seed: u32) {
  var rng = random.new(seed)
  for _ in 0..20 {
    scene = Scene.with_changing_rows(edit rng)
    (line, page) = (scene.underline(), scene.page())
    for piece in line.pieces {
      frame = Frame(piece.start, page.top, piece.length(), page.height)
      expect mark_count(drawn(line, frame), frame) == 1
    }
  }
}

test "splitting a span in two changes no pixel" (seed: u32) {
  var rng = random.new(seed)
  for scene in scenes_from(seed) {
    var split = copy scene
    split.spans = scene.spans.flat_map(span => {
      at = rng.between(span.left, span.right)
      [Span { ..span, right: at }, Span { ..span, left: at }]
    })

    expect drawn(split.underline(), scene.page()) == drawn(scene.underline(), scene.page())
  }
}

test "a span's ends only matter if it holds a piece's first or last column" (seed: u32) {
  var rng = random.new(seed)
  for scene in scenes_from(seed) {
    line = scene.underline()
    outermost = line.pieces.flat_map(piece => [piece.start, piece.end - 1])
    var changed = copy scene
    for edit span in changed.spans {
      if outermost.any(x => span.left <= x < span.right) { continue }
      span.style.ends = Ends.all[rng.below(Ends.all.size)]
    }

    expect drawn(changed.underline(), scene.page()) == drawn(line, scene.page())
  }
}

// The package rounds each of a slice's two edges up to four times, each time by at most 1/512 of a
// row, and then rounds the coverage to a byte. Beside a step it rounds a few more times, but that
// hasn't been seen to add up to more.
const rounding_error = 8.0 / 512.0 + 0.5 / 255.0

test "every pixel has the plain version's coverage" (seed: u32) {
  for scene in scenes_from(seed) {
    expected = plain_coverage.coverage(scene)
    for at, pixel in drawn(scene.underline(), scene.page()) {
      expect (F64(pixel >> 24) / 255.0).is_near(expected[at], rounding_error)
    }
  }
}

// With the test above, this shows that the package's edges don't jump either.
test "unless the plain version's wave steps, its edges never jump" (seed: u32) {
  for scene in scenes_from(seed) {
    for jump in plain_coverage.jumps(scene) { expect jump.is_near(0.0, 1e-6) }
  }
}

// Blending rounds five times, each time by at most half a step.
const blending_error = 2.5

test "every channel is the plain version's, over any backdrop" (seed: u32) {
  var rng = random.new(seed)
  for opaque in scenes_from(seed) {
    scene = with_any_alphas(edit rng, opaque)
    page = scene.page()
    backdrop = any_pixels(edit rng, page.buffer_size())
    var pixels = copy backdrop
    scene.underline().draw(edit pixels, page)

    colors = plain_coverage.colors(scene)
    for at, share in plain_coverage.coverage(scene) {
      if share == 0.0 and pixels[at] == backdrop[at] { continue }
      expected = plain_coverage.blended(colors[at % page.width], share, backdrop[at])
      for i, channel in pixels[at].le_bytes() {
        expect F64(channel).is_near(expected[i], 255.0 * rounding_error + blending_error)
      }
    }
  }
}

test "a frame gets its part of the page, and its padding is left alone" (seed: u32, from: Anchor) {
  var rng = random.new(seed)
  for opaque in scenes_from(seed) {
    line = with_any_alphas(edit rng, opaque).underline()
    page = opaque.page()
    backdrop = any_pixels(edit rng, page.buffer_size())
    var whole = copy backdrop
    line.draw(edit whole, page)

    for _ in 0..4 {
      // The buffer may go on after the frame's last pixel.
      frame = any_frame(edit rng, page)
      var once = any_pixels(edit rng, frame.buffer_size() + rng.below(2) * (frame.stride + 9))
      var expected = copy once
      for row in 0..frame.height {
        for column in 0..frame.width {
          at = (frame.top - page.top + row) * page.width + frame.left - page.left + column
          once[row * frame.stride + column] = backdrop[at]
          expected[row * frame.stride + column] = whole[at]
        }
      }

      var staged = copy once, animation = Reveal(line, from)
      line.draw(edit once, frame)
      expect once == expected

      for progress in [rng.float(), rng.float(), 1.0] {
        animation.advance(edit staged, frame, progress)
      }

      expect staged == expected
    }
  }
}

test "revealing in stages ends with the pixels of drawing once" (seed: u32, from: Anchor) {
  var rng = random.new(seed)
  for opaque in scenes_from(seed) {
    // With a translucent line, a pixel that's painted twice comes out darker.
    var scene = copy opaque
    for edit span in scene.spans { span.style.color.alpha = u8(rng.between(40, 200)) }

    page = scene.page()
    var once = List.filled_by(page.buffer_size(), _ => u32.wrap(rng.next()) | 0xff00_0000)
    var staged = copy once, animation = Reveal(scene.underline(), from)
    scene.underline().draw(edit once, page)
    for _ in 0..rng.below(12) {
      animation.advance(edit staged, page, rng.float() * 1.2 - 0.1)
    }

    animation.advance(edit staged, page, 1.0)
    expect staged == once
  }
}

test "each dot is whole or absent at every stage of a reveal" (seed: u32, from: Anchor) {
  for scene in scenes_from(seed) {
    page = scene.page()
    finished = drawn(scene.underline(), page)
    dots = plain_layout.dots(scene)
    var pixels = blank(page)
    var animation = Reveal(scene.underline(), from)
    for stage in 1..20 {
      animation.advance(edit pixels, page, F64(stage) / 20.0)
      for dot in dots {
        size = dot.right - dot.left
        top = dot.span.baseline + dot.span.style.offset
        places = List.filled_by(size * size, i => page.index(dot.left + i % size, top + i / size))
        expect places.all(at => pixels[at] == finished[at]) or places.all(at => pixels[at] == 0)
      }
    }
  }
}

test "nothing is drawn in an inset's columns at any stage of a reveal" (seed: u32, from: Anchor) {
  var rng = random.new(seed), scenes = scenes_from(seed)
  for edit scene in scenes {
    give_insets(edit rng, edit scene.spans, :small)
    page = scene.page()
    var pixels = blank(page)
    var animation = Reveal(scene.underline(), from)
    for progress in [rng.float(), rng.float(), 1.0] {
      animation.advance(edit pixels, page, progress)
      for at, pixel in pixels {
        if pixel != 0 {
          expect not plain_layout.is_in_inset(scene, page.left + at % page.width)
        }
      }
    }
  }
}

test "an inset never moves a dot, a wave or a glide" (seed: u32) {
  var rng = random.new(seed), scenes = scenes_from(seed)
  for edit scene in scenes {
    // With no shaped ends or minimums, an inset can only take columns away.
    give_insets(edit rng, edit scene.spans, :small)
    for edit span in scene.spans {
      span.style = Style { ..span.style, ends: :flat, min_length: 0 }
    }

    (line, page) = (scene.underline(), scene.page())
    var expected = drawn(without_insets(scene).underline(), page)
    for at, edit pixel in expected {
      if not line.pieces.any(piece => piece.has(page.left + at % page.width)) { pixel = 0 }
    }

    expect drawn(line, page) == expected
  }
}
