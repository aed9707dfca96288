// Checks the rules in NOTES.md on the pixels of generated scenes.

import random
import underlines { Span }
import ./pictures { drawn, piece_bounds }
import ./scenes { Scene, is_too_close, page }

// Each seed gives several scenes, since one is small.
fn scenes_from(seed: u32) -> List<Scene> {
  var rng = random.new(seed)
  List.filled_by(8, _ => Scene(edit rng))
}

fn painted_pixels(scene: Scene) -> List<(Int, Int)> {
  var painted = List<(Int, Int)>()
  for at, pixel in drawn(scene.underline(), page) {
    if pixel != 0 {
      painted.push((page.left + at % page.width, page.top + at / page.width))
    }
  }

  painted
}

test "no pixel is painted within the clearance of ink, or outside the spans" (seed: u32) {
  for scene in scenes_from(seed) {
    ink = scene.ink()
    for (x, y) in painted_pixels(scene) {
      expect scene.span_at(x) is some(span) and not is_too_close(ink, x, y, span.style.clearance)
    }
  }
}

fn rows_of(span: Span) -> List<Int> {
  List.filled_by(span.style.thickness, row => span.baseline + span.style.offset + row)
}

fn are_joined(before: Span, after: Span) -> Bool { rows_of(before).any(y => rows_of(after).has(y)) }

// Finds the pieces one column at a time.
fn plain_pieces(scene: Scene) -> List<(Int, Int)> {
  ink = scene.ink()
  var stretches = List<(Int, Int)>(), previous: Span? = none
  for x in page.left..page.left + page.width {
    if scene.span_at(x) is some(span)
        and not rows_of(span).any(y => is_too_close(ink, x, y, span.style.clearance)) {
      if not (previous is some(before) and are_joined(before, span)) { stretches.push((x, x)) }
      stretches[stretches.size - 1].1 = x + 1
      previous = span
    } else {
      previous = none
    }
  }

  stretches.filter(((start, end)) => {
    scene.spans.all(span => {
      max(span.left, start) >= min(span.right, end) or end - start >= span.style.min_length
    })
  })
}

test "the pieces are the clear stretches that are long enough" (seed: u32) {
  for scene in scenes_from(seed) {
    expect piece_bounds(scene.underline()) == plain_pieces(scene)
  }
}

test "every column of a piece is painted, and no other" (seed: u32) {
  for scene in scenes_from(seed) {
    line = scene.underline()
    painted = Set.of(painted_pixels(scene).map(((x, _)) => x))
    for x in page.left..page.left + page.width {
      expect painted.has(x) == line.pieces.any(piece => piece.has(x))
    }
  }
}

test "splitting a span in two changes no pixel" (seed: u32) {
  var rng = random.new(seed)
  for scene in scenes_from(seed) {
    var split = copy scene
    split.spans = scene.spans.flat_map(span => {
      at = rng.between(span.left, span.right)
      [Span { ..span, right: at }, Span { ..span, left: at }]
    })

    expect drawn(split.underline(), page) == drawn(scene.underline(), page)
  }
}
