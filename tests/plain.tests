// A slow, plain version of the package, which works one column or one dot at a time.

import underlines { Span }
import ./scenes { Scene, is_too_close, page }

// `span` is the one that the dot starts in.
pub data Dot { left: Int, right: Int, span: Span }

fn rows_of(span: Span) -> List<Int> {
  List.filled_by(span.style.thickness, row => span.baseline + span.style.offset + row)
}

// Says whether the line runs on from the column before x into x.
fn is_joined_at(scene: Scene, x: Int) -> Bool {
  before = scene.span_at(x - 1) else return false
  after = scene.span_at(x) else return false
  match (before.style.pattern, after.style.pattern) {
    (:solid, :solid) => rows_of(before).any(y => rows_of(after).has(y))
    (:dotted(a), :dotted(b)) => a == b and rows_of(before) == rows_of(after)
    else => false
  }
}

// Lists the dots that there would be with no ink, by putting each in the first place where it fits.
pub fn dots(scene: Scene) -> List<Dot> {
  var found = List<Dot>(), earliest = page.left
  for x in page.left..page.left + page.width {
    span = scene.span_at(x) else continue
    :dotted(pattern) = span.style.pattern else {
      earliest = x
      continue
    }

    size = Int(span.style.thickness)
    if x >= earliest and (size - 1).all_below(k => is_joined_at(scene, x + 1 + k)) {
      found.push(Dot { left: x, right: x + size, span })
      earliest = x + size + pattern.gap
    }
  }

  found
}

fn clear_stretches(scene: Scene) -> List<(Int, Int)> {
  ink = scene.ink()
  var stretches = List<(Int, Int)>()
  for x in page.left..page.left + page.width {
    span = scene.span_at(x) else continue
    if rows_of(span).any(y => is_too_close(ink, x, y, span.style.clearance)) { continue }
    if edit stretches.last() is some(last) and last.1 == x and is_joined_at(scene, x) {
      last.1 = x + 1
    } else {
      stretches.push((x, x + 1))
    }
  }

  stretches
}

pub fn pieces(scene: Scene) -> List<(Int, Int)> {
  all_dots = dots(scene)
  trimmed = clear_stretches(scene).filter_map(((start, end)) => {
    if (try scene.span_at(start)).style.pattern is not :dotted(_) { return some((start, end)) }
    inside = all_dots.filter(dot => start <= dot.left and dot.right <= end)
    some(((try inside.first()).left, (try inside.last()).right))
  })

  trimmed.filter(((start, end)) => {
    scene.spans.all(span => {
      max(span.left, start) >= min(span.right, end) or end - start >= span.style.min_length
    })
  })
}
