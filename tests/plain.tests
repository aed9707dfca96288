// A slow, plain version of the package, which works one column or one dot at a time.

import underlines { Span }
import ./scenes { Scene, is_too_close, page }

// `span` is the one that the dot starts in.
pub data Dot { left: Int, right: Int, span: Span }

fn rows_of(span: Span) -> List<Int> {
  amplitude = if span.style.pattern is :wavy(wave) { Int(wave.amplitude) } else { 0 }
  List.filled_by(
    2 * amplitude + span.style.thickness,
    row => span.baseline + span.style.offset + row,
  )
}

// Says whether the line runs on from the column before x into x.
fn is_joined_at(scene: Scene, x: Int) -> Bool {
  before = scene.span_at(x - 1) else return false
  after = scene.span_at(x) else return false
  match (before.style.pattern, after.style.pattern) {
    (:solid, :solid) | (:wavy(_), :wavy(_)) => rows_of(before).any(y => rows_of(after).has(y))
    (:dotted(a), :dotted(b)) => a == b and rows_of(before) == rows_of(after)
    else => false
  }
}

fn has_same_profile(a: Span, b: Span) -> Bool {
  rows_of(a) == rows_of(b) and a.style.thickness == b.style.thickness
}

data Glide { start: Int, end: Int, from: Span }

// Returns the glide that column x is in, if it's in one.
fn glide_at(scene: Scene, x: Int) -> Glide? {
  span = try scene.span_at(x)
  if span.style.pattern is not :wavy(_) { return none }
  var first = span, last = span
  while is_joined_at(scene, first.left)
      and scene.span_at(first.left - 1) is some(before)
      and has_same_profile(before, span) {
    first = before
  }

  while is_joined_at(scene, last.right)
      and scene.span_at(last.right) is some(after)
      and has_same_profile(after, span) {
    last = after
  }

  :wavy(wave) = first.style.pattern else panic("only waves join waves")
  end = min(first.left + (Int(wave.wavelength) + 1) / 2, last.right)
  if x >= end or not is_joined_at(scene, first.left) { return none }
  Glide { start: first.left, end, from: try scene.span_at(first.left - 1) }
}

// Lists the dots that there would be with no ink, by putting each in the first place where it fits.
pub fn dots(scene: Scene) -> List<Dot> {
  var found = List<Dot>(), earliest = page.left
  for x in page.left..page.left + page.width {
    span = scene.span_at(x) else continue
    :dotted(pattern) = span.style.pattern else {
      earliest = x
      continue
    }

    size = Int(span.style.thickness)
    if x >= earliest and (size - 1).all_below(k => is_joined_at(scene, x + 1 + k)) {
      found.push(Dot { left: x, right: x + size, span })
      earliest = x + size + pattern.gap
    }
  }

  found
}

fn clear_stretches(scene: Scene) -> List<(Int, Int)> {
  ink = scene.ink()
  var stretches = List<(Int, Int)>()
  for x in page.left..page.left + page.width {
    span = scene.span_at(x) else continue
    var rows = rows_of(span)
    if glide_at(scene, x) is some(glide) { rows.append(rows_of(glide.from)) }
    if rows.any(y => is_too_close(ink, x, y, span.style.clearance)) { continue }
    if edit stretches.last() is some(last) and last.1 == x and is_joined_at(scene, x) {
      last.1 = x + 1
    } else {
      stretches.push((x, x + 1))
    }
  }

  stretches
}

pub fn pieces(scene: Scene) -> List<(Int, Int)> {
  all_dots = dots(scene)
  trimmed = clear_stretches(scene).filter_map(((start, end)) => {
    if (try scene.span_at(start)).style.pattern is not :dotted(_) { return some((start, end)) }
    inside = all_dots.filter(dot => start <= dot.left and dot.right <= end)
    some(((try inside.first()).left, (try inside.last()).right))
  })

  trimmed.filter(((start, end)) => {
    scene.spans.all(span => {
      max(span.left, start) >= min(span.right, end) or end - start >= span.style.min_length
    })
  })
}
