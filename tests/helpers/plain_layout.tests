// A slow, plain version of the package's layout, which finds the glides, the dots and the pieces
// one column at a time. It shares no code with the package.

import underlines { Span }
import ./scenes { Scene, is_too_close }

// `span` is the one that the dot starts in.
pub data Dot { left: Int, right: Int, span: Span }

pub fn rows_of(span: Span) -> List<Int> {
  amplitude = if span.style.pattern is :wavy(wave) { Int(wave.amplitude) } else { 0 }
  List.filled_by(
    2 * amplitude + span.style.thickness,
    row => span.baseline + span.style.offset + row,
  )
}

// Says whether the line runs on from the column before x into x.
pub fn is_joined_at(scene: Scene, x: Int) -> Bool {
  before = scene.span_at(x - 1) else return false
  after = scene.span_at(x) else return false
  match (before.style.pattern, after.style.pattern) {
    (:solid, :solid) | (:wavy(_), :wavy(_)) => rows_of(before).any(y => rows_of(after).has(y))
    (:dotted(a), :dotted(b)) => a == b and rows_of(before) == rows_of(after)
    else => false
  }
}

fn is_blocked(ink: [(Int, Int)], span: Span, rows: [Int], x: Int) -> Bool {
  rows.any(y => is_too_close(ink, x, y, span.style.clearance))
}

pub fn has_same_profile(a: Span, b: Span) -> Bool {
  rows_of(a) == rows_of(b) and a.style.thickness == b.style.thickness
}

// Says whether the rows or the thickness change between the column before x and x.
pub fn changes_at(scene: Scene, x: Int) -> Bool {
  (some(before), some(after)) = (scene.span_at(x - 1), scene.span_at(x)) else return false
  not has_same_profile(before, after)
}

pub data Glide { start: Int, end: Int, from: Span, to: Span }

// Returns the last of the joined spans from this one on that have its size and height.
pub fn last_alike(scene: Scene, span: Span) -> Span {
  var last = span
  while is_joined_at(scene, last.right)
      and scene.span_at(last.right) is some(after)
      and has_same_profile(after, span) {
    last = after
  }

  last
}

fn fits(scene: Scene, glide: Glide) -> Bool {
  ink = scene.ink()
  both = rows_of(glide.from) + rows_of(glide.to)
  (glide.end - glide.start).all_below(k => {
    x = glide.start + k
    span = scene.span_at(x) else panic("a glide is inside the spans")
    is_blocked(ink, span, rows_of(span), x) or not is_blocked(ink, span, both, x)
  })
}

pub fn glides(scene: Scene) -> List<Glide> {
  var found = List<Glide>()
  for to in scene.spans.filter(span => span.left < span.right) {
    join = to.left
    from = scene.span_at(join - 1) else continue
    :wavy(second) = to.style.pattern else continue
    if not is_joined_at(scene, join) or has_same_profile(from, to) { continue }
    end = min(join + second.wavelength, last_alike(scene, to).right)
    after = Glide { start: join, end, from, to }
    if fits(scene, after) {
      found.push(after)
      continue
    }

    :wavy(first) = from.style.pattern else panic("only waves join waves")
    var start = join
    while join - start < first.wavelength
        and is_joined_at(scene, start)
        and scene.span_at(start - 1) is some(span)
        and has_same_profile(span, from)
        and not found.any(glide => glide.start <= start - 1 < glide.end) {
      start -= 1
    }

    before = Glide { start, end: join, from, to }
    if start < join and fits(scene, before) { found.push(before) }
  }

  found
}

// Lists the dots that there would be with no ink, by putting each in the first place where it fits.
pub fn dots(scene: Scene) -> List<Dot> {
  page = scene.page()
  var found = List<Dot>(), earliest = page.left
  for x in page.left..page.left + page.width {
    span = scene.span_at(x) else continue
    :dotted(pattern) = span.style.pattern else {
      earliest = x
      continue
    }

    size = Int(span.style.thickness)
    if x >= earliest and (size - 1).all_below(k => is_joined_at(scene, x + 1 + k)) {
      found.push(Dot { left: x, right: x + size, span })
      earliest = x + size + pattern.gap
    }
  }

  found
}

// Says whether x is one of the columns that the first or the last nonempty span's inset counts off.
pub fn is_in_inset(scene: Scene, x: Int) -> Bool {
  nonempty = scene.spans.filter(span => span.left < span.right)
  (some(first), some(last)) = (nonempty.first(), nonempty.last()) else return false
  0 <= x - first.left < first.style.inset or 0 <= last.right - 1 - x < last.style.inset
}

fn clear_stretches(scene: Scene) -> List<(Int, Int)> {
  page = scene.page()
  ink = scene.ink()
  var stretches = List<(Int, Int)>()
  for x in page.left..page.left + page.width {
    span = scene.span_at(x) else continue
    if is_in_inset(scene, x) or is_blocked(ink, span, rows_of(span), x) { continue }
    if edit stretches.last() is some(last) and last.1 == x and is_joined_at(scene, x) {
      last.1 = x + 1
    } else {
      stretches.push((x, x + 1))
    }
  }

  stretches
}

pub fn pieces(scene: Scene) -> List<(Int, Int)> {
  all_dots = dots(scene)
  var parts = clear_stretches(scene)
  loop {
    parts = parts.filter_map(part => trimmed(scene, all_dots, part))
    left = parts.flat_map(part => without_strict_spans(scene, part))
    if left == parts { return parts }
    parts = left
  }
}

// Returns a dotted stretch from its first whole dot to its last, and any other as it is.
fn trimmed(scene: Scene, all_dots: [Dot], stretch: (Int, Int)) -> (Int, Int)? {
  (start, end) = stretch
  if (try scene.span_at(start)).style.pattern is not :dotted(_) { return stretch }
  inside = all_dots.filter(dot => start <= dot.left and dot.right <= end)
  ((try inside.first()).left, (try inside.last()).right)
}

// Leaves out the columns of each span whose minimum the piece is too short for.
fn without_strict_spans(scene: Scene, piece: (Int, Int)) -> List<(Int, Int)> {
  var parts = List<(Int, Int)>()
  for x in piece.0..piece.1 {
    span = scene.span_at(x) else panic("a piece is inside the spans")
    if piece.1 - piece.0 < span.style.min_length { continue }
    if edit parts.last() is some(last) and last.1 == x {
      last.1 = x + 1
    } else {
      parts.push((x, x + 1))
    }
  }

  parts
}
