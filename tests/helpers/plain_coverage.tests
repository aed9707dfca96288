// A slow, plain version of the package's painting, which works out how much of each pixel is
// covered one quarter of a column at a time. It shares no code with the package.
//
// The line's top and bottom are found in three stages, each of which calls the one before:
// `edges_of_pen`, `edges_after_glide` and `edges_after_slide`.

import math { tau }
import underlines { Color, Ends, Span }
import ./plain_layout {
  Glide, changes_at, dots, glides, has_same_profile, is_joined_at, last_alike, pieces, rows_of,
}
import ./scenes { Scene, without_insets }

// Returns how many cycles the wave of `span` has run by x. A span that isn't wavy resets the count.
fn cycles_at(scene: Scene, span: Span, x: F64) -> F64 {
  :wavy(wave) = span.style.pattern else return 0.0
  previous = scene.spans.last_where(other => other.left < other.right <= span.left)
  earlier = if previous is some(other) { cycles_at(scene, other, F64(span.left)) } else { 0.0 }
  earlier + (x - F64(span.left)) / F64(wave.wavelength)
}

// Returns the span that has x, or else the nearest to it of those that `span` runs on into.
fn joined_span_at(scene: Scene, span: Span, x: F64) -> Span {
  next = if x < F64(span.left) and is_joined_at(scene, span.left) {
    scene.span_at(span.left - 1)
  } else if x >= F64(span.right) and is_joined_at(scene, span.right) {
    scene.span_at(span.right)
  } else {
    none
  }

  if next is some(other) { joined_span_at(scene, other, x) } else { span }
}

// Returns the height of the middle of the line at x, with the place and size of `profile`.
fn middle_at(scene: Scene, span: Span, profile: Span, x: F64) -> F64 {
  amplitude = if profile.style.pattern is :wavy(wave) { F64(wave.amplitude) } else { 0.0 }
  crest = F64(profile.baseline + profile.style.offset) + F64(profile.style.thickness) / 2.0
  crest + amplitude * (1.0 - (tau * cycles_at(scene, span, x)).sin())
}

// A step at one side of some spans that have one profile. `column` is theirs that's next to it, and
// its effect fades out over `length`, which is negative if that's to the left.
data Side { join: Join, column: Int, length: F64 }

// Returns the steps at the sides of the spans around `profile` that are like it.
fn sides_of(scene: Scene, joins: [Join], profile: Span) -> List<Side> {
  end = last_alike(scene, profile).right
  left = joins.last_where(join => {
    scene.span_at(join.column) is some(span) and last_alike(scene, span).right == end
  })

  right = joins.first_where(join => join.column == end)
  var length = 2.5 * F64(profile.style.thickness), sides = List<Side>()
  if left is some(first) and right is not none { length = min(length, F64(end - first.column)) }
  if left is some(join) { sides.push(Side { join, column: join.column, length }) }
  if right is some(join) { sides.push(Side { join, column: end - 1, length: -length }) }
  sides.filter(side => side.join.is_step)
}

fn Side.weight_at(self, x: F64) -> F64 { eased(1.0 - (x - F64(@join.column)) / @length) }

fn eased(along: F64) -> F64 {
  if along <= 0.0 {
    0.0
  } else if along >= 1.0 {
    1.0
  } else {
    3.0 * along.powi(2) - 2.0 * along.powi(3)
  }
}

// Returns the middle at x once it has been bent toward the steps, within the rows of `profile`.
fn bent_middle_at(scene: Scene, span: Span, profile: Span, sides: [Side], x: F64) -> F64 {
  var middle = middle_at(scene, span, profile, x)
  if sides.is_empty() { return middle }
  (rows, half) = (rows_of(profile), F64(profile.style.thickness) / 2.0)
  (highest, lowest) = (F64(rows[0]) + half, F64(rows[0] + rows.size) - half)
  for side in sides {
    after = scene.span_at(side.join.column) else panic("spans join")
    unbent = middle_at(scene, after, profile, F64(side.join.column))
    middle += (side.join.height.clamp(highest, lowest) - unbent) * side.weight_at(x)
  }

  middle.clamp(highest, lowest)
}

// Returns the shape of an end that's in column x.
fn ends_at(scene: Scene, x: Int) -> Ends {
  span = scene.span_at(x) else panic("a piece is inside the spans")
  if span.style.pattern is :dotted(_) { :round } else { span.style.ends }
}

// Returns the top and bottom that a pen with the size and height of `profile` leaves at x, in a
// piece or a dot that has these bounds, or in a line with none.
fn edges_of_pen(
  scene: Scene,
  uncut: Uncut,
  span: Span,
  profile: Span,
  bounds: (Int, Int)?,
  x: F64,
) -> (F64, F64) {
  (start, end) = bounds.map(((left, right)) => (F64(left), F64(right))) else (x, x)
  thickness = F64(profile.style.thickness)
  (head, tail) = bounds.map(((left, right)) => (ends_at(scene, left), ends_at(scene, right - 1)))
    else (Ends.flat, Ends.flat)
  is_squeezed = (head is :round or tail is :round) and end - start < thickness
  radius = (if is_squeezed { end - start } else { thickness }) / 2.0

  sides = sides_of(scene, uncut.joins, profile)
  is_too_thick = profile.style.thickness > 6 * Int(span.style.thickness)
    and (profile.right <= uncut.start or profile.left >= uncut.end)

  // The pen stops at every quarter of a column.
  var top = F64.infinity()
  var bottom = -F64.infinity()
  var pen = ((x - radius) * 4.0).floor() / 4.0 + 0.25
  while pen < x + radius {
    if (head is not :round or start + radius <= pen)
        and (tail is not :round or pen <= end - radius) {
      widest = (radius.powi(2) - 0.125.powi(2)).sqrt()
      half = thickness / 2.0 * (radius.powi(2) - (x - pen).powi(2)).sqrt() / widest

      // Joined spans have one curve between them.
      at = if is_too_thick { pen.clamp(F64(uncut.start), F64(uncut.end - 1)) } else { pen }
      middle = bent_middle_at(scene, joined_span_at(scene, span, at), profile, sides, pen)
      (top, bottom) = (min(top, middle - half), max(bottom, middle + half))
    }

    pen += 0.25
  }

  var along = 1.0
  if head is :tapered { along = min(along, (x - start) / (3.0 * thickness)) }
  if tail is :tapered { along = min(along, (end - x) / (3.0 * thickness)) }
  middle = (top + bottom) / 2.0
  mixed((middle, middle), (top, bottom), 1.0 - (1.0 - along).powi(2))
}

fn mixed(from: (F64, F64), to: (F64, F64), share: F64) -> (F64, F64) {
  (from.0 + (to.0 - from.0) * share, from.1 + (to.1 - from.1) * share)
}

// Returns the top and bottom at x. If `column` is in a glide, they're eased between both waves'.
fn edges_after_glide(
  scene: Scene,
  all_glides: [Glide],
  uncut: Uncut,
  bounds: (Int, Int)?,
  column: Int,
  x: F64,
) -> (F64, F64) {
  span = scene.span_at(column) else panic("a piece is inside the spans")
  glide = all_glides.first_where(glide => glide.start <= column < glide.end)
    else return edges_of_pen(scene, uncut, span, span, bounds, x)
  along = (x - F64(glide.start)) / F64(glide.end - glide.start)
  earlier = edges_of_pen(scene, uncut, span, glide.from, bounds, x)
  later = edges_of_pen(scene, uncut, span, glide.to, bounds, x)
  mixed(earlier, later, eased(along))
}

// Returns the top and bottom at x, which is in `column` or just beside it. An end that has narrowed
// the line at a step slides toward the other side, within the line that has no ends.
fn edges_after_slide(
  scene: Scene,
  all_glides: [Glide],
  uncut: Uncut,
  bounds: (Int, Int),
  column: Int,
  x: F64,
) -> (F64, F64) {
  span = scene.span_at(column) else panic("a piece is inside the spans")
  edges = edges_after_glide(scene, all_glides, uncut, bounds, column, x)
  sides = sides_of(scene, uncut.joins, span).filter(side => bounds.0 < side.join.column < bounds.1)
  if sides.is_empty() { return edges }

  var shift = 0.0
  for side in sides {
    at = F64(side.join.column) + if side.length > 0.0 { 0.125 } else { -0.125 }
    narrow = edges_after_glide(scene, all_glides, uncut, bounds, side.column, at)
    full = edges_after_glide(scene, all_glides, uncut, none, side.column, at)
    distance = limited(side.join.height - (narrow.0 + narrow.1) / 2.0, narrow, full)
    shift += distance * side.weight_at((x * 4.0).floor() / 4.0)
  }

  shift = limited(shift, edges, edges_after_glide(scene, all_glides, uncut, none, column, x))
  (edges.0 + shift, edges.1 + shift)
}

fn limited(shift: F64, edges: (F64, F64), room: (F64, F64)) -> F64 {
  min(max(shift, room.0 - edges.0), room.1 - edges.1)
}

fn steps_at(scene: Scene, all_glides: [Glide], x: Int) -> Bool {
  changes_at(scene, x) and not all_glides.any(glide => glide.to.left == x)
}

// The rows or the thickness change just before `column`, and the two sides meet at `height`.
data Join { column: Int, height: F64, is_step: Bool }

// What a piece would be if there were no inset, and the joins that it would run through.
data Uncut { start: Int, end: Int, joins: List<Join> }

fn uncut_of(scene: Scene, all_glides: [Glide], piece: (Int, Int)) -> Uncut {
  whole = pieces(without_insets(scene)).first_where(other => other.0 <= piece.0 < other.1)
    else panic("an inset only takes columns away")
  var found = List<Join>()
  for column in whole.0 + 1..whole.1 {
    if changes_at(scene, column) {
      found.push(Join {
        column,
        height: meeting_at(scene, all_glides, column),
        is_step: steps_at(scene, all_glides, column),
      })
    }
  }

  Uncut { start: whole.0, end: whole.1, joins: found }
}

fn meeting_at(scene: Scene, all_glides: [Glide], x: Int) -> F64 {
  (some(before), some(after)) = (scene.span_at(x - 1), scene.span_at(x)) else panic("spans join")

  // The package works to 1/256 of a row, and that can decide which corner is nearest.
  middles = [before, after].map(
    profile => (middle_at(scene, after, profile, F64(x)) * 256.0).round() / 256.0
  )
  if all_glides.first_where(glide => glide.to.left == x) is some(glide) {
    return if glide.start == x { middles[0] } else { middles[1] }
  }

  shared = rows_of(before).filter(y => rows_of(after).has(y))
  overlap = F64(min(Int(min(before.style.thickness, after.style.thickness)), shared.size))
  (top, bottom) = (F64(shared[0]), F64(shared[0] + shared.size))
  (middles.sum() / 2.0).clamp(top + overlap / 2.0, bottom - overlap / 2.0)
}

// Says whether the line changes its shape within three of the span's thicknesses of the column.
fn is_near_join(scene: Scene, span: Span, column: Int) -> Bool {
  reach = 3 * Int(span.style.thickness)
  not (2 * reach + 1).all_below(k => {
    other = joined_span_at(scene, span, F64(column - reach + k))
    has_same_profile(other, span) and other.style.pattern == span.style.pattern
  })
}

// Each pixel gets as much as any that's farther from the corner on its side, up to half of the
// most.
fn carried_to(column: [F64], corner: Int) -> List<F64> {
  half = (column.max() else 0.0) / 2.0
  List.filled_by(column.size, row => {
    farther = if row < corner { column[..row] } else { column[row + 1..] }
    max(column[row], min(farther.max() else 0.0, half))
  })
}

// Returns how far the top and the bottom of a wave jump between each two columns of a piece, except
// where it steps.
pub fn jumps(scene: Scene) -> List<F64> {
  all_glides = glides(scene)
  var found = List<F64>()
  for piece in pieces(scene) {
    if scene.span_at(piece.0)?.style.pattern is not some(:wavy(_)) { continue }
    uncut = uncut_of(scene, all_glides, piece)
    for x in piece.0 + 1..piece.1 {
      if steps_at(scene, all_glides, x) { continue }
      before = edges_after_slide(scene, all_glides, uncut, piece, x - 1, F64(x))
      after = edges_after_slide(scene, all_glides, uncut, piece, x, F64(x))
      found.extend([after.0 - before.0, after.1 - before.1])
    }
  }

  found
}

// Returns how much of each pixel of the page is covered, from 0 to 1, with no tiles or rounding.
pub fn coverage(scene: Scene) -> List<F64> {
  all_dots = dots(scene)
  all_glides = glides(scene)
  page = scene.page()
  var covered = List.filled(page.buffer_size(), 0.0)
  for piece in pieces(scene) {
    uncut = uncut_of(scene, all_glides, piece)
    for column in piece.0..piece.1 {
      span = scene.span_at(column) else panic("a piece is inside the spans")
      var bounds = piece
      if span.style.pattern is :dotted(_) {
        dot = all_dots.first_where(dot => dot.left <= column < dot.right) else continue
        bounds = (dot.left, dot.right)
      }

      is_near = is_near_join(scene, span, column)
      var shares = List.filled(page.height, 0.0)
      for fraction in [0.125, 0.375, 0.625, 0.875] {
        x = F64(column) + fraction
        var edges = edges_after_slide(scene, all_glides, uncut, bounds, column, x)
        if is_near and (x - 0.25 > F64(piece.0) or ends_at(scene, piece.0) is :flat) {
          before = edges_after_slide(scene, all_glides, uncut, bounds, column, x - 0.25)
          edges = (min(edges.0, before.1 + 0.5), max(edges.1, before.0 - 0.5))
        }

        for row, edit share in shares {
          y = F64(page.top + row)
          share += max(min(edges.1, y + 1.0) - max(edges.0, y), 0.0) / 4.0
        }
      }

      for join in uncut.joins.filter(join => column <= join.column <= column + 1) {
        if (join.column == piece.0 or join.column == piece.1)
            and ends_at(scene, column) is not :flat {
          continue
        }

        shares = carried_to(shares, (join.height + 0.5).floor().to_int_clamped(-99, 99) - page.top)
      }

      for row, share in shares { covered[row * page.width + column - page.left] = share }
    }
  }

  covered
}

// Returns the line's color in each column of the page. It's transparent outside the spans.
pub fn colors(scene: Scene) -> List<Color> {
  all_dots = dots(scene)
  page = scene.page()
  List.filled_by(page.width, column => {
    x = page.left + column
    span = all_dots.first_where(dot => dot.left <= x < dot.right)?.span else scene.span_at(x)
    span?.style.color else Color(0, 0, 0, 0)
  })
}

// Returns the blue, green, red and alpha of a pixel once `color` covers that share of it.
pub fn blended(color: Color, share: F64, backdrop: u32) -> List<F64> {
  opacity = share * F64(color.alpha) / 255.0
  channels = [color.blue, color.green, color.red, 255]
  List.filled_by(4, i => F64(channels[i]) * opacity + F64(backdrop.le_bytes()[i]) * (1.0 - opacity))
}
