// Cuts a line into the pieces that are clear of ink and long enough to draw.

import ./ink { Glyph }
import ./interval { Interval, are_in_order, covers }
import ./sections { Layout, Section, has_column, is_chain, is_in_order, under }

part proofs/pieces

// Says whether a piece may be drawn, as far as the line's own rules go.
pub spec fn fits_line(piece: Interval, line: [Section]) -> Bool {
  meets_minimums(piece, line)
    and (every x in piece.start..piece.end { has_column(line, x) })
    and every section in line {
      if section.columns.overlaps(piece) {
        has_whole_dots(piece, section.layout) and every other in line {
          if other.columns.overlaps(piece) {
            other.stroke == section.stroke and other.has_same_dots(section)
          }
        }
      }
    }
}

spec fn has_whole_dots(piece: Interval, layout: Layout) -> Bool {
  :dotted(grid) = layout else return true
  grid.is_start(piece.start) and grid.is_start(piece.end - grid.diameter)
}

// Says whether any glyph blocks column x of the stroke that has this number.
pub spec fn is_blocked(line: [Section], glyphs: [Glyph], stroke: Int, x: Int) -> Bool {
  opaque
  any section in line {
    section.stroke == stroke and any glyph in glyphs { section.lane().is_blocked(glyph, x) }
  }
}

pub spec fn is_clear(piece: Interval, line: [Section], glyphs: [Glyph]) -> Bool {
  every x in piece.start..piece.end {
    every section in line {
      every glyph in glyphs { not section.lane().is_blocked(glyph, x) }
    }
  }
}

spec fn is_free(line: [Section], glyphs: [Glyph], bounds: Interval, stroke: Int, x: Int) -> Bool {
  bounds.start <= x < bounds.end
    and not is_blocked(line, glyphs, stroke, x)
    and any section in line {
      section.stroke == stroke and section.columns.start <= x < section.columns.end
    }
}

// Says whether a stretch of the section's stroke could be a piece: it's clear of ink, is within
// `bounds`, cuts no dot, and meets the minimums of just the sections that it runs through.
spec fn could_draw(
  stretch: Interval,
  section: Section,
  line: [Section],
  glyphs: [Glyph],
  bounds: Interval,
) -> Bool {
  is_sound(stretch, section.layout, line)
    and every x in stretch.start..stretch.end { is_free(line, glyphs, bounds, section.stroke, x) }
}

spec fn is_sound(stretch: Interval, layout: Layout, line: [Section]) -> Bool {
  stretch.start < stretch.end and has_whole_dots(stretch, layout) and meets_minimums(stretch, line)
}

// Says whether each stretch of the section's stroke that could be a piece is one, or is within a
// longer one that could be too.
pub spec fn loses_nothing(
  pieces: [Interval],
  section: Section,
  line: [Section],
  glyphs: [Glyph],
  bounds: Interval,
) -> Bool {
  every stretch: Interval {
    if could_draw(stretch, section, line, glyphs, bounds) {
      any piece in pieces {
        piece.holds(stretch) and could_draw(piece, section, line, glyphs, bounds)
      }
    }
  }
}

// Returns the columns of each piece, from left to right. They're all within `bounds`.
pub fn find_pieces(line: [Section], glyphs: [Glyph], bounds: Interval) -> List<Interval> {
  proved require is_chain(line), is_in_order(line), line.is_empty() or line[0].stroke == 0
  claim are_in_order(result)
  claim every piece in result { fits_line(piece, line) and is_clear(piece, line, glyphs) }
  claim every piece in result { bounds.start <= piece.start and piece.end <= bounds.end }
  claim every section in line { loses_nothing(result, section, line, glyphs, bounds) }

  strokes = line.chunks_by(section => section.stroke)
  var pieces = List<Interval>()
  spec var done = 0
  for index, blocked in take blocked_by_stroke(line, strokes.size, glyphs) {
    invariant 0 <= done <= line.size
      and strokes[index..] == line[done..].chunks_by(section => section.stroke)
    invariant done == line.size or line[done].stroke == index
    invariant are_in_order(pieces)
    invariant every piece in pieces { done > 0 and piece.end <= line[done - 1].columns.end }
    invariant every piece in pieces { fits_line(piece, line) and is_clear(piece, line, glyphs) }
    invariant every section in line[..done] {
      section.stroke < index and loses_nothing(pieces, section, line, glyphs, bounds)
    }

    stroke = strokes[index]
    spec next = done + stroke.size
    prove stroke == line[done..next]
    prove every section in stroke { section.stroke == index }
    prove next == line.size or line[next].stroke != index
    prove every x: Int { covers(blocked, x) == is_blocked(line, glyphs, index, x) }
    proof run_is_stroke(line, done, next)
    spec cuts = blocked
    found = cut(stroke, bounds, blocked)
    prove every i in next..line.size { line[i].stroke > index }
    proof stroke_loses_nothing(found, cuts, line, glyphs, bounds, done, next)
    prove every piece in found { fits_line(piece, line) and is_clear(piece, line, glyphs) } by {
      fits_whole_line(piece, line, glyphs, done, next)
    }

    pieces.append(found)
    spec done = next
  }

  pieces
}

// Every glyph can block every section, since a tail may reach under a neighboring span.
pub fn blocked_by_stroke(
  line: [Section],
  stroke_count: Size,
  glyphs: [Glyph],
) -> List<List<Interval>> {
  proved require is_in_order(line)
  claim result.size == if line.is_empty() { 0 } else { stroke_count }
  claim every stroke, intervals in result {
    every x: Int { covers(intervals, x) == is_blocked(line, glyphs, stroke, x) }
  }

  widest = line.max_by(section => section.style.clearance) else return []
  var blocked = List.filled(stroke_count, List<Interval>())
  for glyph in glyphs {
    block_near(glyph, line, widest.style.clearance, edit blocked)
  }

  blocked
}

// Shows the glyph to each section within `reach`, which is the line's largest clearance.
inline fn block_near(glyph: Glyph, line: [Section], reach: u16, edit blocked: [List<Interval>]) {
  proved require is_in_order(line), every section in line { section.style.clearance <= reach }
  claim every stroke, intervals in blocked {
    every x: Int {
      covers(intervals, x)
        == (covers((old blocked)[stroke], x) or is_blocked_by(line, glyph, stroke, x))
    }
  }

  if glyph.frame.width == 0 { return }
  near = under(line, glyph.frame.columns().widened(reach))
  for index, section in near {
    invariant every stroke, intervals in blocked {
      every x: Int {
        covers(intervals, x)
          == (covers((old blocked)[stroke], x) or is_blocked_by(near[..index], glyph, stroke, x))
      }
    }

    ink.project(glyph, section.lane(), edit blocked[section.stroke])
  }
}

// Returns what's drawn of one stroke. `bounds` is applied first, so that what it leaves of a piece
// still has whole dots and meets the minimum.
fn cut(stroke: [Section], bounds: Interval, take blocked: List<Interval>) -> List<Interval> {
  require not stroke.is_empty()
  proved require is_in_order(stroke)
  claim every piece in result {
    every block in old blocked { not piece.overlaps(block) }
  }

  claim are_in_order(result)
  claim every piece in result { bounds.start <= piece.start and piece.end <= bounds.end }
  claim if is_stroke(stroke) {
    every piece in result { fits_stroke(piece, stroke) }
  }

  claim if is_stroke(stroke) { holds_every_stretch(result, stroke, bounds, old blocked) }

  whole = stroke[0].columns.hull(stroke[stroke.size - 1].columns)
  spec cuts = blocked
  var rooms = whole.intersection(bounds).without(blocked)
  rooms.reverse()
  proof rooms_hold_stretches(whole.intersection(bounds), cuts, rooms)
  pieces_in(rooms, stroke)
}

// Returns what's drawn in stretches of the stroke that are clear of ink, which go from right to
// left. A piece that's too short for a section loses that section's columns, and what's left on
// each side is measured again. A shorter piece could only fail too, so the order doesn't matter.
fn pieces_in(take rooms: List<Interval>, stroke: [Section]) -> List<Interval> {
  require not stroke.is_empty()
  proved require is_in_order(stroke), go_leftward(rooms)
  claim are_in_order(result)
  claim every piece in result {
    is_held(piece, old rooms) and is_sound(piece, stroke[0].layout, stroke)
  }

  claim every stretch: Interval {
    if is_held(stretch, old rooms) and is_sound(stretch, stroke[0].layout, stroke) {
      is_held(stretch, result)
    }
  }

  var pieces = List<Interval>()
  while rooms.pop() is some(room) {
    invariant are_in_order(pieces), go_leftward(rooms)
    invariant every piece in pieces {
      is_held(piece, old rooms)
        and is_sound(piece, stroke[0].layout, stroke)
        and every later in rooms { piece.end <= later.start }
    }

    invariant every later in rooms { is_held(later, old rooms) }
    invariant every stretch: Interval {
      if is_held(stretch, old rooms) and is_sound(stretch, stroke[0].layout, stroke) {
        is_held(stretch, pieces) or is_held(stretch, rooms)
      }
    }

    // All the sections of a dotted stroke have the same grid.
    piece = if stroke[0].layout is :dotted(grid) { grid.whole_dots(room) } else { room }
    if piece.is_empty() { continue }
    strict = too_strict_for(piece, stroke) else {
      pieces.push(piece)
      continue
    }

    if strict.end < piece.end { rooms.push(Interval(strict.end, piece.end)) }
    if piece.start < strict.start { rooms.push(Interval(piece.start, strict.start)) }
  }

  pieces
}

// Returns the columns of a section that the piece runs through and is too short for, if there is
// one. Looking from both ends at once costs only as much as the smaller side of the cut, so that
// cutting a piece again and again isn't quadratic.
fn too_strict_for(piece: Interval, stroke: [Section]) -> Interval? {
  proved require is_in_order(stroke), not piece.is_empty()
  claim (result is none) == meets_minimums(piece, stroke)
  claim if result is some(columns) {
    columns.overlaps(piece) and any section in stroke {
      section.columns == columns and piece.end - piece.start < section.style.min_length
    }
  }

  crossed = under(stroke, piece)
  for i in 0..crossed.size.ceil_div(2) {
    (left, right) = (crossed[i], crossed[crossed.size - 1 - i])
    if piece.length() < left.style.min_length { return left.columns }
    if piece.length() < right.style.min_length { return right.columns }
  }

  none
}

spec fn meets_minimums(piece: Interval, stroke: [Section]) -> Bool {
  every section in stroke {
    if section.columns.overlaps(piece) { piece.end - piece.start >= section.style.min_length }
  }
}
