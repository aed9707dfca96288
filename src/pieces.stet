// Cuts a line into the pieces that are clear of ink and long enough to draw.

import ./ink { Glyph }
import ./interval { Interval }
import ./sections { Section, is_in_order, under }

// Returns the columns of each piece, from left to right.
pub fn find_pieces(line: [Section], glyphs: [Glyph]) -> List<Interval> {
  strokes = line.chunks_by(section => section.stroke)
  var pieces = List<Interval>()
  for index, blocked in take blocked_by_stroke(line, strokes.size, glyphs) {
    pieces.append(cut(strokes[index], blocked))
  }

  pieces
}

// Every glyph can block every section, since a tail may reach under a neighboring span.
fn blocked_by_stroke(line: [Section], stroke_count: Size, glyphs: [Glyph]) -> List<List<Interval>> {
  widest = line.max_by(section => section.style.clearance) else return []
  var blocked = List.filled(stroke_count, List<Interval>())
  for glyph in glyphs {
    if glyph.frame.width == 0 { continue }
    for section in under(line, glyph.frame.columns().widened(widest.style.clearance)) {
      ink.project(glyph, section.lane(), edit blocked[section.stroke])
    }
  }

  blocked
}

// Returns what's drawn of one stroke.
fn cut(stroke: [Section], take blocked: List<Interval>) -> List<Interval> {
  require not stroke.is_empty()
  claim every piece in result {
    every block in old blocked { not piece.overlaps(block) }
  }

  whole = stroke[0].columns.hull(stroke[stroke.size - 1].columns)
  whole.without(blocked).filter_map(room => piece_in(room, stroke))
}

// Returns what's drawn in a stretch of the stroke that's clear of ink, if anything is.
fn piece_in(room: Interval, stroke: [Section]) -> Interval? {
  require not stroke.is_empty()
  claim if result is some(piece) { room.start <= piece.start < piece.end <= room.end }
  claim if result is some(piece) and is_in_order(stroke) { meets_minimums(piece, stroke) }
  claim if result is some(piece) and stroke[0].layout is :dotted(grid) {
    grid.is_start(piece.start) and grid.is_start(piece.end - grid.diameter)
  }

  // A solid or wavy line uses all the room that it may.
  claim if stroke[0].layout is not :dotted(_) and is_in_order(stroke) and not room.is_empty() {
    if meets_minimums(room, stroke) { result == room }
  }

  // All the sections of a dotted stroke have the same grid.
  piece = if stroke[0].layout is :dotted(grid) { grid.whole_dots(room) } else { room }
  if not piece.is_empty() and is_long_enough(piece, stroke) { piece } else { none }
}

// A piece that runs through several sections has to be long enough for each of them.
fn is_long_enough(piece: Interval, stroke: [Section]) -> Bool {
  claim if is_in_order(stroke) and not piece.is_empty() { result == meets_minimums(piece, stroke) }

  under(stroke, piece).all(section => piece.length() >= section.style.min_length)
}

spec fn meets_minimums(piece: Interval, stroke: [Section]) -> Bool {
  every section in stroke {
    if section.columns.overlaps(piece) { piece.end - piece.start >= section.style.min_length }
  }
}
