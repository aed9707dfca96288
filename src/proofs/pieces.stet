// Why what's true of a piece within its stroke is true of it within the whole line.

part of pieces

spec fn is_blocked_by(line: [Section], glyph: Glyph, stroke: Int, x: Int) -> Bool {
  any section in line {
    section.stroke == stroke and section.lane().is_blocked(glyph, x)
  }
}

// Says whether these sections all join, and leave no column out.
spec fn is_stroke(run: [Section]) -> Bool {
  run.size > 0
    and is_in_order(run)
    and (every section in run {
      section.stroke == run[0].stroke and section.has_same_dots(run[0])
    })
    and every x in run[0].columns.start..run[run.size - 1].columns.end { has_column(run, x) }
}

spec fn fits_stroke(piece: Interval, stroke: [Section]) -> Bool {
  stroke.size > 0
    and stroke[0].columns.start <= piece.start < piece.end <= stroke[stroke.size - 1].columns.end
    and meets_minimums(piece, stroke)
    and has_whole_dots(piece, stroke[0].layout)
}

spec fn is_held(stretch: Interval, intervals: [Interval]) -> Bool {
  any interval in intervals { interval.holds(stretch) }
}

spec fn go_leftward(rooms: [Interval]) -> Bool {
  every j in 0..rooms.size {
    not rooms[j].is_empty() and every i in 0..j { rooms[j].end <= rooms[i].start }
  }
}

// A clear stretch is within the room that it starts in, since that runs on as far as it can.
proof fn rooms_hold_stretches(whole: Interval, blocked: [Interval], rooms: [Interval]) {
  require every room in rooms { whole.leaves(blocked, room) }
  require every x in whole.start..whole.end { covers(blocked, x) or covers(rooms, x) }
  claim every stretch: Interval {
    if stretch.start < stretch.end
        and whole.holds(stretch)
        and every x in stretch.start..stretch.end { not covers(blocked, x) } {
      is_held(stretch, rooms)
    }
  }
}

proof fn run_is_stroke(line: [Section], from: Int, to: Int) {
  require is_chain(line), is_in_order(line), 0 <= from < to <= line.size
  require every i in from..to { line[i].stroke == line[from].stroke }
  claim is_stroke(line[from..to])

  if to > from + 1 { run_is_stroke(line, from, to - 1) }
}

proof fn fits_whole_line(piece: Interval, line: [Section], glyphs: [Glyph], from: Int, to: Int) {
  require is_in_order(line), 0 <= from < to <= line.size
  require is_stroke(line[from..to]), fits_stroke(piece, line[from..to])
  require every x in piece.start..piece.end { not is_blocked(line, glyphs, line[from].stroke, x) }
  claim fits_line(piece, line), is_clear(piece, line, glyphs)
}

// Says whether each stretch that's within `bounds`, is clear of `blocked`, cuts no dot and meets
// its minimums is within one of the pieces.
spec fn holds_every_stretch(
  pieces: [Interval],
  stroke: [Section],
  bounds: Interval,
  blocked: [Interval],
) -> Bool {
  if stroke.size == 0 { return true }
  whole = Interval(stroke[0].columns.start, stroke[stroke.size - 1].columns.end)
  every stretch: Interval {
    if whole.intersection(bounds).holds(stretch)
        and (every x in stretch.start..stretch.end { not covers(blocked, x) })
        and is_sound(stretch, stroke[0].layout, stroke) {
      is_held(stretch, pieces)
    }
  }
}

proof fn stroke_loses_nothing(
  pieces: [Interval],
  blocked: [Interval],
  line: [Section],
  glyphs: [Glyph],
  bounds: Interval,
  from: Int,
  to: Int,
) {
  require 0 <= from < to <= line.size, is_stroke(line[from..to])
  require every i in 0..line.size { (line[i].stroke == line[from].stroke) == (from <= i < to) }
  require every x: Int {
    covers(blocked, x) == is_blocked(line, glyphs, line[from].stroke, x)
  }

  require every piece in pieces {
    fits_stroke(piece, line[from..to])
      and bounds.holds(piece)
      and every block in blocked { not piece.overlaps(block) }
  }

  require is_in_order(line), holds_every_stretch(pieces, line[from..to], bounds, blocked)
  claim every section in line[from..to] { loses_nothing(pieces, section, line, glyphs, bounds) }
}
