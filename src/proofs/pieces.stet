// Why what's true of a piece within its stroke is true of it within the whole line.

part of pieces

spec fn is_blocked_by(line: [Section], glyph: Glyph, stroke: Int, x: Int) -> Bool {
  any section in line {
    section.stroke == stroke and section.lane().is_blocked(glyph, x)
  }
}

// Says whether these sections all join, and leave no column out.
spec fn is_stroke(run: [Section]) -> Bool {
  run.size > 0
    and is_in_order(run)
    and (every section in run {
      section.stroke == run[0].stroke and section.has_same_dots(run[0])
    })
    and every x in run[0].columns.start..run[run.size - 1].columns.end { has_column(run, x) }
}

spec fn fits_stroke(piece: Interval, stroke: [Section]) -> Bool {
  stroke.size > 0
    and stroke[0].columns.start <= piece.start < piece.end <= stroke[stroke.size - 1].columns.end
    and meets_minimums(piece, stroke)
    and has_whole_dots(piece, stroke[0].layout)
}

proof fn run_is_stroke(line: [Section], from: Int, to: Int) {
  require is_chain(line), is_in_order(line), 0 <= from < to <= line.size
  require every i in from..to { line[i].stroke == line[from].stroke }
  claim is_stroke(line[from..to])

  if to > from + 1 { run_is_stroke(line, from, to - 1) }
}

proof fn fits_whole_line(piece: Interval, line: [Section], glyphs: [Glyph], from: Int, to: Int) {
  require is_in_order(line), 0 <= from < to <= line.size
  require is_stroke(line[from..to]), fits_stroke(piece, line[from..to])
  require every x in piece.start..piece.end { not is_blocked(line, glyphs, line[from].stroke, x) }
  claim fits_line(piece, line), is_clear(piece, line, glyphs)
}

spec fn fills_every_room(
  pieces: [Interval],
  stroke: [Section],
  bounds: Interval,
  blocked: [Interval],
) -> Bool {
  if stroke.size == 0 { return true }
  whole = Interval(stroke[0].columns.start, stroke[stroke.size - 1].columns.end)
  every room: Interval {
    every piece: Interval {
      if whole.intersection(bounds).leaves(blocked, room)
          and fills(piece, room, stroke[0].layout)
          and meets_minimums(piece, stroke) {
        pieces.has(piece)
      }
    }
  }
}

proof fn stroke_loses_nothing(
  pieces: [Interval],
  blocked: [Interval],
  line: [Section],
  glyphs: [Glyph],
  bounds: Interval,
  from: Int,
  to: Int,
) {
  require 0 <= from < to <= line.size, is_stroke(line[from..to])
  require every i in 0..line.size { (line[i].stroke == line[from].stroke) == (from <= i < to) }
  require every x: Int {
    covers(blocked, x) == is_blocked(line, glyphs, line[from].stroke, x)
  }

  require fills_every_room(pieces, line[from..to], bounds, blocked)
  claim every section in line[from..to] { loses_nothing(pieces, section, line, glyphs, bounds) }

  whole = Interval(line[from].columns.start, line[to - 1].columns.end)
  prove every room: Interval {
    if is_room(room, line, glyphs, bounds, line[from].stroke) {
      whole.intersection(bounds).leaves(blocked, room)
    }
  } by {
    prove room.start == whole.start or has_column(line[from..to], room.start - 1)
    prove room.end == whole.end or has_column(line[from..to], room.end)
  }
}
