// Turns the pieces of a line into stamps.

import ./courses { Course, Zone }
import ./dots { Grid }
import ./interval { Interval, are_in_order }
import ./joins { Join }
import ./outline { Curve, Outline, max_rows, pen_reach }
import ./pieces { fits_line }
import ./sections { PlacedWave, Section, is_in_order }
import ./stamps { Sheet, Stamp, Tile, go_rightward }
import ./tips { Tips, piece_outline }

part proofs/shapes

// Says whether the stamp is within a piece, and has the band of each section that it's in.
pub spec fn stays_within(stamp: Stamp, line: [Section], pieces: [Interval]) -> Bool {
  (any piece in pieces {
    piece.start <= stamp.columns.start and stamp.columns.end <= piece.end
  })
    and every section in line {
      if section.columns.overlaps(stamp.columns) {
        stamp.rows == section.band and has_dots_of(stamp, section)
      }
    }
}

// A stamp of dots cuts none of them, and tells painting where they are.
spec fn has_dots_of(stamp: Stamp, section: Section) -> Bool {
  :dotted(grid) = section.layout else return stamp.dots is none
  stamp.dots == grid
    and grid.is_start(stamp.columns.start)
    and (grid.is_start(stamp.columns.end) or grid.is_start(stamp.columns.end - grid.diameter))
}

// `uncut` has the pieces that there would be with no inset. Each of `pieces` is within one of
// those.
pub fn sheet_for(line: [Section], joins: [Join], pieces: [Interval], uncut: [Interval]) -> Sheet {
  proved require is_in_order(line), are_in_order(pieces)
  proved require every piece in pieces { fits_line(piece, line) }
  proved require every section in line { section.band.end - section.band.start <= max_rows }
  claim every stamp in result.stamps { stays_within(stamp, line, pieces) }
  claim go_rightward(result.stamps)

  courses = pieces.map(piece => Course(piece, line, joins, uncut))
  var sheet = Sheet()
  for index, section in line {
    // Each stamp so far belongs to an earlier section, so this one's come after it.
    invariant every stamp in sheet.stamps {
      any done in line[..index] { is_stamp_of(stamp, done, courses) }
    }

    rest = courses[courses.partition_point(course => course.piece.end <= section.columns.start)..]
    crossing = rest[..rest.partition_point(course => course.piece.start < section.columns.end)]
    if crossing.is_empty() { continue }
    spec before = sheet.stamps
    match section.layout {
      :solid => {
        add_line(edit sheet, section, Curve.straight(section.style.thickness), none, crossing)
      }
      :dotted(grid) => add_dots(edit sheet, section, grid, crossing)
      :wavy(wave) if wave.glide is not none => add_glide(edit sheet, section, crossing)
      :wavy(wave) => add_wave(edit sheet, section, wave, crossing)
    }

    proof stays_in_order(before, sheet.stamps, line, index, courses)
  }

  sheet
}

// Adds the dots that start in the section, so one that lies across a border has just one color.
fn add_dots(edit sheet: Sheet, section: Section, grid: Grid, courses: [Course]) {
  proved require not courses.is_empty(), have_pieces_in_order(courses)
  proved require section.layout == :dotted(grid)
  proved require every course in courses {
    grid.is_start(course.piece.start) and grid.is_start(course.piece.end - grid.diameter)
  }

  claim adds_stamps(old sheet.stamps, sheet.stamps, section, courses)

  share = grid.starting_in(section.columns)
  drawn = share.intersection(courses[0].piece.hull(courses[courses.size - 1].piece))
  if drawn.is_empty() { return }

  thickness = section.style.thickness
  dot = Interval(drawn.start, drawn.start + grid.diameter)
  period = Interval(drawn.start, drawn.start + grid.pitch)
  shape = Outline(period.intersection(drawn), Curve.straight(thickness), thickness, dot)
  tile = add_repeating_tile(edit sheet, section, shape, drawn.length())
  for index, course in courses {
    invariant adds_stamps(old sheet.stamps, sheet.stamps, section, courses[..index])

    add_stamp(edit sheet, section, course.piece.intersection(share), tile)
  }
}

fn add_wave(edit sheet: Sheet, section: Section, wave: PlacedWave, courses: [Course]) {
  proved require have_pieces_in_order(courses), section.layout is not :dotted(_)
  claim adds_stamps(old sheet.stamps, sheet.stamps, section, courses)

  path = section.columns.widened(pen_reach(section.style.thickness))
  curve = wave.phase.curve(wave.profile, section.band.start, path)
  cycle = Interval(section.columns.start, section.columns.start + wave.phase.wavelength)
  body = endless_outline(cycle.intersection(section.columns), curve, section.style.thickness)
  tile = add_repeating_tile(edit sheet, section, body, section.columns.length())
  add_line(edit sheet, section, curve, tile, courses)
}

// A glide doesn't repeat, so each piece's share of it gets its own tile.
fn add_glide(edit sheet: Sheet, section: Section, courses: [Course]) {
  proved require have_pieces_in_order(courses), section.layout is not :dotted(_)
  claim adds_stamps(old sheet.stamps, sheet.stamps, section, courses)

  for index, course in courses {
    invariant adds_stamps(old sheet.stamps, sheet.stamps, section, courses[..index])

    columns = course.piece.intersection(section.columns)
    tile = add_join_tile(edit sheet, section, course, columns)
    add_stamp(edit sheet, section, columns, tile)
  }
}

// Adds the section's share of each piece. `body` is the pattern's tile, or none for a solid line.
fn add_line(edit sheet: Sheet, section: Section, curve: Curve, body: Tile?, courses: [Course]) {
  proved require have_pieces_in_order(courses), section.layout is not :dotted(_)
  claim adds_stamps(old sheet.stamps, sheet.stamps, section, courses)

  var end_tiles = EndTiles {}
  for index, course in courses {
    // A piece's zones go from left to right, after any earlier piece.
    invariant adds_stamps(old sheet.stamps, sheet.stamps, section, courses[..index])

    for Zone { columns, kind } in course.zones(section) {
      if columns.is_empty() { continue }
      tile = match kind {
        :near_join => some(add_join_tile(edit sheet, section, course, columns))
        :end => some(end_tiles.get_or_add(edit sheet, section, curve, course, columns))
        :body => body
      }

      add_stamp(edit sheet, section, columns, tile)
    }
  }
}

// The tiles that one section has added for the ends of pieces. Ends that look the same share one.
data EndTiles { known: Map<EndKey, Tile> = Map() }

// All that decides how some columns at an end look, within one section. `before` and `after` are
// their distances from the piece's ends, as far as those have any effect.
data EndKey { place_in_period: Int, length: Int, before: Int, after: Int, tips: Tips }

inline fn EndTiles.get_or_add(
  edit self,
  edit sheet: Sheet,
  section: Section,
  curve: Curve,
  course: Course,
  columns: Interval,
) -> Tile {
  (piece, tips, thickness) = (course.piece, course.tips, section.style.thickness)
  reach = tips.reach(thickness)
  key = EndKey {
    place_in_period: columns.start.floor_mod(curve.period()),
    length: columns.length(),
    before: min(columns.start - piece.start, reach),
    after: min(piece.end - columns.end, reach),
    tips,
  }

  tile = @known.get_or_insert_by(key, () => {
    add_tile(edit sheet, section, piece_outline(columns, curve, thickness, piece, tips))
  })

  tile.moved_to(columns.start)
}

// Adds a tile for columns that are in a glide or near a join. Nothing else shares it.
fn add_join_tile(edit sheet: Sheet, section: Section, course: Course, columns: Interval) -> Tile {
  sheet.add_tile(
    columns,
    section.band.length(),
    (edit coverage) => course.rasterize(section, columns, edit coverage),
  )
}

fn endless_outline(columns: Interval, curve: Curve, thickness: u16) -> Outline {
  Outline(columns, curve, thickness, columns.widened(thickness))
}

fn add_tile(edit sheet: Sheet, section: Section, shape: Outline) -> Tile {
  sheet.add_tile(
    shape.columns,
    section.band.length(),
    (edit coverage) => shape.rasterize(edit coverage),
  )
}

// Adds a tile that will be repeated over at most `length` columns.
fn add_repeating_tile(edit sheet: Sheet, section: Section, shape: Outline, length: Int) -> Tile {
  tile = add_tile(edit sheet, section, shape)
  sheet.unrolled(tile, section.band.length(), length)
}

fn add_stamp(edit sheet: Sheet, section: Section, columns: Interval, tile: Tile?) {
  dots = if section.layout is :dotted(grid) { some(grid) } else { none }
  sheet.add(Stamp { columns, rows: section.band, color: section.style.color, tile, dots })
}
