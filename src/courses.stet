// Carries a solid or wavy piece through the joins between its sections, as one stroke of the pen.

part of shapes

// All that decides a piece's shape. `joins` are those that it would run through if the line had no
// inset, so that an inset can't shift a wave. They divide it into runs, which each have one profile
// and are numbered from 0.
data Course { piece: Interval, tips: Tips, line: [Section], joins: [Join] }

fn Course.run_of(self, section: Section) -> Int {
  @joins.partition_point(join => join.column <= section.columns.start)
}

// Returns the joins on the left and the right of a run.
fn Course.around(self, run: Int) -> (Join?, Join?) { (@joins.get(run - 1), @joins.get(run)) }

// Returns the section's columns in three parts, any of which may be empty. The middle
// one is too far from any join for that to change its shape.
fn Course.split(self, section: Section) -> (Interval, Interval, Interval) {
  claim result.0.end == result.1.start <= result.1.end == result.2.start
  claim if not section.columns.is_empty() {
    section.columns.start == result.0.start <= result.0.end
      and result.2.start <= result.2.end == section.columns.end
  }

  whole = section.columns
  calm = @calm(section)
  start = min(max(calm.start, whole.start), whole.end)
  end = max(min(calm.end, whole.end), start)
  (Interval(whole.start, start), Interval(start, end), Interval(end, whole.end))
}

// Returns the columns that no change of profile affects, and in which the section's pen touches no
// other wavelength.
fn Course.calm(self, section: Section) -> Interval {
  var calm = section.columns
  (left, right) = @around(@run_of(section))
  if left is some(join) { calm.start = join.column + @reach(section, join) }
  if right is some(join) { calm.end = join.column - @reach(section, join) }

  :wavy(wave) = section.layout else return calm
  reach = pen_reach(section.style.thickness)
  for other in @joined(section, section.columns.widened(reach)) {
    if other.layout is :wavy(near) and near.phase.wavelength == wave.phase.wavelength { continue }
    if other.columns.start < section.columns.start {
      calm.start = max(calm.start, other.columns.end + reach)
    } else {
      calm.end = min(calm.end, other.columns.start - reach)
    }
  }

  calm
}

// Returns how many columns a join affects on the section's side. A solid line fills its rows, and
// so meets the other side as it is, unless it's narrowing to an end there.
fn Course.reach(self, section: Section, join: Join) -> Int {
  is_at_end = min(join.column - @piece.start, @piece.end - join.column)
    <= @tips.reach(section.style.thickness)
  if section.layout is :solid and not is_at_end { 0 } else { 1 }
}

// Writes how much of each pixel the piece covers in these columns of the section, row by row.
fn Course.rasterize(self, section: Section, columns: Interval, edit coverage: [u8]) {
  @outline(section, columns).rasterize(edit coverage)

  // An inset may end the piece right at a join. A shaped end is then left as it is.
  inside = @tips.bounds_for(:flat, @piece.widened(1), @piece)
  (left, right) = @around(@run_of(section))
  if left is some(join) and join.column == columns.start > inside.start {
    mend(edit coverage, columns.length(), 0, join.corner() - section.band.start)
  }

  if right is some(join) and join.column == columns.end < inside.end {
    mend(edit coverage, columns.length(), columns.length() - 1, join.corner() - section.band.start)
  }
}

fn mend(edit coverage: [u8], width: Int, x: Int, corner: Int) {
  var column = coverage.chunks(width).map(row => row[x])
  reach_corner(edit column, corner)
  for row, byte in column { coverage[row * width + x] = byte }
}

fn Course.outline(self, section: Section, columns: Interval) -> Outline {
  glide = section.glide() else return @trace(section, section.profile(), columns)
  var shape = @trace(section, glide.to, columns)
  shape.ease_from(@trace(section, glide.from, columns), glide.columns)
  shape
}

// Returns the outline that these columns would have if the line had this profile.
fn Course.trace(self, section: Section, profile: Profile, columns: Interval) -> Outline {
  curve = @curve(section, profile, columns.widened(pen_reach(profile.thickness)))
  piece_outline(columns, curve, profile.thickness, @piece, @tips)
}

// Returns the middle of the line along `path`. Each of the joined sections gives it its own
// wavelength, and the outermost ones run on past the stroke's ends.
fn Course.curve(self, section: Section, profile: Profile, path: Interval) -> Curve {
  near = @joined(section, path)
  var heights = List<Height>()
  for i, other in near {
    share = Interval(
      if i == 0 { path.start } else { other.columns.start },
      if i == near.size - 1 { path.end } else { other.columns.end },
    )

    heights.append(other.curve(profile, section.band.start, share).heights_in(share))
  }

  Curve { origin: path.start, heights }
}

// Returns the sections of this one's stroke that share a column with `columns`.
fn Course.joined(self, section: Section, columns: Interval) -> [Section] {
  near = under(@line, columns)
  rest = near[near.partition_point(other => other.stroke < section.stroke)..]
  rest[..rest.partition_point(other => other.stroke == section.stroke)]
}
