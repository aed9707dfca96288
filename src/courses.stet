// Carries a solid or wavy piece through the joins between its sections, as one stroke of the pen.

import ./interval { Interval }
import ./joins { Join, Step, reach_corner, within }
import ./outline { Curve, Height, Outline, Pull, pen_reach, slices_per_column, units_per_row }
import ./profiles { Profile }
import ./sections { Section, under }
import ./tips { Tips, piece_outline }

// A join changes the line for this many thicknesses on each side.
const join_reach = 3

// All that decides a piece's shape. `uncut` is what the piece would be if the line had no inset, so
// that an inset can't shift a wave. `joins` are the ones within that. They divide it into runs,
// which each have one profile and are numbered from 0.
pub data Course { piece: Interval, tips: Tips, line: [Section], uncut: Interval, joins: [Join] }

// `joins` are the whole line's, and `uncut` has the pieces that it would have with no inset.
pub fn Course.new(piece: Interval, line: [Section], joins: [Join], uncut: [Interval]) -> Course {
  whole = uncut[uncut.partition_point(other => other.end <= piece.start)]
  Course { piece, tips: Tips(piece, line), line, uncut: whole, joins: within(joins, whole) }
}

fn Course.run_of(self, section: Section) -> Int {
  @joins.partition_point(join => join.column <= section.columns.start)
}

// Returns the joins on the left and the right of a run.
fn Course.around(self, run: Int) -> (Join?, Join?) { (@joins.get(run - 1), @joins.get(run)) }

// Returns the section's columns in three parts, any of which may be empty. The middle one is too
// far from any join for that to change its shape.
pub fn Course.split(self, section: Section) -> (Interval, Interval, Interval) {
  claim result.0.end == result.1.start <= result.1.end == result.2.start
  claim if not section.columns.is_empty() {
    section.columns.start == result.0.start <= result.0.end
      and result.2.start <= result.2.end == section.columns.end
  }

  whole = section.columns
  calm = @calm(section)
  start = min(max(calm.start, whole.start), whole.end)
  end = max(min(calm.end, whole.end), start)
  (Interval(whole.start, start), Interval(start, end), Interval(end, whole.end))
}

// Returns the columns that no change of profile or wavelength affects.
fn Course.calm(self, section: Section) -> Interval {
  var calm = section.columns
  thickness = section.style.thickness
  reach = join_reach * Int(thickness)
  :wavy(wave) = section.layout else {
    // A solid line fills its rows, so it already meets the other side unless an end narrows it.
    (left, right) = @around(@run_of(section))
    if left is some(join) and @narrows_at(join, thickness) { calm.start = join.column + reach }
    if right is some(join) and @narrows_at(join, thickness) { calm.end = join.column - reach }
    return calm
  }

  for other in @joined(section, section.columns.widened(reach)) {
    :wavy(near) = other.layout else panic("a stroke has only one kind of pattern")
    if near.profile == wave.profile and near.phase.wavelength == wave.phase.wavelength { continue }
    if other.columns.start < section.columns.start {
      calm.start = max(calm.start, other.columns.end + reach)
    } else {
      calm.end = min(calm.end, other.columns.start - reach)
    }
  }

  calm
}

// Says whether an end of the piece may narrow a line of this thickness at the join.
fn Course.narrows_at(self, join: Join, thickness: u16) -> Bool {
  0 <= min(join.column - @piece.start, @piece.end - join.column) <= @tips.reach(thickness)
}

// Writes how much of each pixel the piece covers in these columns of the section, row by row.
pub fn Course.rasterize(self, section: Section, columns: Interval, edit coverage: [u8]) {
  // A flat end is just a cut, so the line is shaped as if it ran on. A shaped end that an inset
  // puts right at a join is left as it is.
  inside = @tips.bounds_for(:flat, @piece.widened(1), @piece)
  traced = Interval(max(columns.start - 1, inside.start), columns.end)
  run = @run_of(section)
  var shape = @outline(section, traced)
  slides = @pulls(run, section.style.thickness, (join, _, x) => @slide_at(join, x))
  if not slides.is_empty() { shape.slide(slides, @endless().outline(section, traced)) }

  // A steep glide or slide can pull a thin line's slices apart, and so can a taper.
  shape.close_gaps(@calm(section))
  shape.start_at(columns.start)
  shape.rasterize(edit coverage)

  (left, right) = @around(run)
  if left is some(join) and join.column == columns.start > inside.start {
    mend(edit coverage, columns.length(), 0, join.corner() - section.band.start)
  }

  if right is some(join) and join.column == columns.end < inside.end {
    mend(edit coverage, columns.length(), columns.length() - 1, join.corner() - section.band.start)
  }
}

// Returns how far down an end that has narrowed the line in column x moves, to meet the other side
// of the step there. It stays within what the line would cover if it didn't end.
fn Course.slide_at(self, join: Join, x: Int) -> Int {
  if not (@piece.start < join.column < @piece.end) { return 0 }
  column = Interval(x, x + 1)
  section = under(@line, column)[0]
  thickest = section.glide().map(glide => max(glide.from.thickness, glide.to.thickness))
  if not @narrows_at(join, thickest else section.style.thickness) { return 0 }

  slice = if x < join.column { slices_per_column - 1 } else { 0 }
  height = join.height - section.band.start * units_per_row
  @outline(section, column).slack(slice, height, @endless().outline(section, column))
}

fn Course.endless(self) -> Course { Course { ..self, tips: Tips { head: :flat, tail: :flat } } }

fn mend(edit coverage: [u8], width: Int, x: Int, corner: Int) {
  var column = coverage.chunks(width).map(row => row[x])
  reach_corner(edit column, corner)
  for row, byte in column { coverage[row * width + x] = byte }
}

fn Course.outline(self, section: Section, columns: Interval) -> Outline {
  run = @run_of(section)
  glide = section.glide() else return @trace(section, run, section.profile(), columns)

  // Each wave is just as it is in its own run, so the glide's edges meet it on both sides.
  later = if glide.to == section.profile() { run } else { run + 1 }
  var shape = @trace(section, later, glide.to, columns)
  shape.ease_from(@trace(section, later - 1, glide.from, columns), glide.columns)
  shape
}

// Returns the outline that these columns would have in a run that has this profile.
fn Course.trace(self, section: Section, run: Int, profile: Profile, columns: Interval) -> Outline {
  reach = pen_reach(profile.thickness)
  path = columns.widened(reach)

  // A glide's other wave may be beyond a gap, and so thick that its pen would bring what's there
  // farther into this piece than a join may reach.
  is_too_thick = reach > join_reach * Int(section.style.thickness) and not (0 <= run <= @joins.size)
  near = @joined(section, if is_too_thick { path.intersection(@uncut) } else { path })
  var curve = curve_along(path, near, profile, section.band.start)
  bends = @pulls(run, profile.thickness, (join, step, x) => if x < join.column {
    step.before
  } else {
    step.after
  })

  crest = profile.crest(section.band.start)
  curve.bend(bends, crest, crest + 2 * profile.swing())
  piece_outline(columns, curve, profile.thickness, @piece, @tips)
}

// Returns a pull toward each step at the run's sides, which fades out before the other side.
// `distance` says how far the run's column that's next to a step has to move.
fn Course.pulls(
  self,
  run: Int,
  thickness: u16,
  distance: fn(Join, Step, Int) -> Int,
) -> List<Pull> {
  (left, right) = @around(run)

  // The pen reaches half a thickness farther than the pull does.
  var length = (2 * join_reach - 1) * Int(thickness) * slices_per_column / 2
  if left is some(start) and right is some(end) {
    length = min(length, (end.column - start.column) * slices_per_column)
  }

  var pulls = List<Pull>()
  if left is some(join) and join.step is some(step) {
    to = join.column * slices_per_column
    pulls.push(Pull { from: to + length, to, distance: distance(join, step, join.column) })
  }

  if right is some(join) and join.step is some(step) {
    to = join.column * slices_per_column
    pulls.push(Pull { from: to - length, to, distance: distance(join, step, join.column - 1) })
  }

  pulls.filter(pull => pull.distance != 0)
}

// Returns the middle of the line along `path`, in a band that starts at the row `band_top`. Each of
// the sections gives it its own wavelength, and the outermost ones run on to the path's ends.
fn curve_along(path: Interval, near: [Section], profile: Profile, band_top: Int) -> Curve {
  var heights = List<Height>()
  for i, other in near {
    share = Interval(
      if i == 0 { path.start } else { other.columns.start },
      if i == near.size - 1 { path.end } else { other.columns.end },
    )

    heights.append(other.curve(profile, band_top, share).heights_in(share))
  }

  Curve { origin: path.start, heights }
}

// Returns the sections of this one's stroke that share a column with `columns`.
fn Course.joined(self, section: Section, columns: Interval) -> [Section] {
  near = under(@line, columns)
  rest = near[near.partition_point(other => other.stroke < section.stroke)..]
  rest[..rest.partition_point(other => other.stroke == section.stroke)]
}
