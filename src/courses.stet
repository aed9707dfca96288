// Carries a solid or wavy piece through the joins between its sections, as one stroke of the pen.
// This file traces that stroke, and repairs.stet makes sure that it has no break.

import ./interval { Interval, all_columns }
import ./joins { Join, reach_corner, within }
import ./outline { Curve, Height, Outline, Pull, pen_reach, slices_per_column, units_per_row }
import ./profiles { Profile }
import ./sections { Section, under }
import ./tips { Tips, piece_outline }

part repairs

// A join changes the line for this many thicknesses on each side.
const join_reach = 3

// All that decides a piece's shape. `uncut` is what the piece would be if the line had no inset, so
// that an inset can't shift a wave. `joins` are the ones within that.
pub data Course { piece: Interval, tips: Tips, line: [Section], uncut: Interval, joins: [Join] }

// `joins` are the whole line's, and `uncut` has the pieces that it would have with no inset.
pub inline fn Course.new(
  piece: Interval,
  line: [Section],
  joins: [Join],
  uncut: [Interval],
) -> Course {
  whole = uncut[uncut.partition_point(other => other.end <= piece.start)]
  Course { piece, tips: Tips(piece, line), line, uncut: whole, joins: within(joins, whole) }
}

// The stretch between two joins, which has one profile. It has no join on a side where the uncut
// piece ends. Its pen only follows the wavelengths of the sections that reach into `scope`.
data Run { profile: Profile, left: Join?, right: Join?, scope: Interval = all_columns }

// Returns the run that has column x, and so this profile.
fn Course.run_at(self, x: Int, profile: Profile) -> Run {
  next = @joins.partition_point(join => join.column <= x)
  Run { profile, left: @joins.get(next - 1), right: @joins.get(next) }
}

fn Course.run_of(self, section: Section) -> Run {
  @run_at(section.columns.start, section.profile())
}

// Returns the run of a glide's other wave, which has this profile in column x.
fn Course.other_run(self, own: Run, x: Int, profile: Profile) -> Run {
  if @uncut.has(x) { return @run_at(x, profile) }

  // That wave is beyond a gap. It may be so thick that its pen would bring a change of wavelength
  // from there farther into this piece than a join may reach.
  is_too_thick = pen_reach(profile.thickness) > join_reach * Int(own.profile.thickness)
  Run { profile, left: none, right: none, scope: if is_too_thick { @uncut } else { all_columns } }
}

// Some columns of a piece, and what shapes them. Only near a join does that take the whole course.
// An end just needs the tips, and the body is the pattern as it repeats.
pub data Zone { columns: Interval, kind: ZoneKind }
pub type ZoneKind = near_join | end | body

// Divides the piece's share of the section into zones, from left to right. Any of them may be
// empty.
pub inline fn Course.zones(self, section: Section) -> [Zone; 5] {
  claim every i in 1..result.size { result[i - 1].columns.end == result[i].columns.start }
  claim if @piece.overlaps(section.columns) {
    Interval(result[0].columns.start, result[4].columns.end) == @piece.intersection(section.columns)
      and every zone in result { zone.columns.start <= zone.columns.end }
  }

  share = @piece.intersection(section.columns)
  calm = @calm(section).clamped_to(share)
  body = @piece.widened(-@tips.reach(section.style.thickness)).clamped_to(calm)
  [
    Zone { columns: Interval(share.start, calm.start), kind: :near_join },
    Zone { columns: Interval(calm.start, body.start), kind: :end },
    Zone { columns: body, kind: :body },
    Zone { columns: Interval(body.end, calm.end), kind: :end },
    Zone { columns: Interval(calm.end, share.end), kind: :near_join },
  ]
}

// Returns the columns that no change of profile or wavelength affects.
inline fn Course.calm(self, section: Section) -> Interval {
  var calm = section.columns
  thickness = section.style.thickness
  reach = join_reach * Int(thickness)
  :wavy(wave) = section.layout else {
    // A solid line fills its rows, so it already meets the other side unless an end narrows it.
    Run { left, right, .. } = @run_of(section)
    if left is some(join) and @narrows_at(join, thickness) { calm.start = join.column + reach }
    if right is some(join) and @narrows_at(join, thickness) { calm.end = join.column - reach }
    return calm
  }

  for other in @joined(section, section.columns.widened(reach)) {
    :wavy(near) = other.layout else panic("a stroke has only one kind of pattern")
    if near.profile == wave.profile and near.phase.wavelength == wave.phase.wavelength { continue }
    if other.columns.start < section.columns.start {
      calm.start = max(calm.start, other.columns.end + reach)
    } else {
      calm.end = min(calm.end, other.columns.start - reach)
    }
  }

  calm
}

// Says whether an end of the piece may narrow a line of this thickness at the join.
fn Course.narrows_at(self, join: Join, thickness: u16) -> Bool {
  0 <= min(join.column - @piece.start, @piece.end - join.column) <= @tips.reach(thickness)
}

// Returns the outline of these columns of the section, which is in the run `own`. It has its ends
// and any glide, and the bend is the only repair that has been made.
fn Course.bent_outline(self, section: Section, own: Run, columns: Interval) -> Outline {
  glide = section.glide() else return @trace(section, own, columns)

  // Each wave is just as it is in its own run, so the glide's edges meet it on both sides.
  (earlier, later) = if glide.to == own.profile {
    (@other_run(own, glide.columns.start - 1, glide.from), own)
  } else {
    (own, @other_run(own, glide.columns.end, glide.to))
  }

  var shape = @trace(section, later, columns)
  shape.ease_from(@trace(section, earlier, columns), glide.columns)
  shape
}

// Returns the outline that these columns of the section would have if they were in the run.
fn Course.trace(self, section: Section, run: Run, columns: Interval) -> Outline {
  path = columns.widened(pen_reach(run.profile.thickness))
  near = @joined(section, path.intersection(run.scope))
  var curve = curve_along(path, near, run.profile, section.band.start)
  run.bend(edit curve, section.band.start)
  piece_outline(columns, curve, run.profile.thickness, @piece, @tips)
}

// Returns the middle of the line along `path`, in a band that starts at the row `band_top`. Each of
// the sections gives it its own wavelength, and the outermost ones run on to the path's ends.
fn curve_along(path: Interval, near: [Section], profile: Profile, band_top: Int) -> Curve {
  var heights = List<Height>()
  for i, other in near {
    share = Interval(
      if i == 0 { path.start } else { other.columns.start },
      if i == near.size - 1 { path.end } else { other.columns.end },
    )

    heights.append(other.curve(profile, band_top, share).heights_in(share))
  }

  Curve { origin: path.start, heights }
}

// Returns the sections of this one's stroke that share a column with `columns`.
fn Course.joined(self, section: Section, columns: Interval) -> [Section] {
  near = under(@line, columns)
  rest = near[near.partition_point(other => other.stroke < section.stroke)..]
  rest[..rest.partition_point(other => other.stroke == section.stroke)]
}
