// Carries a solid or wavy piece through the joins between its sections, as one stroke of the pen.

part of shapes

// All that decides a piece's shape.
data Course { piece: Interval, tips: Tips, line: [Section] }

// Returns the section's columns in three parts, any of which may be empty. The middle
// one is too far from any join for that to change its shape.
fn Course.split(self, section: Section) -> (Interval, Interval, Interval) {
  claim result.0.end == result.1.start <= result.1.end == result.2.start
  claim if not section.columns.is_empty() {
    section.columns.start == result.0.start <= result.0.end
      and result.2.start <= result.2.end == section.columns.end
  }

  whole = section.columns
  calm = @calm(section)
  start = min(max(calm.start, whole.start), whole.end)
  end = max(min(calm.end, whole.end), start)
  (Interval(whole.start, start), Interval(start, end), Interval(end, whole.end))
}

// Returns the columns in which the section's pen touches no other wavelength.
fn Course.calm(self, section: Section) -> Interval {
  var calm = section.columns
  :wavy(wave) = section.layout else return calm
  reach = pen_reach(section.style.thickness)
  for other in @joined(section, section.columns.widened(reach)) {
    if phase_of(other).wavelength == wave.phase.wavelength { continue }
    if other.columns.start < section.columns.start {
      calm.start = max(calm.start, other.columns.end + reach)
    } else {
      calm.end = min(calm.end, other.columns.start - reach)
    }
  }

  calm
}

// Returns the part of the piece's outline that's in these columns of the section.
fn Course.outline(self, section: Section, columns: Interval) -> Outline {
  :wavy(wave) = section.layout else panic("only a wave is affected by a join")
  glide = wave.glide else return @trace(section, wave.profile, columns)
  var shape = @trace(section, glide.to, columns)
  shape.ease_from(@trace(section, glide.from, columns), glide.columns)
  shape
}

// Returns what that outline would be if the line had this profile.
fn Course.trace(self, section: Section, profile: Profile, columns: Interval) -> Outline {
  curve = @curve(section, profile, columns.widened(pen_reach(profile.thickness)))
  piece_outline(columns, curve, profile.thickness, @piece, @tips)
}

// Returns the middle of a wave along `path`. Each of the joined sections gives it its own
// wavelength, and the outermost ones run on past the stroke's ends.
fn Course.curve(self, section: Section, profile: Profile, path: Interval) -> Curve {
  near = @joined(section, path)
  var heights = List<Height>()
  for i, other in near {
    share = Interval(
      if i == 0 { path.start } else { other.columns.start },
      if i == near.size - 1 { path.end } else { other.columns.end },
    )

    heights.append(phase_of(other).curve(profile, section.band.start, share).heights_in(share))
  }

  Curve { origin: path.start, heights }
}

// Returns the sections of this one's stroke that share a column with `columns`.
fn Course.joined(self, section: Section, columns: Interval) -> [Section] {
  near = under(@line, columns)
  rest = near[near.partition_point(other => other.stroke < section.stroke)..]
  rest[..rest.partition_point(other => other.stroke == section.stroke)]
}

fn phase_of(section: Section) -> Phase {
  :wavy(wave) = section.layout else panic("a stroke has only one kind of pattern")
  wave.phase
}
