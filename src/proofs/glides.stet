// Why a line stays in order, and as clear of ink, when its glides are split off.

part of glides

// Says whether the sections are joined and have their bands as `place` leaves them.
pub spec fn is_placed(line: [Section]) -> Bool {
  sections.is_chain(line) and every section in line { section.fits_style() }
}

// A part keeps its section's phase. A glide goes between its section's rows and ones that meet
// them.
pub spec fn is_part_of(part: Section, whole: Section) -> Bool {
  is_cut_from(part, whole)
    and (is_plain(part, whole)
      or (part.layout is :wavy(wave)
        and wave.glide is some(glide)
        and is_in_glide(part, whole, glide)
        and goes_through(glide, whole.band)))
}

spec fn is_cut_from(part: Section, whole: Section) -> Bool {
  whole.columns.start <= part.columns.start
    and part.columns.end <= whole.columns.end
    and part.style == whole.style
    and part.stroke == whole.stroke
}

spec fn is_plain(part: Section, whole: Section) -> Bool {
  part.layout == whole.layout and part.band == whole.band
}

spec fn goes_through(glide: Glide, band: Interval) -> Bool {
  glide.from.rows().overlaps(glide.to.rows())
    and (band == glide.from.rows() or band == glide.to.rows())
}

// Says whether ink only blocks the part where it blocks the whole section too.
pub spec fn is_as_clear(part: Section, whole: Section, glyphs: [Glyph]) -> Bool {
  every x in part.columns.start..part.columns.end {
    if blocks(glyphs, part.band, part.style.clearance, x) {
      blocks(glyphs, whole.band, whole.style.clearance, x)
    }
  }
}

pub spec fn blocks(glyphs: [Glyph], band: Interval, clearance: Int, x: Int) -> Bool {
  opaque
  any glyph in glyphs {
    any y in band.start..band.end { glyph.is_near(x, y, clearance) }
  }
}

// Says whether a glide through these rows would cost the line column x.
spec fn costs(rows: Interval, line: [Section], glyphs: [Glyph], x: Int) -> Bool {
  any section in line {
    section.columns.has(x)
      and blocks(glyphs, rows, section.style.clearance, x)
      and not blocks(glyphs, section.band, section.style.clearance, x)
  }
}

spec fn fits(glide: Glide, line: [Section], glyphs: [Glyph]) -> Bool {
  every x in glide.columns.start..glide.columns.end { not costs(glide.rows(), line, glyphs, x) }
}

// Says whether both waves have the rows of a section, and each section that the glide is in has
// those of one of them.
spec fn belongs(glide: Glide, line: [Section]) -> Bool {
  has_band(line, glide.from.rows()) and has_band(line, glide.to.rows()) and every section in line {
    if section.columns.overlaps(glide.columns) { goes_through(glide, section.band) }
  }
}

spec fn has_band(line: [Section], band: Interval) -> Bool {
  any section in line { section.band == band }
}

spec fn Choice.belongs(self, line: [Section]) -> Bool {
  @before.columns.start < @before.columns.end
    and @before.columns.end == @after.columns.start < @after.columns.end
    and belongs(@before, line)
    and belongs(@after, line)
}

spec fn are_apart(glides: [Glide]) -> Bool {
  every j in 0..glides.size {
    not glides[j].columns.is_empty()
      and every i in 0..j { glides[i].columns.end <= glides[j].columns.start }
  }
}

spec fn go_rightward(choices: [Choice]) -> Bool {
  every j in 0..choices.size {
    every i in 0..j {
      choices[i].before.columns.end <= choices[j].before.columns.start
        and choices[i].after.columns.end <= choices[j].after.columns.start
    }
  }
}

spec fn is_run(line: [Section], from: Int, to: Int) -> Bool {
  0 <= from < to <= line.size and every i in from..to { line[i].band == line[from].band }
}

proof fn glide_belongs(glide: Glide, line: [Section], from: Int, to: Int) {
  require is_in_order(line), is_run(line, from, to), goes_through(glide, line[from].band)
  require has_band(line, glide.from.rows()), has_band(line, glide.to.rows())
  require line[from].columns.start <= glide.columns.start
  require glide.columns.end <= line[to - 1].columns.end
  claim belongs(glide, line)
}

// Says whether `part` is the section's share of `columns`.
spec fn is_share_of(part: Section, section: Section, columns: Interval) -> Bool {
  part == Section { ..section, columns: section.columns.intersection(columns) }
}

spec fn is_trial_of(part: Section, section: Section, columns: Interval) -> Bool {
  part.columns == section.columns.intersection(columns)
    and part.band == section.band
    and part.style.clearance == section.style.clearance
}

// Says whether each stroke of `parts` is the line's share of the glide that has its number.
spec fn are_trials(parts: [Section], glides: [Glide], line: [Section]) -> Bool {
  (every part in parts {
    part.stroke < glides.size
      and any section in line { is_trial_of(part, section, glides[part.stroke].columns) }
  })
    and every i, glide in glides {
      every section in line {
        if section.columns.overlaps(glide.columns) {
          any part in parts {
            part.stroke == i and is_trial_of(part, section, glide.columns)
          }
        }
      }
    }
}

proof fn trials_show_cost(
  own: [Section],
  both: [Section],
  glides: [Glide],
  line: [Section],
  glyphs: [Glyph],
  i: Int,
  x: Int,
) {
  require 0 <= i < glides.size, glides[i].columns.has(x)
  require is_in_order(line), are_trials(own, glides, line), both.size == own.size
  require every k, part in own {
    both[k] == Section { ..part, band: glides[part.stroke].rows() }
  }

  claim costs(glides[i].rows(), line, glyphs, x)
    == (is_blocked(both, glyphs, i, x) and not is_blocked(own, glyphs, i, x))

  // In both trials, one part has column x, with the clearance of the section that it came from.
  stroke_is_blocked(own, glyphs, i, x)
}

proof fn stroke_is_blocked(parts: [Section], glyphs: [Glyph], stroke: Int, x: Int) {
  claim is_blocked(parts, glyphs, stroke, x) == any part in parts {
    part.stroke == stroke
      and part.columns.start <= x < part.columns.end
      and blocks(glyphs, part.band, part.style.clearance, x)
  }
}

// Says whether the parts make up the line as far as the column `end`, and only have these glides.
spec fn is_split_of(parts: [Section], line: [Section], glides: [Glide], end: Int) -> Bool {
  is_in_order(parts)
    and (every x: Int { has_column(parts, x) == (x < end and has_column(line, x)) })
    and every part in parts {
      part.columns.end <= end and any section in line {
        is_cut_from(part, section)
          and (is_plain(part, section) or any glide in glides { is_in_glide(part, section, glide) })
      }
    }
}

spec fn is_in_glide(part: Section, whole: Section, glide: Glide) -> Bool {
  (:wavy(wave), :wavy(original)) = (part.layout, whole.layout) else return false
  wave == PlacedWave { ..original, glide }
    and part.band == glide.rows()
    and glide.columns.start <= part.columns.start
    and part.columns.end <= glide.columns.end
}
