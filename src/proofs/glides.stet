// Why a line stays in order, and as clear of ink, when its glides are split off.

part of glides

// Says whether the sections are joined and have their bands as `place` leaves them.
pub spec fn is_placed(line: [Section]) -> Bool {
  sections.is_chain(line) and every section in line { section.fits_style() }
}

pub spec fn is_part_of(part: Section, whole: Section) -> Bool {
  whole.columns.start <= part.columns.start
    and part.columns.end <= whole.columns.end
    and part.style == whole.style
    and part.stroke == whole.stroke
    and ((part.layout == whole.layout and part.band == whole.band) or is_glide_of(part, whole))
}

// A glide keeps its section's phase, and goes between its section's rows and ones that meet them.
spec fn is_glide_of(part: Section, whole: Section) -> Bool {
  (:wavy(wave), :wavy(original)) = (part.layout, whole.layout) else return false
  wave.phase == original.phase
    and wave.profile == original.profile
    and wave.glide is some(glide)
    and goes_through(glide, whole.band)
    and part.band == glide.rows()
}

spec fn goes_through(glide: Glide, band: Interval) -> Bool {
  glide.from.rows().overlaps(glide.to.rows())
    and (band == glide.from.rows() or band == glide.to.rows())
}

// Says whether ink only blocks the part where it blocks the whole section too.
pub spec fn is_as_clear(part: Section, whole: Section, glyphs: [Glyph]) -> Bool {
  every x in part.columns.start..part.columns.end {
    if blocks(glyphs, part.band, part.style.clearance, x) {
      blocks(glyphs, whole.band, whole.style.clearance, x)
    }
  }
}

pub spec fn blocks(glyphs: [Glyph], band: Interval, clearance: Int, x: Int) -> Bool {
  any glyph in glyphs {
    any y in band.start..band.end { glyph.is_near(x, y, clearance) }
  }
}
