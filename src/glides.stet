// Eases a wave from one size and height into another, where the ink leaves room for that.

import ./ink { Glyph }
import ./interval { Interval }
import ./pieces { blocked_by_stroke }
import ./sections { Glide, PlacedWave, Section, has_column, is_in_order, under }

part proofs/glides

// Returns the line with each glide split off into sections of its own, whose band holds both waves.
// A glide goes just after its join if it fits there, or else just before. Otherwise the wave steps.
pub fn with_glides(line: [Section], glyphs: [Glyph]) -> List<Section> {
  proved require is_in_order(line), is_placed(line)
  claim is_in_order(result)
  claim every x: Int { has_column(result, x) == has_column(line, x) }

  // A glide never costs the line a column.
  claim every part in result {
    any section in line {
      is_part_of(part, section) and is_as_clear(part, section, glyphs)
    }
  }

  split(line, choose_glides(line, glyphs))
}

// The two places for a glide where waves of different profiles join. Each lasts for one cycle of
// the wave on its side, or until the profile changes again.
data Change { before: Glide, after: Glide }

fn choose_glides(line: [Section], glyphs: [Glyph]) -> List<Glide> {
  changes = find_changes(line)
  lost_after = lost_columns(changes.map(change => change.after), line, glyphs)
  lost_before = lost_columns(changes.map(change => change.before), line, glyphs)
  var glides = List<Glide>()
  for index, change in changes {
    if lost_after[index].is_empty() {
      glides.push(change.after)
      continue
    }

    var columns = change.before.columns
    if glides.last() is some(earlier) { columns.start = max(columns.start, earlier.columns.end) }
    if not columns.is_empty() and not lost_before[index].any(lost => lost.overlaps(columns)) {
      glides.push(Glide { ..change.before, columns })
    }
  }

  glides
}

fn find_changes(line: [Section]) -> List<Change> {
  runs = line.chunks_by(profile_key)
  var changes = List<Change>()
  for index in 1..runs.size {
    if change_between(runs[index - 1], runs[index]) is some(change) { changes.push(change) }
  }

  changes
}

fn profile_key(section: Section) -> (Size, Interval, u16) {
  (section.stroke, section.band, section.style.thickness)
}

fn change_between(earlier: [Section], later: [Section]) -> Change? {
  (last, first) = (earlier[earlier.size - 1], later[0])
  if last.stroke != first.stroke { return none }
  (:wavy(from), :wavy(to)) = (last.layout, first.layout) else return none
  join = first.columns.start
  start = max(join - from.phase.wavelength, earlier[0].columns.start)
  end = min(join + to.phase.wavelength, later[later.size - 1].columns.end)
  after = Glide { columns: Interval(join, end), from: from.profile, to: to.profile }
  Change { before: Glide { ..after, columns: Interval(start, join) }, after }
}

// Returns the columns that each glide would cost, which are those that the rows of both waves block
// and their own span's rows don't.
fn lost_columns(glides: [Glide], line: [Section], glyphs: [Glyph]) -> List<List<Interval>> {
  // Each glide is tried as a stroke of its own, so that one pass over the glyphs serves them all.
  var own = List<Section>()
  for stroke, glide in glides {
    own.append(clipped(line, glide.columns).map(section => Section { ..section, stroke }))
  }

  both = own.map(section => Section { ..section, band: glides[section.stroke].rows() })
  blocked_by_own = blocked_by_stroke(own, glides.size, glyphs)
  blocked_by_both = blocked_by_stroke(both, glides.size, glyphs)
  List.filled_by(glides.size, stroke => {
    columns = glides[stroke].columns
    columns.without(blocked_by_own[stroke] + columns.without(blocked_by_both[stroke]))
  })
}

fn split(line: [Section], glides: [Glide]) -> List<Section> {
  var parts = List<Section>(), next = Int.min_value()
  for glide in glides {
    parts.append(clipped(line, Interval(next, glide.columns.start)))
    parts.append(clipped(line, glide.columns).map(section => in_glide(section, glide)))
    next = glide.columns.end
  }

  parts.append(clipped(line, Interval(next, Int.max_value())))
  parts
}

// Returns the share of each section that's in `columns`.
fn clipped(line: [Section], columns: Interval) -> List<Section> {
  if columns.is_empty() { return [] }
  under(line, columns).map(section => {
    Section { ..section, columns: section.columns.intersection(columns) }
  })
}

fn in_glide(section: Section, glide: Glide) -> Section {
  :wavy(wave) = section.layout else panic("a stroke has only one kind of pattern")
  Section { ..section, band: glide.rows(), layout: :wavy(PlacedWave { ..wave, glide }) }
}
