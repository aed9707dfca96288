// Eases a wave from one size and height into another, where the ink leaves room for that.

import ./ink { Glyph }
import ./interval { Interval, covers }
import ./pieces { blocked_by_stroke, is_blocked }
import ./profiles { Profile }
import ./sections { Glide, PlacedWave, Section, has_column, is_in_order, under }

part proofs/glides

// Returns the line with each glide split off into sections of its own, whose band holds both waves.
// A glide goes just after its join if it fits there, or else just before. Otherwise the wave steps.
pub fn with_glides(line: [Section], glyphs: [Glyph]) -> List<Section> {
  proved require is_in_order(line), is_placed(line)
  claim is_in_order(result)
  claim every x: Int { has_column(result, x) == has_column(line, x) }

  // A glide never costs the line a column.
  claim every part in result {
    any section in line {
      is_part_of(part, section) and is_as_clear(part, section, glyphs)
    }
  }

  // Nor does it go through a row that no section has.
  claim every part in result {
    every y in part.band.start..part.band.end {
      any section in line { section.band.has(y) }
    }
  }

  split(line, choose_glides(line, glyphs))
}

// The two places for a glide where waves of different profiles join. Each lasts for one cycle of
// the wave on its side, or until the profile changes again.
data Choice { before: Glide, after: Glide }

fn choose_glides(line: [Section], glyphs: [Glyph]) -> List<Glide> {
  proved require is_in_order(line), is_placed(line)
  claim are_apart(result)
  claim every glide in result { belongs(glide, line) and fits(glide, line, glyphs) }

  choices = find_choices(line)
  lost_after = lost_columns(choices.map(choice => choice.after), line, glyphs)
  lost_before = lost_columns(choices.map(choice => choice.before), line, glyphs)
  var glides = List<Glide>()
  for index, choice in choices {
    invariant are_apart(glides)
    invariant every glide in glides { belongs(glide, line) and fits(glide, line, glyphs) }
    invariant every glide in glides {
      index > 0 and glide.columns.end <= choices[index - 1].after.columns.end
    }

    if lost_after[index].is_empty() {
      glides.push(choice.after)
      continue
    }

    var columns = choice.before.columns
    if glides.last() is some(earlier) { columns.start = max(columns.start, earlier.columns.end) }
    if not columns.is_empty() and not lost_before[index].any(lost => lost.overlaps(columns)) {
      glides.push(Glide { ..choice.before, columns })
    }
  }

  glides
}

fn find_choices(line: [Section]) -> List<Choice> {
  proved require is_in_order(line), is_placed(line)
  claim go_rightward(result), every choice in result { choice.belongs(line) }

  runs = line.chunks_by(run_key)
  var choices = List<Choice>()
  spec var from = 0
  spec var done = 0
  for index, run in runs {
    invariant 0 <= from <= done <= line.size and runs[index..] == line[done..].chunks_by(run_key)
    invariant if index == 0 {
      done == 0
    } else {
      is_run(line, from, done) and runs[index - 1] == line[from..done]
    }

    invariant go_rightward(choices), every choice in choices { choice.belongs(line) }
    invariant every choice in choices {
      index > 0
        and choice.before.columns.end <= line[from].columns.start
        and choice.after.columns.end <= line[done - 1].columns.end
    }

    spec next = done + run.size
    prove run == line[done..next]
    prove is_run(line, done, next)
    if index > 0 and choice_between(runs[index - 1], run) is some(choice) {
      proof glide_belongs(choice.before, line, from, done)
      proof glide_belongs(choice.after, line, done, next)
      choices.push(choice)
    }

    spec from = done
    spec done = next
  }

  choices
}

// A run is as many joined sections as have one profile.
fn run_key(section: Section) -> (Size, Profile) { (section.stroke, section.profile()) }

fn choice_between(earlier: [Section], later: [Section]) -> Choice? {
  (last, first) = (earlier[earlier.size - 1], later[0])
  if last.stroke != first.stroke { return none }
  (:wavy(from), :wavy(to)) = (last.layout, first.layout) else return none
  join = first.columns.start
  start = max(join - from.phase.wavelength, earlier[0].columns.start)
  end = min(join + to.phase.wavelength, later[later.size - 1].columns.end)
  after = Glide { columns: Interval(join, end), from: from.profile, to: to.profile }
  Choice { before: Glide { ..after, columns: Interval(start, join) }, after }
}

// Returns the columns that each glide would cost, which are those that the rows of both waves block
// and their own span's rows don't.
fn lost_columns(glides: [Glide], line: [Section], glyphs: [Glyph]) -> List<List<Interval>> {
  proved require is_in_order(line), are_apart(glides)
  claim result.size == glides.size
  claim every i, glide in glides {
    every x in glide.columns.start..glide.columns.end {
      covers(result[i], x) == costs(glide.rows(), line, glyphs, x)
    }
  }

  // Each glide is tried as a stroke of its own, so that one pass over the glyphs serves them all.
  var own = List<Section>()
  for stroke, glide in glides {
    invariant is_in_order(own) and are_trials(own, glides[..stroke], line)

    own.append(clipped(line, glide.columns).map(section => Section { ..section, stroke }))
  }

  both = own.map(section => Section { ..section, band: glides[section.stroke].rows() })
  blocked_by_own = blocked_by_stroke(own, glides.size, glyphs)
  blocked_by_both = blocked_by_stroke(both, glides.size, glyphs)
  prove every i, glide in glides {
    every x in glide.columns.start..glide.columns.end {
      costs(glide.rows(), line, glyphs, x)
        == (is_blocked(both, glyphs, i, x) and not is_blocked(own, glyphs, i, x))
    }
  } by {
    trials_show_cost(own, both, glides, line, glyphs, i, x)
  }

  List.filled_by(glides.size, stroke => {
    columns = glides[stroke].columns
    columns.without(blocked_by_own[stroke] + columns.without(blocked_by_both[stroke]))
  })
}

fn split(line: [Section], glides: [Glide]) -> List<Section> {
  proved require is_in_order(line), are_apart(glides)
  claim is_split_of(result, line, glides, Int.max_value())

  var parts = List<Section>(), next = Int.min_value()
  for index, glide in glides {
    invariant next == if index == 0 { Int.min_value() } else { glides[index - 1].columns.end }
    invariant is_split_of(parts, line, glides, next)

    parts.append(clipped(line, Interval(next, glide.columns.start)))
    parts.append(clipped(line, glide.columns).map(section => in_glide(section, glide)))
    next = glide.columns.end
  }

  parts.append(clipped(line, Interval(next, Int.max_value())))
  parts
}

// Returns the share of each section that's in `columns`.
fn clipped(line: [Section], columns: Interval) -> List<Section> {
  proved require is_in_order(line)
  claim is_in_order(result)
  claim every part in result {
    any section in line { is_share_of(part, section, columns) }
  }

  claim every section in line {
    if section.columns.overlaps(columns) {
      any part in result { is_share_of(part, section, columns) }
    }
  }

  if columns.is_empty() { return [] }
  under(line, columns).map(section => {
    Section { ..section, columns: section.columns.intersection(columns) }
  })
}

fn in_glide(section: Section, glide: Glide) -> Section {
  :wavy(wave) = section.layout else panic("a stroke has only one kind of pattern")
  Section { ..section, band: glide.rows(), layout: :wavy(PlacedWave { ..wave, glide }) }
}
