// Places a run's spans on the page, and decides which of them join.

import ./dots { Grid }
import ./ink { Lane }
import ./interval { Interval }
import ./outline { Curve }
import ./profiles { Profile }
import ./style { Span, Style }
import ./waves { Phase }

part proofs/sections

// A pattern that has its place on the page.
pub type Layout = solid | dotted(Grid) | wavy(PlacedWave)

pub data PlacedWave { phase: Phase, profile: Profile, glide: Glide? = none }

// Over `columns`, which are on one side of a join, a wave eases from one profile into another.
pub data Glide { columns: Interval, from: Profile, to: Profile }

pub fn Glide.rows(self) -> Interval { @from.rows().hull(@to.rows()) }

// A stretch of the line that has one style, and stays within the rows of `band`. Neighbors that
// join have the same `stroke`, and are cut into pieces as if they were one.
pub data Section { columns: Interval, band: Interval, style: Style, layout: Layout, stroke: Size }
  where not band.is_empty()

pub fn Section.lane(self) -> Lane {
  // The claims that no piece is lost call this too, so they wouldn't notice a lane that's too
  // large.
  claim result.columns == @columns, result.band == @band, result.clearance == @style.clearance

  Lane { columns: @columns, band: @band, clearance: @style.clearance }
}

// Returns the section's own size and height, even in a glide.
pub fn Section.profile(self) -> Profile {
  if @layout is :wavy(wave) { return wave.profile }
  Profile { top: @band.start, amplitude: 0, thickness: @style.thickness }
}

pub fn Section.glide(self) -> Glide? {
  if @layout is :wavy(wave) { wave.glide } else { none }
}

// Returns the middle of a line that has this profile and the section's phase, as `Phase.curve`
// does.
pub fn Section.curve(self, profile: Profile, band_top: Int, path: Interval) -> Curve {
  :wavy(wave) = @layout else return Curve.straight(profile.thickness)
  wave.phase.curve(profile, band_top, path)
}

// The span at `index` ends before it starts, or starts before the previous one ends.
pub data MisplacedSpan { index: Int }

pub MisplacedSpan is Shown {
  fn text(self) -> Text {
    "span {@index} is backward, or starts before the previous one ends"
  }
}

pub spec fn go_rightward(spans: [Span]) -> Bool {
  every i in 0..spans.size {
    spans[i].left <= spans[i].right and (i == 0 or spans[i - 1].right <= spans[i].left)
  }
}

// Fails unless the spans go from left to right. Overlapping ones would paint a pixel twice, and
// leave it unclear which one a wave carries on from.
fn check_order(spans: [Span]) {
  claim succeeds == go_rightward(spans)

  for index, span in spans {
    if span.right < span.left { fail MisplacedSpan { index } }
    if index > 0 and span.left < spans[index - 1].right { fail MisplacedSpan { index } }
  }
}

// Says whether these are consecutive sections of a line, none of them empty.
pub spec fn is_chain(sections: [Section]) -> Bool {
  every i in 0..sections.size {
    not sections[i].columns.is_empty() and (i == 0 or sections[i].follows(sections[i - 1]))
  }
}

spec fn Section.follows(self, previous: Section) -> Bool {
  if not @keeps_phase_of(previous) { return false }
  if @stroke == previous.stroke {
    previous.columns.end == @columns.start
      and previous.band.overlaps(@band)
      and @has_same_dots(previous)
  } else {
    previous.columns.end <= @columns.start and @stroke == previous.stroke + 1
  }
}

spec fn Section.keeps_phase_of(self, previous: Section) -> Bool {
  (:wavy(before), :wavy(wave)) = (previous.layout, @layout) else return true
  wave.phase.continues(before.phase, @columns.start)
}

// Says whether neither is dotted, or both have the same grid and band.
pub spec fn Section.has_same_dots(self, other: Section) -> Bool {
  if @layout is :dotted(_) {
    @layout == other.layout and @band == other.band
  } else {
    other.layout is not :dotted(_)
  }
}

pub spec fn Section.is_from(self, span: Span) -> Bool {
  span.left <= @columns.start
    and @columns.end <= span.right
    and @style == span.style
    and @layout.is_for(span.style)
    and @band == span.rows()
    and @glide() is none
}

spec fn Layout.is_for(self, style: Style) -> Bool {
  match style.pattern {
    :solid => self is :solid
    :dotted(dots) => self is :dotted(grid)
      and grid.diameter == style.thickness
      and grid.pitch == style.thickness + dots.gap
    :wavy(wave) => self is :wavy(placed) and placed.phase.wavelength == wave.wavelength
  }
}

pub spec fn has_column(sections: [Section], x: Int) -> Bool {
  any section in sections { section.columns.start <= x < section.columns.end }
}

// Returns the sections from left to right, with their strokes numbered from 0.
pub fn place(spans: [Span]) -> List<Section> {
  claim succeeds == go_rightward(spans)
  claim if succeeds {
    is_chain(result) and is_in_order(result) and (result.is_empty() or result[0].stroke == 0)
  }

  // The sections cover the spans, and nothing else.
  claim if succeeds {
    every section in result {
      section.fits_style() and any span in spans { section.is_from(span) }
    }
  }

  claim if succeeds {
    every span in spans {
      every x in span.left..span.right { has_column(result, x) }
    }
  }

  check_order(spans)

  var sections = List<Section>()
  sections.reserve(spans.size)
  for index, span in spans {
    invariant sections.is_empty()
      or (index > 0
        and sections[0].stroke == 0
        and sections[sections.size - 1].columns.end <= spans[index - 1].right)
    invariant every placed in sections {
      placed.fits_style() and any source in spans { placed.is_from(source) }
    }

    if span.left == span.right { continue }
    var section = Section(span)
    if sections.last() is some(previous) { section.follow(previous) }

    sections.push(section)
  }

  sections
}

// Returns the section that a span would be if it were alone.
fn Section.new(span: Span) -> Section {
  thickness = span.style.thickness
  solid = Section {
    columns: Interval(span.left, span.right),
    band: span.band(),
    style: span.style,
    layout: :solid,
    stroke: 0,
  }

  match span.style.pattern {
    :solid => solid
    :dotted(dots) => {
      grid = Grid { origin: span.left, diameter: thickness, pitch: Int(thickness) + dots.gap }
      Section { ..solid, layout: :dotted(grid) }
    }
    :wavy(wave) => {
      placed = PlacedWave { phase: Phase(span.left, wave.wavelength), profile: span.profile() }
      Section { ..solid, layout: :wavy(placed) }
    }
  }
}

// Carries on the pattern of the section before this one, and joins its stroke if it can.
fn Section.follow(edit self, previous: Section) {
  claim if previous.columns.end <= @columns.start { @follows(previous) }
  claim @columns == old @columns, @band == old @band, @style == old @style
  claim @glide() == (old self).glide()
  claim if (old self).fits_style() and previous.fits_style() { @fits_style() }

  touches = previous.columns.end == @columns.start and previous.band.overlaps(@band)
  var joins = false
  match (previous.layout, @layout) {
    (:solid, :solid) => joins = touches
    (:dotted(before), :dotted(grid)) => {
      // A dot can only lie across the border if it's the same dot on both sides.
      joins = touches and previous.band == @band and before.pitch == grid.pitch
      restart = max(before.first_cut_off(previous.columns.end), @columns.start)
      @layout = :dotted(if joins { before } else { Grid { ..grid, origin: restart } })
    }
    (:wavy(before), :wavy(wave)) => {
      joins = touches
      phase = before.phase.carried(@columns.start, wave.phase.wavelength)
      @layout = :wavy(PlacedWave { ..wave, phase })
    }
    else => {}
  }

  @stroke = if joins { previous.stroke } else { previous.stroke + 1 }
}

pub spec fn is_in_order(sections: [Section]) -> Bool {
  every j in 0..sections.size {
    not sections[j].columns.is_empty()
      and every i in 0..j { sections[i].columns.end <= sections[j].columns.start }
  }
}

// Returns the sections that share a column with `columns`, which can't be empty.
pub fn under(sections: [Section], columns: Interval) -> [Section] {
  claim every section in result { sections.has(section) }
  claim if is_in_order(sections) {
    every section in sections {
      if section.columns.overlaps(columns) { result.has(section) }
    }
  }

  claim if is_in_order(sections) and not columns.is_empty() {
    every section in result { section.columns.overlaps(columns) }
  }

  rest = sections[sections.partition_point(section => section.columns.end <= columns.start)..]

  // There are usually only a few, so this doubles a guess before it searches.
  var count: Size = 1
  while count < rest.size and rest[count].columns.start < columns.end { count *= 2 }
  near = rest.first_items(count)
  near[..near.partition_point(section => section.columns.start < columns.end)]
}
