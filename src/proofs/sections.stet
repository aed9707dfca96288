// Why a line stays in order, and covers the same columns, when its glides are split off.

part of sections

spec fn Section.glides(self) -> Bool { @layout is :wavy(wave) and wave.glide is not none }

spec fn Section.fits_style(self) -> Bool {
  @layout.is_for(@style)
    and if @layout is :wavy(wave) {
      @band == wave.profile.rows()
    } else {
      @band.end - @band.start == @style.thickness
    }
}

spec fn Section.is_part_of(self, whole: Section) -> Bool {
  whole.columns.start <= @columns.start
    and @columns.end <= whole.columns.end
    and @style == whole.style
    and @stroke == whole.stroke
    and ((@layout == whole.layout and @band == whole.band) or @is_glide_of(whole))
}

spec fn Section.is_glide_of(self, whole: Section) -> Bool {
  (:wavy(wave), :wavy(original)) = (@layout, whole.layout) else return false
  wave.phase == original.phase
    and wave.profile == original.profile
    and wave.glide is some(glide)
    and glide.from.rows().overlaps(whole.band)
    and @band == whole.band.hull(glide.from.rows())
}

spec fn is_split_of(parts: [Section], sections: [Section]) -> Bool {
  if parts.size == 0 or sections.size == 0 { return parts.size == sections.size }
  (last_part, last) = (parts[parts.size - 1], sections[sections.size - 1])
  is_chain(parts)
    and parts[0].is_part_of(sections[0])
    and parts[0].columns.start == sections[0].columns.start
    and last_part.is_part_of(last)
    and last_part.columns.end == last.columns.end
    and (every part in parts {
      any section in sections { part.is_part_of(section) }
    })
    and every x: Int { has_column(parts, x) == has_column(sections, x) }
}

proof fn splits_join(line: [Section], parts: [Section], sections: [Section], from: Int, to: Int) {
  require 0 <= from < to <= sections.size, is_chain(sections)
  require is_split_of(line, sections[..from]), is_split_of(parts, sections[from..to])
  claim is_split_of(line + parts, sections[..to])
}

pub proof fn chain_is_in_order(sections: [Section]) {
  require is_chain(sections)
  claim is_in_order(sections)
}

pub proof fn spans_are_apart(spans: [Span]) {
  require go_rightward(spans)
  claim every j in 0..spans.size {
    every i in 0..j { spans[i].right <= spans[j].left }
  }
}

pub proof fn column_has_style(line: [Section], spans: [Span], span: Span, x: Int) {
  require go_rightward(spans),
    every section in line {
      any source in spans { section.is_from(source) }
    }

  require spans.has(span), span.left <= x < span.right, has_column(line, x)
  claim any section in line { section.columns.has(x) and section.style == span.style }
}
