// Why a line's sections are in order, and have their spans' styles.

part of sections

pub spec fn Section.fits_style(self) -> Bool {
  @layout.is_for(@style)
    and if @layout is :wavy(wave) {
      @band == wave.profile.rows()
    } else {
      @band.end - @band.start == @style.thickness
    }
}

pub proof fn spans_are_apart(spans: [Span]) {
  require go_rightward(spans)
  claim every j in 0..spans.size {
    every i in 0..j { spans[i].right <= spans[j].left }
  }
}

pub proof fn column_has_style(line: [Section], spans: [Span], span: Span, x: Int) {
  require go_rightward(spans),
    every section in line {
      any source in spans { section.is_from(source) }
    }

  require spans.has(span), span.left <= x < span.right, has_column(line, x)
  claim any section in line { section.columns.has(x) and section.style == span.style }
}
