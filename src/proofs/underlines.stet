// Why what's true of a line's sections is true of the spans that they came from.

part of underlines

spec fn come_from(line: [Section], spans: [Span]) -> Bool {
  every section in line {
    any span in spans { section.is_from(span) }
  }
}

proof fn pieces_are_long_enough(pieces: [Interval], line: [Section], spans: [Span]) {
  require sections.go_rightward(spans), come_from(line, spans)
  require every piece in pieces { fits_line(piece, line) }
  claim are_long_enough(pieces, spans)

  prove every piece in pieces {
    every span in spans {
      if piece.overlaps(Interval(span.left, span.right)) {
        piece.end - piece.start >= span.style.min_length
      }
    }
  } by {
    sections.column_has_style(line, spans, span, max(piece.start, span.left))
  }
}

// A piece is clear of ink in every row of its band, even in a glide. `parts` is the line with its
// glides split off.
proof fn bands_are_fit_to_paint(
  pieces: [Interval],
  parts: [Section],
  line: [Section],
  glyphs: [Glyph],
  spans: [Span],
) {
  require come_from(line, spans), every piece in pieces { is_clear(piece, line, glyphs) }
  require every part in parts {
    any section in line {
      glides.is_part_of(part, section) and glides.is_as_clear(part, section, glyphs)
    }
  }

  claim every part in parts {
    every x in part.columns.start..part.columns.end {
      every y in part.band.start..part.band.end {
        if interval.covers(pieces, x) { is_fit_to_paint(glyphs, spans, x, y) }
      }
    }
  }
}
