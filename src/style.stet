// How a caller describes the decoration of a run of text. Every length is in pixels.

import ./color { Color }
import ./frame { Coordinate, Dimension }
import ./interval { Interval }
import ./profiles { Profile }

pub type Thickness = u16 where it >= 1
pub type Wavelength = u16 where it >= 1

// A dot is a disc as wide as the line is thick. `gap` is the space between two of them.
pub data Dots { gap: u16 }

// A sine wave, whose middle swings `amplitude` each way. It takes up thickness + 2 * amplitude
// rows.
pub data Wave { amplitude: u16, wavelength: Wavelength }

pub type Pattern = solid | dotted(Dots) | wavy(Wave)

// The shape of a piece's end, if its first or last column is in this span. The shape is carved out
// of the piece, and adds nothing. A dotted line ignores this, since it ends in a whole dot.
pub type Ends = flat | round | tapered

pub data Style {
  pattern: Pattern = :solid,
  color: Color = Color(0, 0, 0),
  // From the baseline down to the line's top edge. It's negative for an overline.
  offset: Coordinate,
  thickness: Thickness,
  // The least distance between the line and any ink, in every direction. Round letters such as o
  // dip below the baseline, and open gaps unless `offset` is at least this much more than their
  // dip.
  clearance: u16,
  // A piece that spans fewer columns than this is left out of this span.
  min_length: Dimension = 0,
  ends: Ends = :round,
  // How many columns to leave bare at the line's left end, if this is its first nonempty span, and
  // at its right end, if this is its last.
  inset: u16 = 0,
}

// A stretch of the run that has one font and one style. It ends just before the column `right`.
// `baseline` is the first row below the letters that stand on it.
pub data Span { left: Coordinate, right: Coordinate, baseline: Coordinate, style: Style }

// Returns the rows that the span's line runs through.
pub spec fn Span.rows(self) -> Interval {
  top = @baseline + @style.offset
  swing = if @style.pattern is :wavy(wave) { 2 * Int(wave.amplitude) } else { 0 }
  Interval(top, top + @style.thickness + swing)
}

// Returns the same rows, for code to use. The claims keep their own version to check it by.
pub fn Span.band(self) -> Interval {
  claim result == @rows()

  @profile().rows()
}

internal fn Span.profile(self) -> Profile {
  amplitude = if @style.pattern is :wavy(wave) { wave.amplitude } else { 0 }
  Profile { top: @baseline + @style.offset, amplitude, thickness: @style.thickness }
}

// Says whether column x is beyond the edge of the first nonempty span's inset, or of the last's.
pub spec fn is_inset(spans: [Span], x: Int) -> Bool {
  any i, span in spans {
    span.left < span.right
      and ((x < span.left + span.style.inset and are_empty(spans[..i]))
        or (x >= span.right - span.style.inset and are_empty(spans[i + 1..])))
  }
}

spec fn are_empty(spans: [Span]) -> Bool {
  every span in spans { span.right <= span.left }
}

// Returns the columns that a line's two insets leave it. There are none if they meet or cross.
pub fn between_insets(spans: [Span]) -> Interval {
  claim every x: Int {
    result.has(x) == not (are_empty(spans) or is_inset(spans, x))
  }

  first = spans.first_where(span => span.left < span.right) else return Interval(0, 0)
  last = spans.last_where(span => span.left < span.right) else first
  Interval(first.left + first.style.inset, last.right - last.style.inset)
}
