// Places a run's spans on the page, and decides which of them join.

import ./dots { Grid }
import ./interval { Interval }
import ./style { Span, Style }

// A pattern that has its place on the page.
pub type Layout = solid | dotted(Grid)

// A stretch of the line that has one style, and stays within the rows of `band`. Neighbors that
// join have the same `stroke`, and are cut into pieces as if they were one.
pub data Section { columns: Interval, band: Interval, style: Style, layout: Layout, stroke: Size }

// The span at `index` ends before it starts, or starts before the previous one ends.
pub data MisplacedSpan { index: Int }

pub MisplacedSpan is Shown {
  fn text(self) -> Text {
    "span {@index} is backward, or starts before the previous one ends"
  }
}

// Fails unless the spans go from left to right. Overlapping ones would paint a pixel twice, and
// leave it unclear which one a wave carries on from.
fn check_order(spans: [Span]) {
  claim succeeds == every i in 0..spans.size {
    spans[i].left <= spans[i].right and (i == 0 or spans[i - 1].right <= spans[i].left)
  }

  for index, span in spans {
    if span.right < span.left { fail MisplacedSpan { index } }
    if index > 0 and span.left < spans[index - 1].right { fail MisplacedSpan { index } }
  }
}

// Returns the sections from left to right, with their strokes numbered from 0. None is empty.
pub fn place(spans: [Span]) -> List<Section> {
  check_order(spans)

  var sections = List<Section>()
  for span in spans {
    if span.left == span.right { continue }
    var section = Section(span)
    if sections.last() is some(previous) { section.follow(previous) }

    sections.push(section)
  }

  sections
}

// Returns the section that a span would be if it were alone.
fn Section.new(span: Span) -> Section {
  top = span.baseline + span.style.offset
  thickness = Int(span.style.thickness)
  layout: Layout = match span.style.pattern {
    :solid => :solid
    :dotted(dots) =>
      :dotted(Grid { origin: span.left, diameter: thickness, pitch: thickness + dots.gap })
  }

  Section {
    columns: Interval(span.left, span.right),
    band: Interval(top, top + thickness),
    style: span.style,
    layout,
    stroke: 0,
  }
}

// Carries on the pattern of the section before this one, and joins its stroke if it can.
fn Section.follow(edit self, previous: Section) {
  touches = previous.columns.end == @columns.start and previous.band.overlaps(@band)
  var joins = false
  match (previous.layout, @layout) {
    (:solid, :solid) => joins = touches
    (:dotted(before), :dotted(grid)) => {
      // A dot can only lie across the border if it's the same dot on both sides.
      joins = touches and previous.band == @band and before.pitch == grid.pitch
      restart = max(before.first_cut_off(previous.columns.end), @columns.start)
      @layout = :dotted(if joins { before } else { Grid { ..grid, origin: restart } })
    }
    else => {}
  }

  @stroke = if joins { previous.stroke } else { previous.stroke + 1 }
}

// Returns the sections that share a column with `columns`, which can't be empty.
pub fn under(sections: [Section], columns: Interval) -> [Section] {
  rest = sections[sections.partition_point(section => section.columns.end <= columns.start)..]
  rest[..rest.find_where(section => section.columns.start >= columns.end) else rest.size]
}
