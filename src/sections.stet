// Places a run's spans on the page, and decides which of them join.

import ./interval { Interval }
import ./style { Span, Style }

// A stretch of the line that has one style, and stays within the rows of `band`. Neighbors that
// join have the same `stroke`, and are cut into pieces as if they were one.
pub data Section { columns: Interval, band: Interval, style: Style, stroke: Size }

// The span at `index` ends before it starts, or starts before the previous one ends.
pub data MisplacedSpan { index: Int }

pub MisplacedSpan is Shown {
  fn text(self) -> Text {
    "span {@index} is backward, or starts before the previous one ends"
  }
}

// Fails unless the spans go from left to right. Overlapping ones would paint a pixel twice, and
// leave it unclear which one a wave carries on from.
fn check_order(spans: [Span]) {
  claim succeeds == every i in 0..spans.size {
    spans[i].left <= spans[i].right and (i == 0 or spans[i - 1].right <= spans[i].left)
  }

  for index, span in spans {
    if span.right < span.left { fail MisplacedSpan { index } }
    if index > 0 and span.left < spans[index - 1].right { fail MisplacedSpan { index } }
  }
}

// Returns the sections from left to right, with their strokes numbered from 0. None is empty.
pub fn place(spans: [Span]) -> List<Section> {
  check_order(spans)

  var sections = List<Section>()
  for span in spans {
    if span.left == span.right { continue }
    var section = Section(span)
    if sections.last() is some(previous) {
      section.stroke = previous.stroke + Int(not section.joins(previous))
    }

    sections.push(section)
  }

  sections
}

// Returns the section that a span would be if it were alone.
fn Section.new(span: Span) -> Section {
  top = span.baseline + span.style.offset
  Section {
    columns: Interval(span.left, span.right),
    band: Interval(top, top + span.style.thickness),
    style: span.style,
    stroke: 0,
  }
}

fn Section.joins(self, previous: Section) -> Bool {
  previous.columns.end == @columns.start and previous.band.overlaps(@band)
}

// Returns the sections that share a column with `columns`, which can't be empty.
pub fn under(sections: [Section], columns: Interval) -> [Section] {
  rest = sections[sections.partition_point(section => section.columns.end <= columns.start)..]
  rest[..rest.find_where(section => section.columns.start >= columns.end) else rest.size]
}
