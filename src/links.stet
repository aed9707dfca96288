// The underline of a link that may wrap onto several lines of text.

part of underlines

// A link's line at the index `line` can't be laid out.
pub data RefusedLine { line: Int, fault: LineFault }

// Either the line's span at this index is misplaced, or its box shares a pixel with an earlier
// line's. Such lines could paint a pixel twice, and going back couldn't undo just one of them.
pub type LineFault = misplaced_span(Int) | overlap

pub RefusedLine is Shown {
  fn text(self) -> Text {
    match @fault {
      :misplaced_span(index) => "in line {@line}, {MisplacedSpan { index }}"
      :overlap => "line {@line} overlaps an earlier line"
    }
  }
}

// A link's underline, ready to draw. It doesn't hold on to the glyphs.
pub type Link {
  // The underline of each line of text, in reading order.
  pub readonly lines: List<Underline>,
  boxes: List<Rectangle>,
  track: Track,
}
  claim @boxes.size == @lines.size, @track.legs.size == @lines.size
  claim are_apart(@boxes), every index, line in @lines { line.stays_in(@boxes[index]) }
  claim every index, line in @lines { @track.legs[index].columns == line.columns() }

spec fn are_apart(boxes: [Rectangle]) -> Bool {
  every j in 0..boxes.size {
    every i in 0..j { not boxes[i].overlaps(boxes[j]) }
  }
}

spec fn Underline.stays_in(self, box: Rectangle) -> Bool {
  every x: Int {
    every y: Int {
      if @may_paint(x, y) { box.has(x, y) }
    }
  }
}

// Says whether the line only paints in its spans' columns and rows, between its insets, and clear
// of all this ink.
spec fn Underline.keeps_clear(self, glyphs: [Glyph], spans: [Span]) -> Bool {
  every x: Int {
    every y: Int {
      if @may_paint(x, y) {
        is_fit_to_paint(glyphs, spans, x, y) and has_row(spans, y) and not style.is_inset(spans, x)
      }
    }
  }
}

// Says whether `pixels` is the link at this progress over `backdrop`.
pub spec fn Link.is_drawn(
  self,
  progress: Progress,
  backdrop: [u32],
  pixels: [u32],
  frame: Frame,
) -> Bool {
  @is_painted(@track.growth.shown_at(progress), frame, backdrop, pixels)
}

// Says whether two buffers are the same, apart from the frame's pixels that a line may paint.
spec fn Link.accounts_for(self, before: [u32], after: [u32], frame: Frame) -> Bool {
  before.size == after.size and every at, pixel in after {
    (x, y) = (frames.column_at(frame, at), frames.row_at(frame, at))
    pixel == before[at]
      or (x < frame.columns().end
        and y < frame.rows().end
        and any line in @lines { line.may_paint(x, y) })
  }
}

// Says whether the line at this index is misplaced, or overlaps an earlier one.
spec fn is_faulty(lines: [List<Span>], index: Int) -> Bool {
  not sections.go_rightward(lines[index])
    or any earlier in 0..index { box_of(lines[earlier]).overlaps(box_of(lines[index])) }
}

// Lays out each of `lines` among all the link's glyphs. The lines are in reading order, and each
// one's spans go from left to right, in either direction. Fails for the first line that has a
// misplaced span, or whose box shares a pixel with an earlier line's.
pub fn Link.new(
  glyphs: [Glyph],
  lines: [List<Span>],
  direction: Direction = :left_to_right,
  from: LinkAnchor = :start,
) -> Link fails RefusedLine {
  claim fails == any index in 0..lines.size { is_faulty(lines, index) }

  // Each line is what it would be alone.
  claim if succeeds {
    result.lines.size == lines.size
      and every index, spans in lines { result.lines[index] == Underline(glyphs, spans) }
  }

  // So it keeps clear of every line's ink, and of its own insets.
  claim if succeeds {
    every index, spans in lines { result.lines[index].keeps_clear(glyphs, spans) }
  }

  var underlines = List<Underline>(), boxes = List<Rectangle>(), bounds = Rectangle.empty()
  for line, spans in lines {
    invariant underlines.size == line, boxes.size == line, are_apart(boxes)
    invariant every index in 0..line {
      boxes[index] == box_of(lines[index]) and not is_faulty(lines, index)
    }

    invariant every index in 0..line { underlines[index].stays_in(boxes[index]) }
    invariant every box in boxes { bounds.holds(box) }

    underline = Underline(glyphs, spans) catch misplaced {
      fail RefusedLine { line, fault: :misplaced_span(misplaced.index) }
    }

    // A line is usually beyond all the earlier ones, and then needn't be compared with each.
    box = box_of(spans)
    if box.overlaps(bounds) and boxes.any(earlier => box.overlaps(earlier)) {
      fail RefusedLine { line, fault: :overlap }
    }

    underlines.push(underline)
    boxes.push(box)
    bounds = bounds.union(box)
  }

  track = Track(underlines.map(underline => underline.columns()), direction, from)
  Link { lines: underlines, boxes, track }
}

// Returns the smallest rectangle that holds the columns and rows of the nonempty spans.
fn box_of(spans: [Span]) -> Rectangle {
  claim every span in spans {
    result.holds(Rectangle { columns: Interval(span.left, span.right), rows: span.rows() })
  }

  var box = Rectangle.empty()
  for span in spans {
    box = box.union(Rectangle { columns: Interval(span.left, span.right), rows: span.band() })
  }

  box
}

// Blends what shows of the link at `progress` over the pixels, as `Underline.draw` does a line.
// Fails with ShortBuffer if there are too few of them.
pub fn Link.draw(self, edit pixels: [u32], frame: Frame, progress: Progress = 1.0)
    fails ShortBuffer {
  claim fails == (pixels.size < frame.buffer_size())
  claim if fails { pixels == old pixels }
  claim if succeeds { @is_drawn(progress, old pixels, pixels, frame) }
  claim @accounts_for(old pixels, pixels, frame)

  // At 0 the page is untouched, and at 1 each line's box is as drawing that line would leave it.
  claim if progress <= 0.0 { pixels == old pixels }
  claim every index, line in @lines {
    every at, pixel in pixels {
      if succeeds and progress >= 1.0 and has_pixel(@boxes[index], frame, at) {
        pixel == line.sheet.painted(line.columns(), frame, at, (old pixels)[at])
      }
    }
  } by {
    stamps.painting_shows_pixels(line.sheet, line.columns(), frame, at, (old pixels)[at])
  }

  frames.check_buffer(frame, pixels.size)
  shown = @track.growth.shown_at(progress)
  for index, line in @lines {
    invariant every at, pixel in pixels {
      pixel
        == if @is_before(index, frame, at) {
          @painted(shown, frame, at, (old pixels)[at])
        } else {
          (old pixels)[at]
        }
    }

    window = @track.legs[index].window(shown)
    proof line_paints_its_box(self, index, shown, window, frame)
    line.sheet.paint(edit pixels, frame, window)
  }
}
