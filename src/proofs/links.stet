// What a link and a hover do to one pixel of a frame's buffer.

part of underlines

// Returns the index of the line whose box has the pixel at this position.
spec fn Link.line_at(self, frame: Frame, at: Int) -> Int? {
  opaque

  claim if result is some(index) {
    0 <= index < @boxes.size and has_pixel(@boxes[index], frame, at)
  }

  claim every index, box in @boxes {
    if has_pixel(box, frame, at) { result == index }
  }

  @boxes.find_where(box => has_pixel(box, frame, at))
}

spec fn has_pixel(part: Rectangle, frame: Frame, at: Int) -> Bool {
  part.has(frames.column_at(frame, at), frames.row_at(frame, at))
}

// Says whether the pixel shows when these positions of the track do.
spec fn Link.shows(self, positions: Interval, frame: Frame, at: Int) -> Bool {
  @position_at(frame, at) is some(position) and positions.start <= position < positions.end
}

spec fn Link.position_at(self, frame: Frame, at: Int) -> Int? {
  opaque
  index = try @line_at(frame, at)
  @track.legs[index].position_of(try @lines[index].sheet.key_column(frame, at))
}

// Returns what the link makes of this pixel, if it's shown.
spec fn Link.over(self, frame: Frame, at: Int, backdrop: u32) -> u32 {
  opaque
  index = @line_at(frame, at) else return backdrop
  @lines[index].sheet.over(frame, at, backdrop)
}

spec fn Link.painted(self, positions: Interval, frame: Frame, at: Int, backdrop: u32) -> u32 {
  if @shows(positions, frame, at) { @over(frame, at, backdrop) } else { backdrop }
}

spec fn Link.is_painted(
  self,
  positions: Interval,
  frame: Frame,
  before: [u32],
  after: [u32],
) -> Bool {
  before.size == after.size
    and every at, pixel in after { pixel == @painted(positions, frame, at, before[at]) }
}

// Says whether the pixel is in the box of a line before the one at this index.
spec fn Link.is_before(self, index: Int, frame: Frame, at: Int) -> Bool {
  @line_at(frame, at) is some(own) and own < index
}

// Painting one line's window is painting the link, in that line's box, and changes nothing
// elsewhere.
proof fn line_paints_its_box(
  link: Link,
  index: Int,
  positions: Interval,
  window: Interval,
  frame: Frame,
) {
  require 0 <= index < link.lines.size, link.track.legs[index].is_window(window, positions)

  spec sheet = link.lines[index].sheet
  claim every at: Size {
    sheet.shows(window, frame, at)
      == (link.line_at(frame, at) == index and link.shows(positions, frame, at))
  }

  claim every at: Size {
    every backdrop: u32 {
      sheet.painted(window, frame, at, backdrop)
        == if link.line_at(frame, at) == index {
          link.painted(positions, frame, at, backdrop)
        } else {
          backdrop
        }
    }
  } by {
    stamps.painting_shows_pixels(sheet, window, frame, at, backdrop)
  }
}

spec fn Link.saved(self, backdrops: [Backdrop], frame: Frame, at: Int) -> u32? {
  opaque
  index = try @line_at(frame, at)
  (try backdrops.get(index)).saved(@lines[index].sheet, frame, at)
}

// Says whether the change has been made to the pixels, and to what's saved of them.
spec fn Link.has_applied(
  self,
  positions: Interval,
  shows: Bool,
  frame: Frame,
  old_backdrops: [Backdrop],
  backdrops: [Backdrop],
  before: [u32],
  after: [u32],
) -> Bool {
  before.size == after.size and every at, pixel in after {
    (was_saved, saved) = (@saved(old_backdrops, frame, at), @saved(backdrops, frame, at))
    if not @shows(positions, frame, at) {
      pixel == before[at] and saved == was_saved
    } else if shows {
      pixel == @over(frame, at, before[at]) and saved == before[at]
    } else if @over(frame, at, 0) != 0 {
      was_saved == pixel
    } else {
      pixel == before[at]
    }
  }
}

proof fn only_marks_change_pixels(link: Link, frame: Frame) {
  claim every at: Size {
    every backdrop: u32 {
      if link.over(frame, at, 0) == 0 { link.over(frame, at, backdrop) == backdrop }
    }
  } by {
    if link.line_at(frame, at) is some(index) {
      stamps.only_marks_change_pixels(link.lines[index].sheet, frame, at, backdrop)
    }
  }
}

// Says whether each pixel that has changed is in one of the rectangles, or else between two dots.
spec fn Link.has_reported(
  self,
  before: [u32],
  after: [u32],
  frame: Frame,
  changed: [Rectangle],
) -> Bool {
  before.size == after.size and every at, pixel in after {
    pixel == before[at]
      or @is_between_dots(frame, at)
      or any part in changed { has_pixel(part, frame, at) }
  }
}

spec fn Link.is_between_dots(self, frame: Frame, at: Int) -> Bool {
  @line_at(frame, at) is some(index) and @lines[index].sheet.is_between_dots(frame, at)
}
