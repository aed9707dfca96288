// What a sheet does to one pixel of a frame's buffer, and what a backdrop holds for it.

part of stamps

// Returns the index of the stamp that has the pixel at this position, if it's in the frame.
spec fn Sheet.stamp_at(self, frame: Frame, at: Int) -> Int? {
  opaque

  claim if result is some(index) {
    0 <= index < @stamps.size and @stamps[index].has_pixel(frame, at)
  }

  claim every index, stamp in @stamps {
    if go_rightward(@stamps) and stamp.has_pixel(frame, at) { result == index }
  }

  @stamps.find_where(stamp => stamp.has_pixel(frame, at))
}

spec fn Stamp.has_pixel(self, frame: Frame, at: Int) -> Bool {
  (x, y) = (column_at(frame, at), row_at(frame, at))
  @has(x, y) and is_inside(frame.columns(), frame.rows(), x, y)
}

// Returns the column that a window has to have, to show this pixel. That's the pixel's own, or the
// first of its dot.
pub spec fn Sheet.key_column(self, frame: Frame, at: Int) -> Int? {
  opaque

  claim if result is not none {
    any stamp in @stamps { stamp.has_pixel(frame, at) }
  }

  x = column_at(frame, at)
  grid = @stamps[try @stamp_at(frame, at)].dots else return x
  if x >= grid.origin { x - (x - grid.origin).floor_mod(grid.pitch) } else { none }
}

pub spec fn Sheet.shows(self, window: Interval, frame: Frame, at: Int) -> Bool {
  @key_column(frame, at) is some(x) and window.start <= x < window.end
}

// Says whether the pixel is in a stamp of dots, but in no dot's columns.
pub spec fn Sheet.is_between_dots(self, frame: Frame, at: Int) -> Bool {
  @stamp_at(frame, at) is some(index)
    and @stamps[index].dots is some(grid)
    and (column_at(frame, at) - grid.origin).floor_mod(grid.pitch) >= grid.diameter
}

// Returns what painting makes of this pixel, if it's shown.
pub spec fn Sheet.over(self, frame: Frame, at: Int, backdrop: u32) -> u32 {
  opaque
  index = @stamp_at(frame, at) else return backdrop
  @stamps[index].over(@coverage, column_at(frame, at), row_at(frame, at), backdrop)
}

// Returns what the backdrop holds for this pixel.
pub spec fn Backdrop.saved(self, sheet: Sheet, frame: Frame, at: Int) -> u32? {
  opaque
  index = try sheet.stamp_at(frame, at)
  saved_in(try @patches.get(index), sheet.stamps[index].part_in(frame), frame, at)
}

spec fn saved_in(patch: [u32], part: Rectangle, frame: Frame, at: Int) -> u32? {
  patch.get(place_in(part, column_at(frame, at), row_at(frame, at)))
}

spec fn place_in(part: Rectangle, x: Int, y: Int) -> Int {
  opaque
  (y - part.rows.start) * (part.columns.end - part.columns.start) + (x - part.columns.start)
}

// The places between two of a row hold those columns of that row, and no others do.
proof fn places_are_contiguous(part: Rectangle, columns: Interval, row: Int) {
  require part.columns.start <= columns.start < columns.end <= part.columns.end

  spec start = place_in(part, columns.start, row)
  claim start == part.index(columns.start, row)
  claim every x in part.columns.start..part.columns.end {
    every y in part.rows.start..part.rows.end {
      if y == row {
        place_in(part, x, y) == start + x - columns.start
      } else {
        not (start <= place_in(part, x, y) < start + columns.end - columns.start)
      }
    }
  }
}

pub proof fn painting_shows_pixels(
  sheet: Sheet,
  window: Interval,
  frame: Frame,
  at: Int,
  backdrop: u32,
) {
  require go_rightward(sheet.stamps)
  claim sheet.painted(window, frame, at, backdrop)
    == if sheet.shows(window, frame, at) { sheet.over(frame, at, backdrop) } else { backdrop }

  if sheet.stamp_at(frame, at) is some(index) {
    one_stamp_decides(
      sheet.stamps,
      sheet.coverage,
      window,
      index,
      column_at(frame, at),
      row_at(frame, at),
      backdrop,
    )
  }
}

proof fn one_stamp_decides(
  stamps: [Stamp],
  coverage: [u8],
  window: Interval,
  index: Int,
  x: Int,
  y: Int,
  backdrop: u32,
) {
  require go_rightward(stamps), 0 <= index < stamps.size, stamps[index].has(x, y)
  claim stamped(stamps, coverage, window, x, y, backdrop)
    == if stamps[index].shows(x, window) {
      stamps[index].over(coverage, x, y, backdrop)
    } else {
      backdrop
    }

  earlier = stamps[..stamps.size - 1]
  if index < earlier.size {
    one_stamp_decides(earlier, coverage, window, index, x, y, backdrop)
  }
}

// A pixel that would be blank on a transparent page isn't changed on any other.
pub proof fn only_marks_change_pixels(sheet: Sheet, frame: Frame, at: Int, backdrop: u32) {
  claim if sheet.over(frame, at, 0) == 0 { sheet.over(frame, at, backdrop) == backdrop }

  prove every source: u32 {
    every coverage: u8 {
      if blend(source, coverage, 0) == 0 { blend(source, coverage, backdrop) == backdrop }
    }
  } by {
    no_mark_changes_nothing(source, coverage, backdrop)
  }
}

// Says whether the pixels of these columns and rows have been saved, and the rest of the patch is
// as it was.
spec fn has_saved(
  before: [u32],
  after: [u32],
  part: Rectangle,
  pixels: [u32],
  frame: Frame,
  columns: Interval,
  rows: Interval,
) -> Bool {
  before.size == after.size and every at, pixel in pixels {
    (x, y) = (column_at(frame, at), row_at(frame, at))
    if part.has(x, y) {
      saved_in(after, part, frame, at)
        == if is_inside(columns, rows, x, y) {
          some(pixel)
        } else {
          saved_in(before, part, frame, at)
        }
    }
  }
}

// Says whether the marks in these columns and rows have been taken off, and nothing else has
// changed.
spec fn has_restored(
  before: [u32],
  after: [u32],
  patch: [u32],
  stamp: Stamp,
  coverage: [u8],
  frame: Frame,
  columns: Interval,
  rows: Interval,
) -> Bool {
  before.size == after.size and every at, pixel in after {
    (x, y) = (column_at(frame, at), row_at(frame, at))
    if is_inside(columns, rows, x, y) and stamp.over(coverage, x, y, 0) != 0 {
      saved_in(patch, stamp.part_in(frame), frame, at) == pixel
    } else {
      pixel == before[at]
    }
  }
}

spec fn has_restored_row(
  before: [u32],
  after: [u32],
  saved: [u32],
  stamp: Stamp,
  coverage: [u8],
  x: Int,
  y: Int,
  count: Int,
) -> Bool {
  before.size == after.size and saved.size == after.size and every k, pixel in after {
    pixel == if k < count and stamp.over(coverage, x + k, y, 0) != 0 { saved[k] } else { before[k] }
  }
}
