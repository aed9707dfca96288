// Where a bitmap is on the page, and how its rows are laid out in memory.

import ./interval { Interval }

// A column or a row of the page, in pixels. Rows count downward. These are 32-bit numbers, as in
// most graphics libraries, so that no sum or product of two can overflow.
pub type Coordinate = Int where -(1 << 31) <= it < 1 << 31
pub type Dimension = Int where 0 <= it < 1 << 31

// `stride` is the number of pixels from the start of one row to the start of the next. It's more
// than `width` for a part of a larger bitmap, such as a glyph in an atlas.
pub data Frame {
  left: Coordinate,
  top: Coordinate,
  width: Dimension,
  height: Dimension,
  stride: Dimension,
} where width <= stride

// A buffer has fewer pixels than its frame describes.
pub data ShortBuffer { needed: Int, given: Int }

pub ShortBuffer is Shown {
  fn text(self) -> Text {
    "the frame needs {@needed} pixels, but its buffer has {@given}"
  }
}

// Returns a frame with nothing between its rows.
pub fn Frame.new(left: Coordinate, top: Coordinate, width: Dimension, height: Dimension) -> Frame {
  claim result.left == left, result.top == top, result.width == width, result.height == height
  claim result.stride == width

  Frame { left, top, width, height, stride: width }
}

pub fn Frame.columns(self) -> Interval { Interval(@left, @left + @width) }

pub fn Frame.rows(self) -> Interval { Interval(@top, @top + @height) }

// Returns the position in the buffer of a pixel of the page that's inside this frame.
pub fn Frame.index(self, x: Int, y: Int) -> Int { (y - @top) * @stride + (x - @left) }

// These say where a position in the buffer is on the page. Padding is to the right of the frame.
pub spec fn column_at(frame: Frame, at: Int) -> Int {
  opaque
  frame.left + at % max(frame.stride, 1)
}

pub spec fn row_at(frame: Frame, at: Int) -> Int {
  opaque
  frame.top + at / max(frame.stride, 1)
}

pub proof fn positions_are_in_rows(frame: Frame) {
  claim every row in 0..frame.height {
    every column in 0..frame.width {
      at = row * frame.stride + column
      column_at(frame, at) == frame.left + column and row_at(frame, at) == frame.top + row
    }
  }
}

// The positions between two indexes of a row hold those columns of that row, and no others do.
pub proof fn row_is_contiguous(frame: Frame, columns: Interval, y: Int) {
  require frame.left <= columns.start < columns.end <= frame.left + frame.width, frame.rows().has(y)

  spec start = frame.index(columns.start, y)
  claim every at: Size {
    if start <= at < start + columns.end - columns.start {
      row_at(frame, at) == y and column_at(frame, at) == columns.start + at - start
    } else {
      not (row_at(frame, at) == y and columns.start <= column_at(frame, at) < columns.end)
    }
  }
}

// Returns the fewest pixels that a buffer can have. Its last row needs no padding.
pub fn Frame.buffer_size(self) -> Int {
  // The claims about ShortBuffer call this too, so they wouldn't notice if it asked for too much.
  claim every size: Size {
    (size >= result) == every row in 0..@height {
      every column in 0..@width { row * @stride + column < size }
    }
  }

  if @width == 0 or @height == 0 { 0 } else { (@height - 1) * @stride + @width }
}

pub fn check_buffer(frame: Frame, size: Size) {
  if size < frame.buffer_size() {
    fail ShortBuffer { needed: frame.buffer_size(), given: size }
  }
}
