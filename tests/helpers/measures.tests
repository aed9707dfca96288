// Measures a line's pieces, and the marks that it leaves.

import underlines { Frame, Underline }
import ./pictures { drawn }

pub fn piece_bounds(line: Underline) -> List<(Int, Int)> {
  line.pieces.map(piece => (piece.start, piece.end))
}

// Returns the rows of column x that are covered at least half as much as its fullest pixel.
pub fn strong_rows(pixels: [u32], frame: Frame, x: Int) -> List<Int> {
  alphas = List.filled_by(frame.height, row => pixels[frame.index(x, frame.top + row)] >> 24)
  fullest = alphas.max() else 0
  rows = List.filled_by(frame.height, row => frame.top + row)
  rows.filter(y => fullest > 0 and 2 * alphas[y - frame.top] >= fullest)
}

// Says whether a strong pixel of column x touches one of the column before, by a side or a corner.
pub fn is_unbroken_at(pixels: [u32], frame: Frame, x: Int) -> Bool {
  before = strong_rows(pixels, frame, x - 1)
  strong_rows(pixels, frame, x).any(y => before.any(other => (y - other).abs() <= 1))
}

// Returns how many separate marks there are, if pixels that touch by a side or a corner are one.
pub fn mark_count(pixels: [u32], frame: Frame) -> Int {
  var left = copy pixels, count = 0
  while left.find_where(pixel => pixel != 0) is some(first) {
    var waiting: List<Int> = [first]
    count += 1
    while waiting.pop() is some(at) {
      if replace(edit left[at], 0) == 0 { continue }
      (x, y) = (at % frame.width, at / frame.width)
      for row in max(y - 1, 0)..min(y + 2, frame.height) {
        for column in max(x - 1, 0)..min(x + 2, frame.width) {
          waiting.push(row * frame.width + column)
        }
      }
    }
  }

  count
}

// Returns how much of the pixel the line covers, from 0 to 1.
pub fn coverage_at(line: Underline, x: Int, y: Int) -> F64 {
  F64(drawn(line, Frame(x, y, 1, 1))[0] >> 24) / 255.0
}

// Returns the start and the end of the rows that have paint in this frame, if any do.
pub fn painted_rows(line: Underline, frame: Frame) -> (Int, Int)? {
  rows = drawn(line, frame).chunks(frame.width).map(row => row.any(pixel => pixel != 0))
  top = try rows.find(true)
  bottom = try rows.find_last_where(is_painted => is_painted)
  (frame.top + top, frame.top + bottom + 1)
}
