// Why the painting loops give each pixel what `Sheet.painted` says.

part of stamps

// Each of these says that one rectangle or run has been painted, and nothing else has changed.
spec fn has_filled(
  before: [u32],
  after: [u32],
  frame: Frame,
  color: Color,
  columns: Interval,
  rows: Interval,
) -> Bool {
  before.size == after.size and every at, pixel in after {
    (x, y) = (column_at(frame, at), row_at(frame, at))
    pixel
      == if is_inside(columns, rows, x, y) {
        blend(color.pixel(), 255, before[at])
      } else {
        before[at]
      }
  }
}

spec fn has_tiled(
  before: [u32],
  after: [u32],
  frame: Frame,
  stamp: Stamp,
  coverage: [u8],
  columns: Interval,
  rows: Interval,
) -> Bool {
  before.size == after.size and every at, pixel in after {
    (x, y) = (column_at(frame, at), row_at(frame, at))
    pixel
      == if is_inside(columns, rows, x, y) {
        stamp.over(coverage, x, y, before[at])
      } else {
        before[at]
      }
  }
}

spec fn has_blended(before: [u32], after: [u32], source: u32, mask: [u8], count: Int) -> Bool {
  before.size == after.size and count <= mask.size and every at, pixel in after {
    pixel == if at < count { blend(source, mask[at], before[at]) } else { before[at] }
  }
}

proof fn tile_repeats(tile: Tile, x: Int) {
  spec next = x + tile.columns.end - tile.columns.start - tile.place_of(x)
  claim every column in x..next { tile.place_of(column) == tile.place_of(x) + column - x }
  claim tile.place_of(next) == 0
}
