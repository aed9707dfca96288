// Why the painting loops give each pixel what `Sheet.painted` says.

part of stamps

// Each of these says that one rectangle or run has been painted, and nothing else has changed.
spec fn has_filled(
  before: [u32],
  after: [u32],
  frame: Frame,
  color: Color,
  columns: Interval,
  rows: Interval,
) -> Bool {
  before.size == after.size and every at, pixel in after {
    (x, y) = (column_at(frame, at), row_at(frame, at))
    pixel
      == if is_inside(columns, rows, x, y) {
        blend(color.pixel(), 255, before[at])
      } else {
        before[at]
      }
  }
}

spec fn has_tiled(
  before: [u32],
  after: [u32],
  frame: Frame,
  stamp: Stamp,
  coverage: [u8],
  columns: Interval,
  rows: Interval,
) -> Bool {
  before.size == after.size and every at, pixel in after {
    (x, y) = (column_at(frame, at), row_at(frame, at))
    pixel
      == if is_inside(columns, rows, x, y) {
        stamp.over(coverage, x, y, before[at])
      } else {
        before[at]
      }
  }
}

spec fn has_blended(before: [u32], after: [u32], source: u32, mask: [u8], count: Int) -> Bool {
  before.size == after.size and count <= mask.size and every at, pixel in after {
    pixel == if at < count { blend(source, mask[at], before[at]) } else { before[at] }
  }
}

proof fn tile_repeats(tile: Tile, x: Int) {
  spec next = x + tile.columns.end - tile.columns.start - tile.place_of(x)
  claim every column in x..next { tile.place_of(column) == tile.place_of(x) + column - x }
  claim tile.place_of(next) == 0
}

// At most one stamp has the pixel, and at most one of the two windows shows it.
proof fn stamping_adds_up(
  stamps: [Stamp],
  coverage: [u8],
  first: Interval,
  second: Interval,
  both: Interval,
  x: Int,
  y: Int,
  backdrop: u32,
) {
  require go_rightward(stamps)
  require both.splits_into(first, second) or both.splits_into(second, first)
  claim stamped(stamps, coverage, second, x, y, stamped(stamps, coverage, first, x, y, backdrop))
    == stamped(stamps, coverage, both, x, y, backdrop)

  if stamps.last() is some(last) {
    earlier = stamps[..stamps.size - 1]
    if last.has(x, y) {
      // No other stamp has the pixel.
      prove every stamp in earlier { not stamp.has(x, y) }
    } else {
      stamping_adds_up(earlier, coverage, first, second, both, x, y, backdrop)
    }
  }
}
