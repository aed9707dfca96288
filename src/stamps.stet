// A line that's ready to paint, as rectangles that each have a color and a repeating mask.
//
// Every pixel's coverage is settled before painting starts. So a pixel comes out the same whichever
// columns are painted along with it, which is what lets a line be revealed in stages.

import ./color { Color, blend }
import ./dots { Grid }
import ./frame { Frame }
import ./interval { Interval }

// The number of pixels in a vector.
const lanes = 8

// Painting pays a fixed cost for each repeat of a tile, which is slight from this width on.
const efficient_width = 128

// A mask in a sheet's coverage. It's drawn for `columns`, and repeats to their left and right.
pub type Tile { columns: Interval, offset: Size } where not columns.is_empty()

// With no tile, a stamp covers its whole rectangle. `dots` says where its dots are, if it has any.
pub data Stamp { columns: Interval, rows: Interval, color: Color, tile: Tile?, dots: Grid? = none }

// The tiles share one buffer, so that adding one seldom allocates.
pub type Sheet { stamps: List<Stamp>, coverage: List<u8> }

pub fn Tile.moved_to(self, x: Int) -> Tile {
  Tile { ..self, columns: Interval(x, x + @columns.length()) }
}

pub fn Sheet.new() -> Sheet { Sheet { stamps: [], coverage: [] } }

// Adds a tile, which `draw` fills in row by row.
pub fn Sheet.add_tile(edit self, columns: Interval, height: Size, draw: fn(edit [u8])) -> Tile {
  offset = @coverage.size
  @coverage.grow_by(columns.length() * height, 0)
  draw(edit @coverage[offset..])
  Tile { columns, offset }
}

// Returns a tile that paints the same pixels as `tile`, but faster over a long stretch.
pub fn Sheet.unrolled(edit self, tile: Tile, height: Size) -> Tile {
  width = tile.columns.length()
  copies = efficient_width.ceil_div(width)
  if copies == 1 { return tile }

  original = copy @coverage[tile.offset..tile.offset + width * height]
  offset = @coverage.size
  for row in original.chunks(width) {
    for _ in 0..copies { @coverage.extend(row) }
  }

  Tile { columns: Interval(tile.columns.start, tile.columns.start + width * copies), offset }
}

// The stamp's tile has to come from this sheet, and be as high as the stamp.
pub fn Sheet.add(edit self, stamp: Stamp) {
  if not stamp.columns.is_empty() { @stamps.push(stamp) }
}

// Blends the part of the sheet that's in both `window` and the frame over the frame's pixels. A dot
// counts as being wholly in the window if its first column is.
pub simd fn Sheet.paint(self, edit pixels: [u32], frame: Frame, window: Interval) {
  require pixels.size >= frame.buffer_size()

  if window.is_empty() { return }
  for stamp in @stamps {
    wanted = if stamp.dots is some(grid) { grid.starting_in(window) } else { window }
    columns = stamp.columns.intersection(wanted).intersection(frame.columns())
    if columns.is_empty() { continue }
    if stamp.tile is some(tile) {
      paint_tiled(edit pixels, frame, stamp, columns, tile.columns, @coverage[tile.offset..])
    } else {
      paint_filled(edit pixels, frame, stamp, columns)
    }
  }
}

inline fn paint_filled(edit pixels: [u32], frame: Frame, stamp: Stamp, columns: Interval) {
  source = stamp.color.pixel()
  rows = stamp.rows.intersection(frame.rows())
  for y in rows.start..rows.end {
    edit row = pixels[frame.index(columns.start, y)..frame.index(columns.end, y)]
    if stamp.color.alpha == 255 {
      for edit pixel in row { pixel = source }
    } else {
      for edit pixel in row { pixel = blend(source, 255, pixel) }
    }
  }
}

// `masks` starts with the stamp's tile, which was drawn for the columns of `period`.
inline fn paint_tiled(
  edit pixels: [u32],
  frame: Frame,
  stamp: Stamp,
  columns: Interval,
  period: Interval,
  masks: [u8],
) {
  source = stamp.color.pixel()
  rows = stamp.rows.intersection(frame.rows())
  width = period.length()

  // This finishes each repeat before the next. Going along a row, each load would overlap the store
  // just before it, and have to wait.
  var x = columns.start, from = (columns.start - period.start).floor_mod(width)
  while x < columns.end {
    count = min(width - from, columns.end - x)
    room = frame.columns().end - x
    for y in rows.start..rows.end {
      at = frame.index(x, y)
      mask = masks[(y - stamp.rows.start) * width + from..]
      blend_masked(edit pixels[at..at + room], source, mask, count)
    }

    x += count
    from = 0
  }
}

// Blends the first `count` pixels. Most masks are only a few pixels wide, so where there's room,
// the last vector runs on past them with no coverage, which leaves those pixels as they were.
inline fn blend_masked(edit row: [u32], source: u32, mask: [u8], count: Size) {
  require count <= row.size, count <= mask.size

  var x: Size = 0
  while x < count and x + lanes <= row.size and x + lanes <= mask.size {
    wanted = u32(min(count - x, lanes))
    var coverage = [u8(0); lanes], blended = [u32(0); lanes]
    for k in 0..lanes {
      coverage[k] = if u32(k) < wanted { mask[x + k] } else { 0 }
    }

    for k in 0..lanes { blended[k] = blend(source, coverage[k], row[x + k]) }
    for k in 0..lanes { row[x + k] = blended[k] }
    x += lanes
  }

  for rest in x..count { row[rest] = blend(source, mask[rest], row[rest]) }
}
