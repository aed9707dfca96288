// A line that's ready to paint, as rectangles that each have a color and a repeating mask.
//
// Every pixel's coverage is settled before painting starts. So a pixel comes out the same whichever
// columns are painted along with it, which is what lets a line be revealed in stages.

import ./color { Color, blend }
import ./dots { Grid }
import ./frame { Frame }
import ./interval { Interval }

// A mask in a sheet's coverage. It's drawn for `columns`, and repeats to their left and right.
pub type Tile { columns: Interval, offset: Size } where not columns.is_empty()

// With no tile, a stamp covers its whole rectangle. `dots` says where its dots are, if it has any.
pub data Stamp { columns: Interval, rows: Interval, color: Color, tile: Tile?, dots: Grid? = none }

// The tiles share one buffer, so that adding one seldom allocates.
pub type Sheet { stamps: List<Stamp>, coverage: List<u8> }

pub fn Tile.moved_to(self, x: Int) -> Tile {
  Tile { ..self, columns: Interval(x, x + @columns.length()) }
}

pub fn Sheet.new() -> Sheet { Sheet { stamps: [], coverage: [] } }

// Adds a tile, which `draw` fills in row by row.
pub fn Sheet.add_tile(edit self, columns: Interval, height: Size, draw: fn(edit [u8])) -> Tile {
  offset = @coverage.size
  @coverage.grow_by(columns.length() * height, 0)
  draw(edit @coverage[offset..])
  Tile { columns, offset }
}

// The stamp's tile has to come from this sheet, and be as high as the stamp.
pub fn Sheet.add(edit self, stamp: Stamp) {
  if not stamp.columns.is_empty() { @stamps.push(stamp) }
}

// Blends the part of the sheet that's in both `window` and the frame over the frame's pixels. A dot
// counts as being wholly in the window if its first column is.
pub simd fn Sheet.paint(self, edit pixels: [u32], frame: Frame, window: Interval) {
  require pixels.size >= frame.buffer_size()

  for stamp in @stamps {
    wanted = if stamp.dots is some(grid) { grid.starting_in(window) } else { window }
    columns = stamp.columns.intersection(wanted).intersection(frame.columns())
    rows = stamp.rows.intersection(frame.rows())
    if columns.is_empty() { continue }

    source = stamp.color.pixel()
    for y in rows.start..rows.end {
      at = frame.index(columns.start, y)
      edit row = pixels[at..at + columns.length()]
      if stamp.tile is some(tile) {
        width = tile.columns.length()
        mask = @coverage[tile.offset..].chunk(y - stamp.rows.start, width)
        blend_repeating(
          edit row,
          source,
          mask,
          (columns.start - tile.columns.start).floor_mod(width),
        )
      } else {
        for edit pixel in row { pixel = blend(source, 255, pixel) }
      }
    }
  }
}

// Blends through `mask` from its item `first` on, and starts it again whenever it runs out.
inline fn blend_repeating(edit row: [u32], source: u32, mask: [u8], first: Int) {
  var done = 0, from = first
  while done < row.size {
    count = min(mask.size - from, row.size - done)
    blend_masked(edit row[done..done + count], source, mask[from..from + count])
    done += count
    from = 0
  }
}

inline fn blend_masked(edit row: [u32], source: u32, mask: [u8]) {
  require mask.size == row.size

  for x in 0..row.size { row[x] = blend(source, mask[x], row[x]) }
}
