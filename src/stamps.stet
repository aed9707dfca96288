// A line that's ready to paint, as rectangles that each have a color and a repeating mask.
//
// Every pixel's coverage is settled before painting starts. So a pixel comes out the same whichever
// columns are painted along with it, which is what lets a line be revealed in stages.

import ./color {
  Color, blend, leaves_mark, no_coverage_changes_nothing, no_mark_changes_nothing,
  opaque_color_hides_backdrop,
}
import ./dots { Grid }
import ./frame { Frame, column_at, row_at, row_is_contiguous }
import ./interval { Interval }
import ./rectangle { Rectangle }

part backdrops, proofs/backdrops, proofs/stamps

// The number of pixels in a vector.
const lanes = 8

// Painting pays a fixed cost for each repeat of a tile, which is slight from this width on.
const efficient_width = 128

// A mask in a sheet's coverage. It's drawn for `columns`, and repeats to their left and right.
pub type Tile { columns: Interval, offset: Size } where not columns.is_empty()

// With no tile, a stamp covers its whole rectangle. `dots` says where its dots are, if it has any.
pub data Stamp { columns: Interval, rows: Interval, color: Color, tile: Tile?, dots: Grid? = none }

// The tiles share one buffer, so that adding one seldom allocates.
pub type Sheet { pub readonly stamps: List<Stamp>, coverage: List<u8> }

pub fn Tile.moved_to(self, x: Int) -> Tile {
  Tile { ..self, columns: Interval(x, x + @columns.length()) }
}

pub fn Sheet.new() -> Sheet { Sheet { stamps: [], coverage: [] } }

// Adds a tile, which `draw` fills in row by row.
pub fn Sheet.add_tile(edit self, columns: Interval, height: Size, draw: fn(edit [u8])) -> Tile {
  offset = @coverage.size
  @coverage.grow_by(columns.length() * height, 0)
  draw(edit @coverage[offset..])
  Tile { columns, offset }
}

// Returns a tile that paints the same pixels as `tile`, but faster over `length` columns.
pub fn Sheet.unrolled(edit self, tile: Tile, height: Size, length: Int) -> Tile {
  width = tile.columns.length()
  copies = min(length, efficient_width).ceil_div(width)
  if copies <= 1 { return tile }

  original = copy @coverage[tile.offset..tile.offset + width * height]
  offset = @coverage.size
  for row in original.chunks(width) {
    for _ in 0..copies { @coverage.extend(row) }
  }

  Tile { columns: Interval(tile.columns.start, tile.columns.start + width * copies), offset }
}

// The stamp has to be to the right of the others. Its tile has to come from this sheet, and be as
// high as the stamp.
pub fn Sheet.add(edit self, stamp: Stamp) {
  if not stamp.columns.is_empty() { @stamps.push(stamp) }
}

// Returns what painting `window` makes of the pixel at this position in a frame's buffer.
pub spec fn Sheet.painted(self, window: Interval, frame: Frame, at: Int, backdrop: u32) -> u32 {
  (x, y) = (column_at(frame, at), row_at(frame, at))
  if is_inside(frame.columns(), frame.rows(), x, y) {
    stamped(@stamps, @coverage, window, x, y, backdrop)
  } else {
    backdrop
  }
}

pub spec fn Sheet.is_painted(
  self,
  window: Interval,
  frame: Frame,
  before: [u32],
  after: [u32],
) -> Bool {
  before.size == after.size
    and every at, pixel in after { pixel == @painted(window, frame, at, before[at]) }
}

// Painting two windows that make up `both`, in either order, gives the pixels of painting it once.
pub proof fn two_windows_paint_as_one(
  sheet: Sheet,
  frame: Frame,
  first: Interval,
  second: Interval,
  both: Interval,
) {
  require go_rightward(sheet.stamps)
  require both.splits_into(first, second) or both.splits_into(second, first)
  claim every at: Size {
    every backdrop: u32 {
      sheet.painted(second, frame, at, sheet.painted(first, frame, at, backdrop))
        == sheet.painted(both, frame, at, backdrop)
    }
  } by {
    stamping_adds_up(
      sheet.stamps,
      sheet.coverage,
      first,
      second,
      both,
      column_at(frame, at),
      row_at(frame, at),
      backdrop,
    )
  }
}

spec fn stamped(
  stamps: [Stamp],
  coverage: [u8],
  window: Interval,
  x: Int,
  y: Int,
  backdrop: u32,
) -> u32 {
  claim result == backdrop or any stamp in stamps { stamp.has(x, y) and stamp.shows(x, window) }

  last = stamps.last() else return backdrop
  below = stamped(stamps[..stamps.size - 1], coverage, window, x, y, backdrop)
  if last.has(x, y) and last.shows(x, window) { last.over(coverage, x, y, below) } else { below }
}

pub spec fn Stamp.has(self, x: Int, y: Int) -> Bool { is_inside(@columns, @rows, x, y) }

// Says whether the stamps go from left to right without sharing a column, and none is empty or
// cuts a dot.
pub spec fn go_rightward(stamps: [Stamp]) -> Bool {
  every j in 0..stamps.size {
    not stamps[j].columns.is_empty()
      and stamps[j].cuts_no_dot()
      and every i in 0..j { stamps[i].columns.end <= stamps[j].columns.start }
  }
}

spec fn Stamp.cuts_no_dot(self) -> Bool {
  grid = @dots else return true
  grid.is_start(@columns.start)
    and (grid.is_start(@columns.end) or grid.is_start(@columns.end - grid.diameter))
}

// Says whether x is in the stamp and shown by the window, but not in the gap after a dot.
spec fn Stamp.draws(self, x: Int, window: Interval) -> Bool {
  @columns.start <= x < @columns.end
    and @shows(x, window)
    and if @dots is some(grid) { (x - grid.origin).floor_mod(grid.pitch) < grid.diameter }
}

spec fn is_inside(columns: Interval, rows: Interval, x: Int, y: Int) -> Bool {
  columns.start <= x < columns.end and rows.start <= y < rows.end
}

pub spec fn Stamp.shows(self, x: Int, window: Interval) -> Bool {
  if @dots is some(grid) { grid.dot_starts_in(x, window) } else { window.start <= x < window.end }
}

spec fn Stamp.over(self, coverage: [u8], x: Int, y: Int, backdrop: u32) -> u32 {
  opaque
  tile = @tile else return blend(@color.pixel(), 255, backdrop)
  at = tile.offset + (y - @rows.start) * (tile.columns.end - tile.columns.start) + tile.place_of(x)
  blend(@color.pixel(), coverage.get(at) else 0, backdrop)
}

// Returns which of the tile's columns is drawn at x.
spec fn Tile.place_of(self, x: Int) -> Int {
  opaque
  (x - @columns.start).floor_mod(@columns.end - @columns.start)
}

// Returns the indexes of the stamps that `window` can show anything of.
pub fn Sheet.reached_by(self, window: Interval) -> Interval {
  Interval(
    @stamps.partition_point(stamp => stamp.columns.end <= window.start),
    @stamps.partition_point(stamp => stamp.columns.start < window.end),
  )
}

// Returns the stamp's columns that are in `window`. A dot, with the gap after it, counts as being
// wholly in the window if its first column is.
pub inline fn Stamp.columns_in(self, window: Interval) -> Interval {
  claim every x: Int { result.has(x) == (@columns.has(x) and @shows(x, window)) }

  @columns.intersection(if @dots is some(grid) { grid.starting_in(window) } else { window })
}

// Returns the columns from the first that `window` shows to the last. Of a stamp of dots, only the
// dots count.
pub fn Sheet.extent(self, window: Interval) -> Interval {
  proved require go_rightward(@stamps)
  claim every stamp in @stamps {
    every x: Int {
      if stamp.draws(x, window) { result.has(x) }
    }
  }

  var extent = Interval(0, 0)
  reached = @reached_by(window)
  for index in reached.start..reached.end {
    columns = @stamps[index].extent(window)
    if columns.is_empty() { continue }
    extent = if extent.is_empty() { columns } else { extent.hull(columns) }
  }

  extent
}

fn Stamp.extent(self, window: Interval) -> Interval {
  proved require @cuts_no_dot()
  claim every x: Int {
    if @draws(x, window) { result.has(x) }
  }

  shown = @columns_in(window)
  grid = @dots else return shown
  prove every x: Int {
    start = x - (x - grid.origin).floor_mod(grid.pitch)
    if @draws(x, window) {
      grid.is_start(start) and shown.start <= start and start + grid.diameter <= shown.end
    }
  }

  grid.whole_dots(shown)
}

// Blends the part of the sheet that's in both `window` and the frame over the frame's pixels. A dot
// counts as being wholly in the window if its first column is.
pub simd fn Sheet.paint(self, edit pixels: [u32], frame: Frame, window: Interval) {
  require pixels.size >= frame.buffer_size()
  proved require go_rightward(@stamps)
  claim @is_painted(window, frame, old pixels, pixels)

  if window.is_empty() { return }
  reached = @reached_by(window)
  for index in reached.start..reached.end {
    invariant every at, pixel in pixels {
      (x, y) = (column_at(frame, at), row_at(frame, at))
      pixel
        == if is_inside(frame.columns(), frame.rows(), x, y) {
          stamped(@stamps[..index], @coverage, window, x, y, (old pixels)[at])
        } else {
          (old pixels)[at]
        }
    }

    stamp = @stamps[index]
    columns = stamp.columns_in(window).intersection(frame.columns())
    if columns.is_empty() { continue }
    if stamp.tile is some(tile) {
      paint_tiled(edit pixels, frame, stamp, columns, tile, @coverage)
    } else {
      paint_filled(edit pixels, frame, stamp, columns)
    }
  }
}

inline fn paint_filled(edit pixels: [u32], frame: Frame, stamp: Stamp, columns: Interval) {
  proved require frame.left <= columns.start < columns.end <= frame.left + frame.width
  claim has_filled(
    old pixels,
    pixels,
    frame,
    stamp.color,
    columns,
    stamp.rows.intersection(frame.rows()),
  )

  source = stamp.color.pixel()
  rows = stamp.rows.intersection(frame.rows())
  proof opaque_color_hides_backdrop(stamp.color)
  for y in rows.start..rows.end {
    invariant has_filled(old pixels, pixels, frame, stamp.color, columns, Interval(rows.start, y))

    proof row_is_contiguous(frame, columns, y)
    edit row = pixels[frame.index(columns.start, y)..frame.index(columns.end, y)]
    if stamp.color.alpha == 255 {
      for edit pixel in row { pixel = source }
    } else {
      for edit pixel in row { pixel = blend(source, 255, pixel) }
    }
  }
}

inline fn paint_tiled(
  edit pixels: [u32],
  frame: Frame,
  stamp: Stamp,
  columns: Interval,
  tile: Tile,
  coverage: [u8],
) {
  proved require stamp.tile == tile,
    frame.left <= columns.start < columns.end <= frame.left + frame.width
  claim has_tiled(
    old pixels,
    pixels,
    frame,
    stamp,
    coverage,
    columns,
    stamp.rows.intersection(frame.rows()),
  )

  source = stamp.color.pixel()
  rows = stamp.rows.intersection(frame.rows())
  width = tile.columns.length()
  masks = coverage[tile.offset..]

  // This finishes each repeat before the next. Going along a row, each load would overlap the store
  // just before it, and have to wait.
  var x = columns.start, from = (columns.start - tile.columns.start).floor_mod(width)
  while x < columns.end {
    invariant columns.start <= x <= columns.end,
      0 <= from < width,
      x == columns.end or from == tile.place_of(x)
    invariant has_tiled(
      old pixels,
      pixels,
      frame,
      stamp,
      coverage,
      Interval(columns.start, x),
      rows,
    )

    count = min(width - from, columns.end - x)
    room = frame.columns().end - x
    proof tile_repeats(tile, x)
    spec before = pixels
    spec repeat = Interval(x, x + count)
    for y in rows.start..rows.end {
      invariant has_tiled(before, pixels, frame, stamp, coverage, repeat, Interval(rows.start, y))

      proof row_is_contiguous(frame, repeat, y)
      at = frame.index(x, y)
      mask = masks[(y - stamp.rows.start) * width + from..]
      blend_masked(edit pixels[at..at + room], source, mask, count)
      prove every column in x..x + count {
        every backdrop: u32 {
          stamp.over(coverage, column, y, backdrop) == blend(source, mask[column - x], backdrop)
        }
      }
    }

    x += count
    from = 0
  }
}

// Blends the first `count` pixels. Most masks are only a few pixels wide, so where there's room,
// the last vector runs on past them with no coverage, which leaves those pixels as they were.
inline fn blend_masked(edit row: [u32], source: u32, mask: [u8], count: Size) {
  require count <= row.size, count <= mask.size
  claim has_blended(old row, row, source, mask, count)

  // The lanes past `count` keep their pixels.
  prove every backdrop: u32 { blend(source, 0, backdrop) == backdrop } by {
    // They're blended with a coverage of 0.
    no_coverage_changes_nothing(source, backdrop)
  }

  var x: Size = 0
  while x < count and x + lanes <= row.size and x + lanes <= mask.size {
    invariant has_blended(old row, row, source, mask, min(x, count))

    wanted = u32(min(count - x, lanes))
    var coverage = [u8(0); lanes], blended = [u32(0); lanes]
    for k in 0..lanes {
      coverage[k] = if u32(k) < wanted { mask[x + k] } else { 0 }
    }

    for k in 0..lanes { blended[k] = blend(source, coverage[k], row[x + k]) }
    for k in 0..lanes { row[x + k] = blended[k] }
    x += lanes
  }

  for rest in x..count { row[rest] = blend(source, mask[rest], row[rest]) }
}
