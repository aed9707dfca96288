// Projects a glyph's ink onto the columns that an underline has to leave empty.
//
// Clearance is the straight-line distance between the nearest edges of two pixels, so pixels that
// touch are 0 apart. A clearance of 0 only keeps the line off the ink itself.

import masks
import ./frame { Frame, ShortBuffer, check_buffer }
import ./interval { Interval, covers }

part proofs/ink

// A glyph is read in strips of this many columns, so that one row of a strip is one vector.
const strip_width = 32

// A glyph's bitmap at its place on the page, with a byte for each pixel. Any byte but 0 is ink.
pub type Glyph { pub readonly frame: Frame, pub readonly coverage: [u8] }
  where coverage.size >= frame.buffer_size()

// Borrows the bitmap. Fails with ShortBuffer if it's too small for the frame.
pub fn Glyph.new(frame: Frame, coverage: [u8]) -> Glyph fails ShortBuffer {
  claim fails == (coverage.size < frame.buffer_size())

  // The clearance is proved of a Glyph's ink, so that has to be the ink that the caller gave.
  claim if succeeds { result.frame == frame and result.coverage == coverage }

  check_buffer(frame, coverage.size)
  Glyph { frame, coverage }
}

pub spec fn Glyph.has_ink(self, x: Int, y: Int) -> Bool {
  opaque

  claim if result {
    @frame.left <= x < @frame.left + @frame.width and @frame.top <= y < @frame.top + @frame.height
  }

  (column, row) = (x - @frame.left, y - @frame.top)
  0 <= column < @frame.width
    and 0 <= row < @frame.height
    and (@coverage.get(row * @frame.stride + column) else 0) != 0
}

// Says whether the pixel (x, y) is within the clearance of any of the glyph's ink.
pub spec fn Glyph.is_near(self, x: Int, y: Int, clearance: Int) -> Bool {
  opaque
  any ink_x in @frame.left..@frame.left + @frame.width {
    any ink_y in @frame.top..@frame.top + @frame.height {
      @has_ink(ink_x, ink_y) and is_too_close(x - ink_x, y - ink_y, clearance)
    }
  }
}

spec fn is_too_close(dx: Int, dy: Int, clearance: Int) -> Bool {
  opaque
  (across, down) = (max(dx.abs() - 1, 0), max(dy.abs() - 1, 0))
  (dx == 0 and dy == 0) or across * across + down * down < clearance * clearance
}

// A rectangle that a line runs through, and how far it has to stay from ink there.
pub data Lane { columns: Interval, band: Interval, clearance: u16 } where not band.is_empty()

// Says whether x is a column of the lane, and one of its pixels there is too close to the ink.
pub spec fn Lane.is_blocked(self, glyph: Glyph, x: Int) -> Bool {
  opaque
  @columns.start <= x < @columns.end
    and any y in @band.start..@band.end { glyph.is_near(x, y, @clearance) }
}

pub proof fn only_blocks_nearby(lane: Lane, glyph: Glyph, x: Int) {
  about lane.is_blocked(glyph, x)
  claim if lane.is_blocked(glyph, x) {
    lane.columns.start <= x < lane.columns.end
      and glyph.frame.width > 0
      and glyph.frame.left - lane.clearance
        <= x
        < glyph.frame.left + glyph.frame.width + lane.clearance
  }
}

// Adds intervals that together cover exactly the columns that the glyph blocks. They may overlap or
// be empty, and come in no particular order.
pub simd fn project(glyph: Glyph, lane: Lane, edit blocked: List<Interval>) {
  claim every x: Int {
    covers(blocked, x) == (covers(old blocked, x) or lane.is_blocked(glyph, x))
  }

  proof blocked_columns_are_margins(glyph, lane)
  if not glyph.frame.rows().overlaps(lane.band.widened(lane.clearance)) { return }

  columns = glyph.frame.columns().intersection(lane.columns.widened(lane.clearance))
  var left = columns.start
  while left < columns.end {
    // All the ink in the earlier strips is accounted for.
    invariant has_projected(blocked, glyph, lane, columns.start, left, glyph.frame.rows())

    project_strip(glyph, lane, left, edit blocked)
    left += strip_width
  }
}

inline fn project_strip(glyph: Glyph, lane: Lane, left: Int, edit blocked: List<Interval>) {
  proved require glyph.frame.columns().has(left)

  // A strip is only read if it's near the lane, or a glyph would cost its whole width in each lane.
  proved require lane.columns.start - lane.clearance <= left < lane.columns.end + lane.clearance
  proved require max(glyph.frame.top, lane.band.start - lane.clearance)
    < min(glyph.frame.top + glyph.frame.height, lane.band.end + lane.clearance)

  claim only_adds_blocked(old blocked, blocked, glyph, lane)
  claim has_projected(blocked, glyph, lane, left, left + strip_width, glyph.frame.rows())

  Lane { band, clearance, .. } = lane
  rows = glyph.frame.rows()
  crossing = project_band(glyph, lane, left, edit blocked)

  // Only the nearest ink in each column matters, so these go outward from the band.
  above = rows.intersection(Interval(band.start - clearance, band.start))
  var seen = crossing
  for y in reverse above.start..above.end {
    invariant has_projected(blocked, glyph, lane, left, left + strip_width, Interval(y, above.end))

    // Nearer ink has already blocked all that this row's could in the same column.
    invariant covers_bits(blocked, lane.columns, seen, left, margin_at(lane, y - 1))

    project_row(glyph, lane, left, y, edit seen, edit blocked)
  }

  below = rows.intersection(Interval(band.end, band.end + clearance))
  seen = crossing
  for y in below.start..below.end {
    invariant has_projected(
      blocked,
      glyph,
      lane,
      left,
      left + strip_width,
      Interval(below.start, y),
    )

    proof margin_shrinks(lane, y, y + 1)
    project_row(glyph, lane, left, y, edit seen, edit blocked)
  }
}

// Returns a bit for each column of the strip that has ink in the band.
inline fn project_band(glyph: Glyph, lane: Lane, left: Int, edit blocked: List<Interval>) -> u32 {
  proved require glyph.frame.columns().has(left)
  claim only_adds_blocked(old blocked, blocked, glyph, lane)
  claim has_projected(blocked, glyph, lane, left, left + strip_width, lane.band)
  claim covers_bits(blocked, lane.columns, result, left, lane.clearance)

  inside = glyph.frame.rows().intersection(lane.band)
  var crossing: u32 = 0
  for y in inside.start..inside.end {
    invariant every x in left..left + strip_width {
      has_bit(crossing, x - left) == any row in inside.start..y { glyph.has_ink(x, row) }
    }

    crossing |= ink_bits(glyph, left, y)
  }

  prove every y in inside.start..inside.end { margin_at(lane, y) == lane.clearance }
  proof blocked_columns_are_margins(glyph, lane)
  block_runs(crossing, left, lane.clearance, lane.columns, edit blocked)
  crossing
}

// `seen` has a bit for each column of the strip that has ink nearer to the band than row y.
inline fn project_row(
  glyph: Glyph,
  lane: Lane,
  left: Int,
  y: Int,
  edit seen: u32,
  edit blocked: List<Interval>,
) {
  proved require glyph.frame.columns().has(left), glyph.frame.rows().has(y)
  proved require covers_bits(blocked, lane.columns, seen, left, margin_at(lane, y))
  claim only_adds_blocked(old blocked, blocked, glyph, lane)
  claim covers_bits(blocked, lane.columns, seen, left, margin_at(lane, y))
  claim every x in left..left + strip_width {
    if glyph.has_ink(x, y) { has_bit(seen, x - left) }
  }

  found = ink_bits(glyph, left, y) & ~seen
  if found != 0 {
    rows_between = max(lane.band.start - 1 - y, y - lane.band.end)
    margin = reach(lane.clearance, rows_between)
    prove margin == margin_at(lane, y)
    proof blocked_columns_are_margins(glyph, lane)
    block_runs(found, left, margin, lane.columns, edit blocked)
  }

  seen |= found
}

// Returns how many columns are blocked on each side of ink that has `rows_between` empty rows
// between itself and the band.
fn reach(clearance: u16, rows_between: Int) -> Int {
  require 0 <= rows_between < clearance
  spec room = clearance * clearance - rows_between * rows_between

  // The next column is far enough away, and the last one that's blocked isn't.
  claim result >= 1 and result * result >= room and (result - 1) * (result - 1) < room

  (Int(clearance) * clearance - rows_between * rows_between - 1).isqrt() + 1
}

// Returns a bit for each pixel of ink in the strip that starts at (x, y), with the leftmost lowest.
inline fn ink_bits(glyph: Glyph, x: Int, y: Int) -> u32 {
  proved require glyph.frame.columns().has(x), glyph.frame.rows().has(y)
  claim every column: Int {
    has_bit(result, column - x) == (x <= column < x + strip_width and glyph.has_ink(column, y))
  }

  bytes = glyph.coverage
  at = glyph.frame.index(x, y)
  count = min(glyph.frame.columns().end - x, strip_width)
  if bytes.size < strip_width {
    var bits: u32 = 0
    for k, byte in bytes[at..at + count] { bits |= u32(Int(byte != 0)) << k }
    return bits
  }

  // Descenders are in the last rows, where a whole vector would run past the end of the bitmap. So
  // the load starts earlier there, and the extra bits are shifted out.
  start = min(at, bytes.size - strip_width)
  vector = bytes[start..start + strip_width]
  bits = masks.bitmask_x32(k => vector[k] != 0)
  (bits >> (at - start)) & (u32.max_value() >> (strip_width - count))
}

// Blocks each run of set bits, widened by `margin`, as far as it's `within` those columns. The
// lowest bit stands for the column `left`.
inline fn block_runs(
  bits: u32,
  left: Int,
  margin: Int,
  within: Interval,
  edit blocked: List<Interval>,
) {
  proved require margin >= 0
  claim every x: Int {
    covers(blocked, x)
      == (covers(old blocked, x)
        or (within.has(x) and is_near_bit(bits, left, strip_width, margin, x)))
  }

  var edges = u64(bits) ^ (u64(bits) << 1)
  spec var done = 0
  while edges != 0 {
    invariant are_edges_from(edges, bits, done) and not has_bit(bits, done - 1)
    invariant every x: Int {
      covers(blocked, x)
        == (covers(old blocked, x) or (within.has(x) and is_near_bit(bits, left, done, margin, x)))
    }

    spec before = edges
    start = masks.first_set_bit(edges)
    edges = masks.clear_first_set_bit(edges)
    proof next_edge(bits, before, done)
    proof next_edge(bits, edges, start + 1)
    end = masks.first_set_bit(edges)
    edges = masks.clear_first_set_bit(edges)
    proof near_one_more_run(bits, left, done, start, end, margin)
    run = Interval(left + start, left + end).widened(margin).intersection(within)
    blocked.push(run)
    spec done = end + 1
  }

  proof next_edge(bits, edges, done)
}
