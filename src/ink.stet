// Projects a glyph's ink onto the columns that an underline has to leave empty.
//
// Clearance is the straight-line distance between the nearest edges of two pixels, so pixels that
// touch are 0 apart. A clearance of 0 only keeps the line off the ink itself.

import masks
import ./frame { Frame, ShortBuffer, check_buffer }
import ./interval { Interval }

// A glyph is read in strips of this many columns, so that one row of a strip is one vector.
const strip_width = 32

// A glyph's bitmap at its place on the page, with a byte for each pixel. Any byte but 0 is ink.
pub type Glyph { pub readonly frame: Frame, pub readonly coverage: [u8] }
  where coverage.size >= frame.buffer_size()

// Borrows the bitmap. Fails with ShortBuffer if it's too small for the frame.
pub fn Glyph.new(frame: Frame, coverage: [u8]) -> Glyph fails ShortBuffer {
  check_buffer(frame, coverage.size)
  Glyph { frame, coverage }
}

// Calls `block` with intervals that together cover exactly the columns where some row of `band` is
// too close to the glyph's ink. They may overlap, and come in no particular order.
pub simd fn project(glyph: Glyph, band: Interval, clearance: u16, block: fn(Interval)) {
  columns = glyph.frame.columns()
  rows = glyph.frame.rows()
  inside = rows.intersection(band)
  above = rows.intersection(Interval(band.start - clearance, band.start))
  below = rows.intersection(Interval(band.end, band.end + clearance))

  for x in columns.start..columns.end by strip_width {
    var crossing: u32 = 0
    for y in inside.start..inside.end { crossing |= ink_bits(glyph, x, y) }
    block_runs(crossing, x, clearance, block)

    // Only the nearest ink in each column matters, so these go outward from the band.
    var seen = crossing
    for y in reverse above.start..above.end {
      found = ink_bits(glyph, x, y) & ~seen
      if found != 0 {
        block_runs(found, x, reach(clearance, band.start - 1 - y), block)
      }

      seen |= found
    }

    seen = crossing
    for y in below.start..below.end {
      found = ink_bits(glyph, x, y) & ~seen
      if found != 0 { block_runs(found, x, reach(clearance, y - band.end), block) }
      seen |= found
    }
  }
}

// Returns how many columns are blocked on each side of ink that has `rows_between` empty rows
// between itself and the band.
fn reach(clearance: u16, rows_between: Int) -> Int {
  require 0 <= rows_between < clearance
  spec room = clearance * clearance - rows_between * rows_between

  // The next column is far enough away, and the last one that's blocked isn't.
  claim result >= 1 and result * result >= room and (result - 1) * (result - 1) < room

  (Int(clearance) * clearance - rows_between * rows_between - 1).isqrt() + 1
}

// Returns a bit for each pixel of ink in the strip that starts at (x, y), with the leftmost lowest.
inline fn ink_bits(glyph: Glyph, x: Int, y: Int) -> u32 {
  bytes = glyph.coverage
  at = glyph.frame.index(x, y)
  count = min(glyph.frame.columns().end - x, strip_width)
  if bytes.size < strip_width {
    var bits: u32 = 0
    for k, byte in bytes[at..at + count] { bits |= u32(Int(byte != 0)) << k }
    return bits
  }

  // Descenders are in the last rows, where a whole vector would run past the end of the bitmap. So
  // the load starts earlier there, and the extra bits are shifted out.
  start = min(at, bytes.size - strip_width)
  vector = bytes[start..start + strip_width]
  bits = masks.bitmask_x32(k => vector[k] != 0)
  (bits >> (at - start)) & (u32.max_value() >> (strip_width - count))
}

// Blocks each run of set bits, widened by `margin`. The lowest bit stands for column x.
inline fn block_runs(bits: u32, x: Int, margin: Int, block: fn(Interval)) {
  var edges = u64(bits) ^ (u64(bits) << 1)
  while edges != 0 {
    start = masks.first_set_bit(edges)
    edges = masks.clear_first_set_bit(edges)
    end = masks.first_set_bit(edges)
    edges = masks.clear_first_set_bit(edges)
    block(Interval(x + start, x + end).widened(margin))
  }
}
