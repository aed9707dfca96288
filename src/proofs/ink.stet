// Why `project` blocks just the right columns.

part of ink

// Returns how many columns are blocked on each side of ink in row y, or -1 if not even its own is.
spec fn margin_at(lane: Lane, y: Int) -> Int {
  opaque

  claim result <= lane.clearance
  claim (result >= 0) == (lane.band.start - lane.clearance <= y < lane.band.end + lane.clearance)

  rows_between = max(lane.band.start - 1 - y, y - lane.band.end)
  if rows_between < 0 { return lane.clearance }
  if rows_between < lane.clearance { reach(lane.clearance, rows_between) } else { -1 }
}

// Says whether x is within `margin` of one of the lowest `count` bits that is set.
spec fn is_near_bit(bits: u32, left: Int, count: Int, margin: Int, x: Int) -> Bool {
  any column in left..left + count {
    has_bit(bits, column - left) and column - margin <= x <= column + margin
  }
}

spec fn only_adds_blocked(before: [Interval], after: [Interval], glyph: Glyph, lane: Lane) -> Bool {
  every x: Int {
    if covers(before, x) {
      covers(after, x)
    } else {
      not covers(after, x) or lane.is_blocked(glyph, x)
    }
  }
}

// Says whether `blocked` accounts for all the ink in a rectangle of the glyph.
spec fn has_projected(
  blocked: [Interval],
  glyph: Glyph,
  lane: Lane,
  left: Int,
  right: Int,
  rows: Interval,
) -> Bool {
  every ink_x in left..right {
    every ink_y in rows.start..rows.end {
      if glyph.has_ink(ink_x, ink_y) {
        covers_around(blocked, lane.columns, ink_x, margin_at(lane, ink_y))
      }
    }
  }
}

spec fn covers_around(blocked: [Interval], within: Interval, column: Int, margin: Int) -> Bool {
  every x in within.start..within.end {
    if column - margin <= x <= column + margin { covers(blocked, x) }
  }
}

spec fn covers_bits(
  blocked: [Interval],
  within: Interval,
  bits: u32,
  left: Int,
  margin: Int,
) -> Bool {
  every column in left..left + strip_width {
    if has_bit(bits, column - left) { covers_around(blocked, within, column, margin) }
  }
}

proof fn margin_is_exact(lane: Lane, dx: Int, ink_y: Int) {
  claim (dx.abs() <= margin_at(lane, ink_y))
    == any y in lane.band.start..lane.band.end { is_too_close(dx, y - ink_y, lane.clearance) }

  nearest = max(lane.band.start, min(ink_y, lane.band.end - 1))
  prove (dx.abs() <= margin_at(lane, ink_y)) == is_too_close(dx, nearest - ink_y, lane.clearance)
}

spec fn is_in_margin(glyph: Glyph, lane: Lane, x: Int) -> Bool {
  any ink_x in glyph.frame.left..glyph.frame.left + glyph.frame.width {
    any ink_y in glyph.frame.top..glyph.frame.top + glyph.frame.height {
      glyph.has_ink(ink_x, ink_y) and (x - ink_x).abs() <= margin_at(lane, ink_y)
    }
  }
}

proof fn blocked_is_in_margin(glyph: Glyph, lane: Lane, x: Int) {
  claim lane.is_blocked(glyph, x)
    == (lane.columns.start <= x < lane.columns.end and is_in_margin(glyph, lane, x))

  prove every ink_x in glyph.frame.left..glyph.frame.left + glyph.frame.width {
    every ink_y in glyph.frame.top..glyph.frame.top + glyph.frame.height {
      ((x - ink_x).abs() <= margin_at(lane, ink_y)) == any y in lane.band.start..lane.band.end {
        is_too_close(x - ink_x, y - ink_y, lane.clearance)
      }
    }
  } by {
    margin_is_exact(lane, x - ink_x, ink_y)
  }
}

proof fn blocked_columns_are_margins(glyph: Glyph, lane: Lane) {
  claim every x: Int {
    lane.is_blocked(glyph, x) == (lane.columns.has(x) and is_in_margin(glyph, lane, x))
  } by {
    blocked_is_in_margin(glyph, lane, x)
  }
}

proof fn margin_shrinks(lane: Lane, near: Int, far: Int) {
  require far <= near < lane.band.start or lane.band.end <= near <= far
  claim margin_at(lane, far) <= margin_at(lane, near)
}

// Says whether `edges` marks where `bits` changes, from the position `from` on.
spec fn are_edges_from(edges: u64, bits: u32, from: Int) -> Bool {
  0 <= from <= strip_width + 1 and every k in 0..64 {
    has_bit(edges, k) == (k >= from and has_bit(bits, k) != has_bit(bits, k - 1))
  }
}

proof fn next_edge(bits: u32, edges: u64, from: Int) {
  require are_edges_from(edges, bits, from)

  spec next = masks.first_set_bit(edges)
  claim every k in from..next { has_bit(bits, k) == has_bit(bits, from - 1) }
  claim if edges == 0 {
    not has_bit(bits, from - 1)
  } else {
    has_bit(bits, next) != has_bit(bits, from - 1)
      and are_edges_from(masks.clear_first_set_bit(edges), bits, next + 1)
  }

  prove every k in from - 1..next { has_bit(bits, k) == has_bit(bits, from - 1) }
  prove has_bit(bits, next - 1) == has_bit(bits, from - 1)
}

proof fn near_one_more_run(bits: u32, left: Int, done: Int, start: Int, end: Int, margin: Int) {
  require 0 <= done <= start < end, margin >= 0
  require every k in done..end + 1 { has_bit(bits, k) == (start <= k < end) }
  claim every x: Int {
    is_near_bit(bits, left, end + 1, margin, x)
      == (is_near_bit(bits, left, done, margin, x)
        or left + start - margin <= x < left + end + margin)
  }
}
