import random

fn blocked_columns(glyph: Glyph, band: Interval, clearance: u16) -> List<Int> {
  var blocked = List<Interval>(), columns = Set<Int>()
  project(glyph, Lane { columns: Interval(-1000, 1000), band, clearance }, edit blocked)
  for interval in blocked {
    for x in interval.start..interval.end { columns.add(x) }
  }

  columns.keys().sorted()
}

// Measures from each pixel of ink to each pixel of the band near it.
fn plain_blocked_columns(glyph: Glyph, band: Interval, clearance: Int) -> List<Int> {
  var columns = Set<Int>()
  for row in 0..glyph.frame.height {
    for column in 0..glyph.frame.width {
      if glyph.coverage[row * glyph.frame.stride + column] == 0 { continue }
      for y in band.start..band.end {
        for dx in -clearance - 1..=clearance + 1 {
          dy = y - (glyph.frame.top + row)
          squared = max(dx.abs() - 1, 0).pow(2) + max(dy.abs() - 1, 0).pow(2)
          if (dx == 0 and dy == 0) or squared < clearance * clearance {
            columns.add(glyph.frame.left + column + dx)
          }
        }
      }
    }
  }

  columns.keys().sorted()
}

test "the faintest ink blocks its column and the clearance on each side" {
  speck = Glyph(Frame(10, 5, 1, 1), [1])
  expect blocked_columns(speck, Interval(5, 7), 0) == [10]
  expect blocked_columns(speck, Interval(5, 7), 2) == [8, 9, 10, 11, 12]
}

test "ink outside the band blocks less, the farther away it is" {
  speck = Glyph(Frame(0, 0, 1, 1), [255])
  expect blocked_columns(speck, Interval(1, 3), 0).is_empty()
  expect blocked_columns(speck, Interval(1, 3), 5).size == 11
  expect blocked_columns(speck, Interval(4, 6), 5).size == 9
  expect blocked_columns(speck, Interval(-6, -4), 5).size == 7
  expect blocked_columns(speck, Interval(6, 8), 5).is_empty()
}

test "a bitmap has to fill its frame, apart from the last row's padding" {
  frame = Frame { left: 0, top: 0, width: 2, height: 2, stride: 3 }
  expect Glyph(frame, [0, 0, 0, 0, 0]) succeeds
  expect Glyph(frame, [0, 0, 0, 0]) fails ShortBuffer { needed: 5, given: 4 }
}

test "projecting agrees with measuring every pair of pixels" (seed: u32) {
  var rng = random.new(seed)
  width = [rng.below(6), rng.below(70), 32, 64][rng.below(4)]
  frame = Frame {
    left: rng.below(9) - 4,
    top: 0,
    width,
    height: rng.below(8),
    stride: width + rng.below(3),
  }

  density = [0.01, 0.05, 0.3, 1.0][rng.below(4)]
  coverage = List.filled_by(frame.buffer_size(), _ => {
    if rng.chance(density) { u8(1 + rng.below(255)) } else { 0 }
  })

  glyph = Glyph(frame, coverage)
  top = rng.below(16) - 6
  band = Interval(top, top + 1 + rng.below(3))
  clearance = u16(rng.below(7))
  expect blocked_columns(glyph, band, clearance) == plain_blocked_columns(glyph, band, clearance)
}
