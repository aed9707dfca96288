// Strokes a curve with a round pen, and turns the result into antialiased coverage.
//
// A line never doubles back, so any vertical slice of it is one interval. Its outline is therefore
// just a top and a bottom for each slice, and needs no general polygon filler.

import ./interval { Interval }

pub const slices_per_column = 4

// Heights are measured down from the top of the line's band, in these fractions of a row.
pub const units_per_row = 256
const pixel_area = slices_per_column * units_per_row

// A wave has fewer than 3 * 2^16 rows, and a glide's band holds two waves. With this range, the
// vector loops need no overflow checks.
pub const max_rows = 2 * 3 * (1 << 16)
const max_height = max_rows * units_per_row
pub type Height = i32 where 0 <= it <= max_height

// One Height plus or minus another.
type Edge = i32 where -max_height <= it <= 2 * max_height

// The part of one row that a slice covers.
type Overlap = i32 where 0 <= it <= units_per_row

// The middle of a line, as its height at the left edge of each slice. `heights` is one period,
// which starts at the column `origin`.
pub data Curve { origin: Int, heights: List<Height> } where not heights.is_empty()

// A slice that the pen missed has its top below its bottom.
pub type Outline { pub readonly columns: Interval, tops: List<Edge>, bottoms: List<Edge> }

// Moves a line down by `distance` from the left edge of the slice `to` on, and less and less toward
// the slice `from`, which may be on either side.
pub data Pull { from: Int, to: Int, distance: Int } where from != to

// Returns how far the pulls move a line down at the left edge of a slice.
fn shift_at(pulls: [Pull], slice: Int) -> Int {
  var shift = 0.0
  for Pull { from, to, distance } in pulls {
    shift += F64(distance) * eased(F64(slice - from) / F64(to - from))
  }

  shift.round().to_int() else panic("a pull is finite")
}

// Goes from 0 to 1 as `along` does, and is level at both ends.
fn eased(along: F64) -> F64 {
  share = along.clamp(0.0, 1.0)
  share * share * (3.0 - 2.0 * share)
}

pub fn Curve.straight(thickness: u16) -> Curve {
  Curve { origin: 0, heights: List.filled(slices_per_column, i32(thickness) * units_per_row / 2) }
}

// Returns how many columns the curve takes to repeat.
pub fn Curve.period(self) -> Int { @heights.size / slices_per_column }

// Pulls the curve, but no farther than these heights. It then no longer repeats.
pub fn Curve.bend(edit self, pulls: [Pull], highest: Int, lowest: Int) {
  if pulls.is_empty() { return }
  for i in 0..@heights.size {
    shift = shift_at(pulls, @origin * slices_per_column + i)
    @heights[i] = Height((@heights[i] + shift).clamp(highest, lowest))
  }
}

// Returns how many columns a pen reaches on each side of its middle.
pub fn pen_reach(thickness: u16) -> Int { Int(thickness).ceil_div(2) }

pub fn Curve.heights_in(self, columns: Interval) -> List<Height> {
  @heights_from(columns.start * slices_per_column, columns.length() * slices_per_column)
}

fn Curve.heights_from(self, slice: Int, count: Size) -> List<Height> {
  var heights = List<Height>()
  var from = (slice - @origin * slices_per_column).floor_mod(@heights.size)
  heights.reserve(count)
  while heights.size < count {
    heights.extend(@heights[from..].first_items(count - heights.size))
    from = 0
  }

  heights
}

// Returns the part in `columns` of the mark that a pen leaves as it follows the curve from one side
// of `path` to the other. If the path or `room` is narrower than the pen, the pen is squeezed to
// fit.
pub simd fn Outline.new(
  columns: Interval,
  curve: Curve,
  thickness: u16,
  path: Interval,
  room: Int = Int.max_value(),
) -> Outline {
  count = columns.length() * slices_per_column
  pen_width = min(Int(thickness), min(path.length(), room)) * slices_per_column

  // The slices where the pen's left edge can be, counted from the first slice of `columns`.
  positions = Interval(
    (path.start - columns.start) * slices_per_column,
    (path.end - columns.start) * slices_per_column - pen_width + 1,
  )

  // With its left edge at slice i, the pen's middle is at the height middles[pen_width + i].
  middles = curve.heights_from(columns.start * slices_per_column - pen_width / 2, pen_width + count)

  var tops = List<Edge>.filled(count, max_height), bottoms = List<Edge>.filled(count, 0)
  for k in 0..pen_width {
    start = max(positions.start + k, 0)
    end = min(positions.end + k, count)
    if start >= end { continue }
    widen(
      edit tops[start..end],
      edit bottoms[start..end],
      middles[pen_width + start - k..pen_width + end - k],
      pen_half_height(k, pen_width, thickness),
    )
  }

  Outline { columns, tops, bottoms }
}

// Returns how far slice k of the pen reaches above and below its middle. The pen is an ellipse,
// stretched so that its two central slices have the full thickness.
inline fn pen_half_height(k: Int, pen_width: Int, thickness: u16) -> Height {
  across = 2 * k + 1 - pen_width
  share = (F64(pen_width * pen_width - across * across) / F64(pen_width * pen_width - 1)).sqrt()
  radius = Int(thickness) * units_per_row / 2
  i32((F64(radius) * share + 0.5).to_int_clamped(0, radius))
}

inline fn widen(edit tops: [Edge], edit bottoms: [Edge], middles: [Height], half_height: Height) {
  require tops.size == middles.size, bottoms.size == middles.size

  for i, middle in middles {
    tops[i] = min(tops[i], middle - half_height)
    bottoms[i] = max(bottoms[i], middle + half_height)
  }
}

// Narrows the outline to a point at each end of `piece`, over `length` columns. The pen has to have
// reached every slice.
pub fn Outline.taper(edit self, piece: Interval, length: Int) {
  first = @columns.start * slices_per_column
  full = length * slices_per_column
  for i in 0..@tops.size {
    slice = first + i
    from_tip =
      min(slice - piece.start * slices_per_column, piece.end * slices_per_column - 1 - slice)
    if from_tip >= full { continue }

    // A parabola meets the rest of the line without a corner.
    along = (F64(from_tip) + 0.5) / F64(full)
    inward = (1.0 - along) * (1.0 - along) / 2.0
    (top, bottom) = (@tops[i], @bottoms[i])
    @tops[i] = between(top, bottom, inward)
    @bottoms[i] = between(bottom, top, inward)
  }
}

// Makes this outline match `other` at the start of `columns`, and ease into its own shape by their
// end. Both have to be for the same columns, with no slice that the pen missed.
pub fn Outline.ease_from(edit self, other: Outline, columns: Interval) {
  first = (@columns.start - columns.start) * slices_per_column
  for i in 0..@tops.size {
    along = (F64(first + i) + 0.5) / F64(columns.length() * slices_per_column)
    share = eased(along)
    @tops[i] = between(other.tops[i], @tops[i], share)
    @bottoms[i] = between(other.bottoms[i], @bottoms[i], share)
  }
}

// Returns how far down a slice can move toward having its middle at `height`, within `room`.
pub fn Outline.slack(self, slice: Int, height: Int, room: Outline) -> Int {
  @limited(slice, height - (Int(@tops[slice]) + @bottoms[slice]) / 2, room)
}

// Pulls the outline, as far as it stays within `room`, which has to be for the same columns.
pub fn Outline.slide(edit self, pulls: [Pull], room: Outline) {
  for i in 0..@tops.size {
    shift = i32(@limited(i, shift_at(pulls, @columns.start * slices_per_column + i), room))
    @tops[i] += shift
    @bottoms[i] += shift
  }
}

fn Outline.limited(self, slice: Int, shift: Int, room: Outline) -> Int {
  shift.clamp(room.tops[slice] - @tops[slice], room.bottoms[slice] - @bottoms[slice])
}

// Stretches each slice to within half a row of the one before, except in the columns of `calm`.
pub fn Outline.close_gaps(edit self, calm: Interval) {
  for i in reverse 1..@tops.size {
    if calm.has(@columns.start + i / slices_per_column) { continue }
    @tops[i] = min(@tops[i], @bottoms[i - 1] + units_per_row / 2)
    @bottoms[i] = max(@bottoms[i], @tops[i - 1] - units_per_row / 2)
  }
}

// Drops the columns before x.
pub fn Outline.start_at(edit self, x: Int) {
  count = (x - @columns.start) * slices_per_column
  @tops.remove_range(0, count)
  @bottoms.remove_range(0, count)
  @columns.start = x
}

fn between(from: i32, to: i32, share: F64) -> i32 {
  i32((F64(from) + F64(to - from) * share + 0.5).to_int() else panic("a share is from 0 to 1"))
}

// Writes how much of each pixel the outline covers, row by row.
pub simd fn Outline.rasterize(self, edit coverage: [u8]) {
  width = @columns.length()
  var overlaps = List<Overlap>.filled(@tops.size, 0)
  for row in 0..coverage.size / width {
    measure_overlaps(edit overlaps, @tops, @bottoms, i32(row * units_per_row))
    for column in 0..width {
      var area = 0
      for overlap in overlaps.chunk(column, slices_per_column) { area += overlap }
      coverage[row * width + column] = u8((area * 255 + pixel_area / 2) / pixel_area)
    }
  }
}

// Finds how much of each slice is in the row that starts at the height `ceiling`.
inline fn measure_overlaps(
  edit overlaps: [Overlap],
  tops: [Edge],
  bottoms: [Edge],
  ceiling: Height,
) {
  require tops.size == overlaps.size, bottoms.size == overlaps.size

  for i in 0..overlaps.size {
    overlaps[i] = max(min(bottoms[i] - ceiling, units_per_row) - max(tops[i] - ceiling, 0), 0)
  }
}
