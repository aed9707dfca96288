// Finds where a line's rows or thickness change, and the point at which the two sides meet.

import ./interval { Interval }
import ./outline { units_per_row }
import ./profiles { Profile }
import ./sections { Section }

// Both sides meet on the left edge of `column`, at `height` below the page's row 0. That's within
// the rows that they share. A join with a glide has no `step`.
pub data Join { column: Int, height: Int, step: Step? }

// How far down each side's middle has to move, to come as near to the meeting as its rows allow.
pub data Step { before: Int, after: Int }

// Returns the joins where the profile changes, from left to right. The line's glides have to have
// been split off.
pub fn find_joins(line: [Section]) -> List<Join> {
  var joins = List<Join>()
  for i in 1..line.size {
    (before, after) = (line[i - 1], line[i])
    if before.stroke == after.stroke and before.profile() != after.profile() {
      joins.push(Join(before, after))
    }
  }

  joins
}

// The sides meet halfway between their middles, or as near to that as lets them overlap fully.
fn Join.new(before: Section, after: Section) -> Join {
  // A glide has the same profile at the join as the wave on the other side.
  left = before.glide()?.to else before.profile()
  right = after.glide()?.from else after.profile()
  (from, to) = (first_middle(after, left), first_middle(after, right))
  shared = left.rows().intersection(right.rows())
  overlap = min(Int(min(left.thickness, right.thickness)), shared.length())
  height = fitted((from + to).floor_div(2), overlap, shared)
  step = Step {
    before: fitted(height, left.thickness, left.rows()) - from,
    after: fitted(height, right.thickness, right.rows()) - to,
  }

  Join { column: after.columns.start, height, step: if left != right { step } else { none } }
}

// Returns the height at the section's left edge of the middle of a line that has this profile.
fn first_middle(section: Section, profile: Profile) -> Int {
  column = Interval(section.columns.start, section.columns.start + 1)
  profile.top * units_per_row + section.curve(profile, profile.top, column).heights[0]
}

// Returns the nearest height to `middle` at which a line of this thickness stays within `rows`.
fn fitted(middle: Int, thickness: Int, rows: Interval) -> Int {
  half = thickness * units_per_row / 2
  middle.clamp(rows.start * units_per_row + half, rows.end * units_per_row - half)
}

// Returns the joins that a piece runs through.
pub fn within(joins: [Join], piece: Interval) -> [Join] {
  rest = joins[joins.partition_point(join => join.column <= piece.start)..]
  rest[..rest.partition_point(join => join.column < piece.end)]
}

// Returns the row whose top is nearest to where the sides meet.
pub fn Join.corner(self) -> Int { (@height + units_per_row / 2).floor_div(units_per_row) }

// Says whether the pixel is covered at least half as much as the fullest one in its column.
spec fn is_strong(column: [u8], row: Int) -> Bool {
  0 <= row < column.size and every other in column { 2 * Int(column[row]) >= other }
}

// Carries a column's paint on as far as the top of the row `corner`, at half strength. Any two
// pixels that touch the same corner touch each other, so each side of a join can do this alone.
pub fn reach_corner(edit column: [u8], corner: Int) {
  require not column.is_empty(), 0 <= corner <= column.size
  claim is_strong(column, corner - 1) or is_strong(column, corner)

  // So a span of one column can reach the corners of both its joins.
  claim every row in 0..column.size {
    if is_strong(old column, row) { is_strong(column, row) }
  }

  fullest = column.max() else 0
  half = fullest - fullest / 2
  for row in 1..corner {
    invariant is_raised(old column, column, half)
    invariant every above in 0..row { column[row - 1] >= min((old column)[above], half) }

    column[row] = max(column[row], min(column[row - 1], half))
  }

  spec upper = column
  for row in reverse corner..column.size - 1 {
    invariant is_raised(upper, column, half)
    invariant every below in row..column.size { column[row] >= min(upper[below], half) }

    column[row] = max(column[row], min(column[row + 1], half))
  }
}

spec fn is_raised(before: [u8], after: [u8], limit: u8) -> Bool {
  before.size == after.size and every row, byte in before { byte <= after[row] <= max(byte, limit) }
}
