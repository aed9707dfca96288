// Lays a link's lines end to end, so that they share one progress.
//
// A position counts columns along the track, from its start and in the reading direction.

import ./growth { Growth, Origin }
import ./interval { Interval }

pub type Direction = left_to_right | right_to_left

// One line's part of the track, which has a position for each of its columns.
pub data Leg { positions: Interval, columns: Interval, direction: Direction }

// Returns the position of column x, if the leg has it.
pub spec fn Leg.position_of(self, x: Int) -> Int? {
  if not (@columns.start <= x < @columns.end) { return none }
  @positions.start
    + if @direction is :left_to_right { x - @columns.start } else { @columns.end - 1 - x }
}

pub spec fn Leg.is_window(self, window: Interval, positions: Interval) -> Bool {
  every x: Int {
    window.has(x)
      == (@position_of(x) is some(position) and positions.start <= position < positions.end)
  }
}

// Returns the columns that are at any of these positions.
pub fn Leg.window(self, positions: Interval) -> Interval {
  claim if @positions.end - @positions.start == max(@columns.end - @columns.start, 0) {
    @is_window(result, positions)
  }

  own = positions.intersection(@positions)
  (near, far) = (own.start - @positions.start, own.end - @positions.start)
  match @direction {
    :left_to_right => Interval(@columns.start + near, @columns.start + far)
    :right_to_left => Interval(@columns.end - far, @columns.end - near)
  }
}

// `growth` is over all the positions.
pub type Track { pub readonly legs: List<Leg>, pub readonly growth: Growth }
  claim @growth.whole.start == 0, are_end_to_end(@legs, @growth.whole.end)

// Says whether the legs share out the positions up to `length` in order, one for each column.
spec fn are_end_to_end(legs: [Leg], length: Int) -> Bool {
  (length == if legs.is_empty() { 0 } else { legs[legs.size - 1].positions.end })
    and every j, leg in legs {
      0 <= leg.positions.start <= leg.positions.end <= length
        and leg.positions.start == (if j == 0 { 0 } else { legs[j - 1].positions.end })
        and leg.positions.end - leg.positions.start == max(leg.columns.end - leg.columns.start, 0)
        and every i in 0..j { legs[i].positions.end <= leg.positions.start }
    }
}

// `lines` has each line's columns, in reading order.
pub fn Track.new(lines: [Interval], direction: Direction, from: Origin) -> Track {
  claim result.legs.size == lines.size
  claim every index, leg in result.legs {
    leg.columns == lines[index] and leg.direction == direction
  }

  var legs = List<Leg>(), length = 0
  for columns in lines {
    legs.push(Leg { positions: Interval(length, length + columns.length()), columns, direction })
    length += columns.length()
  }

  Track { legs, growth: Growth(Interval(0, length), from) }
}

// Returns the index of the leg that has this position.
pub fn Track.leg_at(self, position: Int) -> Int {
  claim if result < @legs.size and position >= 0 { @legs[result].positions.has(position) }

  @legs.partition_point(leg => leg.positions.end <= position)
}

// The positions that a step shows, or else hides, on one side of the anchor.
pub data Change { positions: Interval, shows: Bool }

// Returns what changes before the anchor and after it, when a step goes from showing `before` to
// showing `after`.
pub fn changes(before: Interval, after: Interval) -> (Change, Change) {
  (
    Change { positions: between(before.start, after.start), shows: after.start < before.start },
    Change { positions: between(before.end, after.end), shows: after.end > before.end },
  )
}

fn between(a: Int, b: Int) -> Interval { Interval(min(a, b), max(a, b)) }
