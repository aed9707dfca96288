// Where the dots of a dotted line are. They stay on one grid, so a gap never moves its neighbors.

import ./interval { Interval }

// The first dot starts at the column `origin`, and another starts every `pitch` columns after it.
pub data Grid { origin: Int, diameter: Int, pitch: Int } where 1 <= diameter <= pitch

pub spec fn Grid.is_start(self, x: Int) -> Bool {
  x >= @origin and (x - @origin).floor_mod(@pitch) == 0
}

// Says whether column x belongs to a dot that starts in `window`, or to the gap after one.
pub spec fn Grid.dot_starts_in(self, x: Int, window: Interval) -> Bool {
  x >= @origin and window.start <= x - (x - @origin).floor_mod(@pitch) < window.end
}

// So a window shows either all of a dot's columns or none of them.
pub proof fn no_window_cuts_a_dot(grid: Grid, start: Int, window: Interval) {
  require grid.is_start(start)
  claim every x in start..start + grid.diameter {
    grid.dot_starts_in(x, window) == window.has(start)
  }
}

// Returns the first column from x on where a dot starts.
fn Grid.next_start(self, x: Int) -> Int {
  claim @is_start(result) and x <= result and (result < x + @pitch or result == @origin)

  max(x + (@origin - x).floor_mod(@pitch), @origin)
}

// Returns where the first dot starts that doesn't fit before the column `end`.
pub fn Grid.first_cut_off(self, end: Int) -> Int { @next_start(end - @diameter + 1) }

// Shrinks `room` to reach from its first whole dot to its last. It's empty if no dot fits.
pub fn Grid.whole_dots(self, room: Interval) -> Interval {
  claim room.start <= result.start
  claim result.is_empty() or result.end <= room.end
  claim result.is_empty() or (@is_start(result.start) and @is_start(result.end - @diameter))

  // No dot that fits is left out.
  claim every x: Int {
    if @is_start(x) and room.start <= x and x + @diameter <= room.end {
      result.start <= x and x + @diameter <= result.end
    }
  }

  Interval(@next_start(room.start), @first_cut_off(room.end) - @pitch + @diameter)
}

// Returns the columns of the dots that start in `window`, each with the gap after it.
pub fn Grid.starting_in(self, window: Interval) -> Interval {
  claim @is_start(result.start) and @is_start(result.end)
  claim every x: Int {
    if @is_start(x) { result.has(x) == window.has(x) }
  }

  claim every x: Int { result.has(x) == @dot_starts_in(x, window) }

  Interval(@next_start(window.start), @next_start(window.end))
}
