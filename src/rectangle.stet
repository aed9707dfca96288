// Rectangles of the page.

import ./frame { Frame }
import ./interval { Interval }

// The pixels that are in both these columns and these rows.
pub data Rectangle { columns: Interval, rows: Interval }

pub fn Rectangle.empty() -> Rectangle {
  Rectangle { columns: Interval(0, 0), rows: Interval(0, 0) }
}

pub fn Rectangle.is_empty(self) -> Bool { @columns.is_empty() or @rows.is_empty() }

pub spec fn Rectangle.has(self, x: Int, y: Int) -> Bool {
  @columns.start <= x < @columns.end and @rows.start <= y < @rows.end
}

pub fn Rectangle.area(self) -> Int { @columns.length() * @rows.length() }

// Returns how many of the rectangle's pixels come before (x, y), counting row by row.
pub fn Rectangle.index(self, x: Int, y: Int) -> Int {
  (y - @rows.start) * (@columns.end - @columns.start) + (x - @columns.start)
}

pub fn Rectangle.cut_to(self, frame: Frame) -> Rectangle {
  Rectangle {
    columns: @columns.intersection(frame.columns()),
    rows: @rows.intersection(frame.rows()),
  }
}

pub fn Rectangle.overlaps(self, other: Rectangle) -> Bool {
  @columns.overlaps(other.columns) and @rows.overlaps(other.rows)
}

pub spec fn Rectangle.holds(self, other: Rectangle) -> Bool {
  other.is_empty()
    or (@columns.start <= other.columns.start
      and other.columns.end <= @columns.end
      and @rows.start <= other.rows.start
      and other.rows.end <= @rows.end)
}

// Returns the smallest rectangle that holds every pixel of both.
pub fn Rectangle.union(self, other: Rectangle) -> Rectangle {
  if @is_empty() { return other }
  if other.is_empty() { return self }
  Rectangle { columns: @columns.hull(other.columns), rows: @rows.hull(other.rows) }
}
