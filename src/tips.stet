// Gives a solid or wavy piece its flat, round or tapered ends.

import ./interval { Interval }
import ./outline { Curve, Outline }
import ./sections { Section }
import ./style { Ends }

// The shapes of a piece's left and right ends.
pub data Tips { head: Ends, tail: Ends }

// The span that holds an end's outermost column decides its shape, however far that runs.
pub fn Tips.new(piece: Interval, line: [Section]) -> Tips {
  Tips { head: ends_at(line, piece.start), tail: ends_at(line, piece.end - 1) }
}

fn ends_at(line: [Section], x: Int) -> Ends {
  line[line.partition_point(section => section.columns.end <= x)].style.ends
}

fn Tips.has(self, shape: Ends) -> Bool { @head == shape or @tail == shape }

// Returns how many columns at either end may differ from the piece's middle.
pub fn Tips.reach(self, thickness: u16) -> Int {
  max(end_length(@head, thickness), end_length(@tail, thickness))
}

// Returns how many columns at an end of a piece may differ from its middle.
fn end_length(ends: Ends, thickness: u16) -> Int {
  match ends {
    :flat => 0
    :round => Int(thickness)
    :tapered => 3 * Int(thickness)
  }
}

// Returns the bounds of `piece` on each side that has this shape, and those of `other` elsewhere.
fn Tips.bounds_for(self, shape: Ends, piece: Interval, other: Interval) -> Interval {
  Interval(
    if @head == shape { piece.start } else { other.start },
    if @tail == shape { piece.end } else { other.end },
  )
}

// Returns the part of a piece's outline that's in `columns`.
pub fn piece_outline(
  columns: Interval,
  curve: Curve,
  thickness: u16,
  piece: Interval,
  tips: Tips,
) -> Outline {
  taper_length = end_length(:tapered, thickness)
  out_of_reach = columns.widened(taper_length)
  path = tips.bounds_for(:round, piece, out_of_reach)
  room = if tips.has(:round) { piece.length() } else { path.length() }
  var shape = Outline(columns, curve, thickness, path, room)
  if tips.has(:tapered) {
    shape.taper(tips.bounds_for(:tapered, piece, out_of_reach), taper_length)
  }

  shape
}
