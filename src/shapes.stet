// Turns the pieces of a line into stamps.

import ./interval { Interval }
import ./sections { Section }
import ./stamps { Sheet, Stamp }

// Both lists go from left to right.
pub fn sheet_for(line: [Section], pieces: [Interval]) -> Sheet {
  var sheet = Sheet()
  for section in line {
    rest = pieces[pieces.partition_point(piece => piece.end <= section.columns.start)..]
    crossing = rest[..rest.partition_point(piece => piece.start < section.columns.end)]
    add_solid(edit sheet, section, crossing)
  }

  sheet
}

fn add_solid(edit sheet: Sheet, section: Section, pieces: [Interval]) {
  for piece in pieces {
    columns = piece.intersection(section.columns)
    sheet.add(Stamp { columns, rows: section.band, color: section.style.color, tile: none })
  }
}
