// Why the stamps go from left to right, though a dot's may reach into the next section.

part of shapes

spec fn have_pieces_in_order(courses: [Course]) -> Bool {
  every j in 0..courses.size {
    not courses[j].piece.is_empty()
      and every i in 0..j { courses[i].piece.end <= courses[j].piece.start }
  }
}

// Says whether the stamp is a part of the section's share of one of the pieces.
spec fn is_stamp_of(stamp: Stamp, section: Section, courses: [Course]) -> Bool {
  stamp.rows == section.band
    and has_dots_of(stamp, section)
    and section.columns.has(stamp.columns.start)
    and (every x in stamp.columns.start..stamp.columns.end { stamp.shows(x, section.columns) })
    and any course in courses {
      course.piece.start <= stamp.columns.start < stamp.columns.end <= course.piece.end
    }
}

spec fn adds_stamps(before: [Stamp], after: [Stamp], section: Section, courses: [Course]) -> Bool {
  before.is_prefix_of(after) and every j in before.size..after.size {
    is_stamp_of(after[j], section, courses)
      and every i in before.size..j { after[i].columns.end <= after[j].columns.start }
  }
}

proof fn stays_in_order(
  before: [Stamp],
  after: [Stamp],
  line: [Section],
  index: Int,
  courses: [Course],
) {
  require 0 <= index < line.size, is_in_order(line), have_pieces_in_order(courses)
  require every course in courses { fits_line(course.piece, line) }
  require every stamp in before {
    any done in line[..index] { is_stamp_of(stamp, done, courses) }
  }

  require go_rightward(before), adds_stamps(before, after, line[index], courses)
  claim go_rightward(after)

  prove every j in before.size..after.size {
    every i in 0..before.size { before[i].columns.end <= after[j].columns.start }
  }
}
