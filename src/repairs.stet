// Makes the two sides of a join into one unbroken mark. There are four repairs, and each has to
// come after the one before.
//
// 1. The bend cures a wave that steps, whose sides would pass each other at different heights. It
//    moves the curve before the pen follows it, so that the line keeps its thickness.
// 2. The slide cures a round or tapered end that has narrowed the line away from the other side of
//    a step. How far it has to go depends on what the end has left of the bent line.
// 3. Closing gaps cures a thin line whose slices were pulled apart by a steep glide, a slide or a
//    taper. So it follows everything that moves a slice.
// 4. Carrying paint to the corner cures sides that still only meet in faint pixels. It goes by how
//    much of each pixel is covered, which isn't known until the outline is final.

part of courses

// Writes how much of each pixel the piece covers in these columns of the section, row by row.
pub fn Course.rasterize(self, section: Section, columns: Interval, edit coverage: [u8]) {
  run = @run_of(section)

  // The first slice's gap is measured from the column before, so that one is traced too.
  traced = Interval(columns.start - Int(@is_shaped_across(columns.start)), columns.end)
  var shape = @bent_outline(section, run, traced)
  @slide(edit shape, section, run)
  shape.close_gaps(@calm(section))
  shape.start_at(columns.start)
  shape.rasterize(edit coverage)
  @carry_to_corners(edit coverage, section, run, columns)
}

// Says whether the line is shaped as if it ran across the left edge of column x, which is within
// the piece or at one of its ends. A flat end is just a cut, so it is. A round or tapered end keeps
// its own shape, even if an inset puts it right at a join.
fn Course.is_shaped_across(self, x: Int) -> Bool {
  (x > @piece.start or @tips.head is :flat) and (x < @piece.end or @tips.tail is :flat)
}

// Bends the curve toward each step at the run's sides, as far as it stays in the run's rows.
fn Run.bend(self, edit curve: Curve, band_top: Int) {
  bends = @pulls(@left?.step?.after else 0, @right?.step?.before else 0)
  crest = @profile.crest(band_top)
  curve.bend(bends, crest, crest + 2 * @profile.swing())
}

// Slides the outline toward each step at the run's sides, if an end has narrowed the line there. It
// stays within what the line would cover if it didn't end.
fn Course.slide(self, edit shape: Outline, section: Section, run: Run) {
  slides = run.pulls(
    run.left.map(join => @slide_at(join, join.column)) else 0,
    run.right.map(join => @slide_at(join, join.column - 1)) else 0,
  )

  if slides.is_empty() { return }
  shape.slide(slides, @endless().bent_outline(section, run, shape.columns))
}

// Returns how far down column x, which is next to the join, has to slide to meet the other side.
fn Course.slide_at(self, join: Join, x: Int) -> Int {
  if join.step is none or not (@piece.start < join.column < @piece.end) { return 0 }
  column = Interval(x, x + 1)
  section = under(@line, column)[0]
  thickest = section.glide().map(glide => max(glide.from.thickness, glide.to.thickness))
  if not @narrows_at(join, thickest else section.style.thickness) { return 0 }

  run = @run_of(section)
  slice = if x < join.column { slices_per_column - 1 } else { 0 }
  height = join.height - section.band.start * units_per_row
  room = @endless().bent_outline(section, run, column)
  @bent_outline(section, run, column).slack(slice, height, room)
}

fn Course.endless(self) -> Course { Course { ..self, tips: Tips { head: :flat, tail: :flat } } }

// Returns pulls that move the run down by these distances at its left and right joins. Each fades
// out before the other join.
fn Run.pulls(self, at_left: Int, at_right: Int) -> List<Pull> {
  // The pen reaches half a thickness farther than the pull does.
  var length = (2 * join_reach - 1) * Int(@profile.thickness) * slices_per_column / 2
  if @left is some(start) and @right is some(end) {
    length = min(length, (end.column - start.column) * slices_per_column)
  }

  var pulls = List<Pull>()
  if at_left != 0 and @left is some(join) {
    to = join.column * slices_per_column
    pulls.push(Pull { from: to + length, to, distance: at_left })
  }

  if at_right != 0 and @right is some(join) {
    to = join.column * slices_per_column
    pulls.push(Pull { from: to - length, to, distance: at_right })
  }

  pulls
}

// If the first or the last of these columns is next to a join, carries its paint on to the corner
// where the two sides meet.
fn Course.carry_to_corners(
  self,
  edit coverage: [u8],
  section: Section,
  run: Run,
  columns: Interval,
) {
  width = columns.length()
  if run.left is some(join) and join.column == columns.start and @is_shaped_across(join.column) {
    carry_column(edit coverage, width, 0, join.corner() - section.band.start)
  }

  if run.right is some(join) and join.column == columns.end and @is_shaped_across(join.column) {
    carry_column(edit coverage, width, width - 1, join.corner() - section.band.start)
  }
}

fn carry_column(edit coverage: [u8], width: Int, x: Int, corner: Int) {
  var column = coverage.chunks(width).map(row => row[x])
  reach_corner(edit column, corner)
  for row, byte in column { coverage[row * width + x] = byte }
}
