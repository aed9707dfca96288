// Keeps the pixels that a sheet is painted over, so that the paint can be taken off again.

part of stamps

// There's a patch for each stamp, which holds the stamp's part of one frame, row by row. So every
// call has to be given the sheet and the frame that the backdrop was made for.
pub type Backdrop { patches: List<List<u32>> }

pub fn Backdrop.new(sheet: Sheet, frame: Frame) -> Backdrop {
  Backdrop { patches: sheet.stamps.map(stamp => List.filled(stamp.part_in(frame).area(), u32(0))) }
}

fn Stamp.part_in(self, frame: Frame) -> Rectangle {
  Rectangle { columns: @columns, rows: @rows }.cut_to(frame)
}

// Saves the pixels that painting `window` would be blended over.
pub fn Backdrop.save(edit self, sheet: Sheet, pixels: [u32], frame: Frame, window: Interval) {
  reached = sheet.reached_by(window)
  for index in reached.start..reached.end {
    stamp = sheet.stamps[index]
    columns = stamp.columns_in(window).intersection(frame.columns())
    if columns.is_empty() { continue }
    save_patch(edit @patches[index], stamp.part_in(frame), pixels, frame, columns)
  }
}

fn save_patch(edit patch: [u32], part: Rectangle, pixels: [u32], frame: Frame, columns: Interval) {
  for y in part.rows.start..part.rows.end {
    row = pixels[frame.index(columns.start, y)..frame.index(columns.end, y)]
    patch[part.index(columns.start, y)..part.index(columns.end, y)].copy_from(row)
  }
}

// Puts back what was saved of each pixel that painting `window` leaves a mark on. The others may
// have been changed since, so they're left alone.
pub simd fn Backdrop.restore(
  self,
  sheet: Sheet,
  edit pixels: [u32],
  frame: Frame,
  window: Interval,
) {
  reached = sheet.reached_by(window)
  for index in reached.start..reached.end {
    stamp = sheet.stamps[index]
    columns = stamp.columns_in(window).intersection(frame.columns())
    if columns.is_empty() { continue }
    restore_patch(@patches[index], stamp, sheet.coverage, edit pixels, frame, columns)
  }
}

inline fn restore_patch(
  patch: [u32],
  stamp: Stamp,
  coverage: [u8],
  edit pixels: [u32],
  frame: Frame,
  columns: Interval,
) {
  part = stamp.part_in(frame)
  for y in part.rows.start..part.rows.end {
    saved = patch[part.index(columns.start, y)..part.index(columns.end, y)]
    edit row = pixels[frame.index(columns.start, y)..frame.index(columns.end, y)]
    restore_row(edit row, saved, stamp, coverage, columns.start, y)
  }
}

// The row starts at the pixel (x, y).
inline fn restore_row(edit row: [u32], saved: [u32], stamp: Stamp, coverage: [u8], x: Int, y: Int) {
  require saved.size == row.size

  source = stamp.color.pixel()
  tile = stamp.tile else {
    if leaves_mark(source, 255) { row.copy_from(saved) }
    return
  }

  width = tile.columns.length()
  mask = coverage[tile.offset + (y - stamp.rows.start) * width..]
  var done = 0, from = (x - tile.columns.start).floor_mod(width)
  while done < row.size {
    count = min(width - from, row.size - done)
    restore_masked(
      edit row[done..done + count],
      saved[done..done + count],
      source,
      mask[from..from + count],
    )
    done += count
    from = 0
  }
}

inline fn restore_masked(edit row: [u32], saved: [u32], source: u32, mask: [u8]) {
  require saved.size == row.size, mask.size == row.size

  for k in 0..row.size {
    row[k] = if leaves_mark(source, mask[k]) { saved[k] } else { row[k] }
  }
}
