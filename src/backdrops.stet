// Keeps the pixels that a sheet is painted over, so that the paint can be taken off again.

part of stamps

// There's a patch for each stamp, which holds the stamp's part of one frame, row by row. So every
// call has to be given the sheet and the frame that the backdrop was made for.
pub type Backdrop { patches: List<List<u32>> }

pub fn Backdrop.new(sheet: Sheet, frame: Frame) -> Backdrop {
  Backdrop { patches: sheet.stamps.map(stamp => List.filled(stamp.part_in(frame).area(), u32(0))) }
}

fn Stamp.part_in(self, frame: Frame) -> Rectangle {
  Rectangle { columns: @columns, rows: @rows }.cut_to(frame)
}

// Saves the pixels that painting `window` would be blended over.
pub fn Backdrop.save(edit self, sheet: Sheet, pixels: [u32], frame: Frame, window: Interval) {
  proved require go_rightward(sheet.stamps)
  claim every at, pixel in pixels {
    @saved(sheet, frame, at)
      == if sheet.shows(window, frame, at) {
        some(pixel)
      } else {
        (old self).saved(sheet, frame, at)
      }
  }

  reached = sheet.reached_by(window)
  for index in reached.start..reached.end {
    invariant every at, pixel in pixels {
      is_done = sheet.stamp_at(frame, at) is some(own) and own < index
      @saved(sheet, frame, at)
        == if is_done and sheet.shows(window, frame, at) {
          some(pixel)
        } else {
          (old self).saved(sheet, frame, at)
        }
    }

    stamp = sheet.stamps[index]
    columns = stamp.columns_in(window).intersection(frame.columns())
    if columns.is_empty() { continue }
    save_patch(edit @patches[index], stamp.part_in(frame), pixels, frame, columns)
  }
}

fn save_patch(edit patch: [u32], part: Rectangle, pixels: [u32], frame: Frame, columns: Interval) {
  proved require frame.left
    <= part.columns.start
    <= columns.start
    < columns.end
    <= part.columns.end
    <= frame.left + frame.width
  proved require frame.top <= part.rows.start, part.rows.end <= frame.top + frame.height
  claim has_saved(old patch, patch, part, pixels, frame, columns, part.rows)

  for y in part.rows.start..part.rows.end {
    invariant has_saved(
      old patch,
      patch,
      part,
      pixels,
      frame,
      columns,
      Interval(part.rows.start, y),
    )

    // One run of the buffer is copied to one run of the patch, which holds no other row.
    proof row_is_contiguous(frame, columns, y)
    proof places_are_contiguous(part, columns, y)
    row = pixels[frame.index(columns.start, y)..frame.index(columns.end, y)]
    patch[part.index(columns.start, y)..part.index(columns.end, y)].copy_from(row)
  }
}

// Puts back what was saved of each pixel that painting `window` leaves a mark on. The others may
// have been changed since, so they're left alone.
pub simd fn Backdrop.restore(
  self,
  sheet: Sheet,
  edit pixels: [u32],
  frame: Frame,
  window: Interval,
) {
  proved require go_rightward(sheet.stamps)
  claim every at, pixel in pixels {
    if sheet.shows(window, frame, at) and sheet.over(frame, at, 0) != 0 {
      @saved(sheet, frame, at) == pixel
    } else {
      pixel == (old pixels)[at]
    }
  }

  reached = sheet.reached_by(window)
  for index in reached.start..reached.end {
    invariant every at, pixel in pixels {
      is_done = sheet.stamp_at(frame, at) is some(own) and own < index
      if is_done and sheet.shows(window, frame, at) and sheet.over(frame, at, 0) != 0 {
        @saved(sheet, frame, at) == pixel
      } else {
        pixel == (old pixels)[at]
      }
    }

    stamp = sheet.stamps[index]
    columns = stamp.columns_in(window).intersection(frame.columns())
    if columns.is_empty() { continue }
    restore_patch(@patches[index], stamp, sheet.coverage, edit pixels, frame, columns)
  }
}

inline fn restore_patch(
  patch: [u32],
  stamp: Stamp,
  coverage: [u8],
  edit pixels: [u32],
  frame: Frame,
  columns: Interval,
) {
  proved require max(frame.left, stamp.columns.start)
    <= columns.start
    < columns.end
    <= min(frame.left + frame.width, stamp.columns.end)
  claim has_restored(
    old pixels,
    pixels,
    patch,
    stamp,
    coverage,
    frame,
    columns,
    stamp.part_in(frame).rows,
  )

  part = stamp.part_in(frame)
  for y in part.rows.start..part.rows.end {
    invariant has_restored(
      old pixels,
      pixels,
      patch,
      stamp,
      coverage,
      frame,
      columns,
      Interval(part.rows.start, y),
    )

    proof row_is_contiguous(frame, columns, y)
    proof places_are_contiguous(part, columns, y)
    saved = patch[part.index(columns.start, y)..part.index(columns.end, y)]
    edit row = pixels[frame.index(columns.start, y)..frame.index(columns.end, y)]
    restore_row(edit row, saved, stamp, coverage, columns.start, y)
  }
}

// The row starts at the pixel (x, y).
inline fn restore_row(edit row: [u32], saved: [u32], stamp: Stamp, coverage: [u8], x: Int, y: Int) {
  require saved.size == row.size
  claim has_restored_row(old row, row, saved, stamp, coverage, x, y, row.size)

  source = stamp.color.pixel()
  tile = stamp.tile else {
    if leaves_mark(source, 255) { row.copy_from(saved) }
    return
  }

  width = tile.columns.length()
  mask = coverage[tile.offset + (y - stamp.rows.start) * width..]
  var done = 0, from = (x - tile.columns.start).floor_mod(width)
  while done < row.size {
    invariant 0 <= done <= row.size,
      0 <= from < width,
      done == row.size or from == tile.place_of(x + done)

    // The repeats before this one have been restored.
    invariant has_restored_row(old row, row, saved, stamp, coverage, x, y, done)

    proof tile_repeats(tile, x + done)
    count = min(width - from, row.size - done)
    restore_masked(
      edit row[done..done + count],
      saved[done..done + count],
      source,
      mask[from..from + count],
    )
    prove every k in done..done + count {
      stamp.over(coverage, x + k, y, 0) == blend(source, mask[from + k - done], 0)
    }

    done += count
    from = 0
  }
}

inline fn restore_masked(edit row: [u32], saved: [u32], source: u32, mask: [u8]) {
  require saved.size == row.size, mask.size == row.size
  claim every k, pixel in row {
    pixel == if leaves_mark(source, mask[k]) { saved[k] } else { (old row)[k] }
  }

  for k in 0..row.size {
    row[k] = if leaves_mark(source, mask[k]) { saved[k] } else { row[k] }
  }
}
