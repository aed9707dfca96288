const black = Color(0, 0, 0)
const everywhere = Interval(-100, 100)

fn alphas(sheet: Sheet, frame: Frame, window: Interval) -> List<u32> {
  var pixels = List.filled(frame.buffer_size(), u32(0))
  sheet.paint(edit pixels, frame, window)
  pixels.map(pixel => pixel >> 24)
}

fn tiled_sheet() -> Sheet {
  var sheet = Sheet()
  tile = sheet.add_tile(Interval(2, 5), 2, (edit mask) => mask.copy_from([1, 2, 3, 4, 5, 6]))
  sheet.add(Stamp { columns: Interval(-2, 6), rows: Interval(0, 2), color: black, tile })
  sheet
}

test "a tile repeats in both directions, as far as its stamp goes" {
  expect alphas(tiled_sheet(), Frame(-3, 0, 10, 1), everywhere) == [0, 3, 1, 2, 3, 1, 2, 3, 1, 0]
}

test "a frame or a window cuts a tile without moving it" {
  expect alphas(tiled_sheet(), Frame(3, 1, 2, 2), everywhere) == [5, 6, 0, 0]
  expect alphas(tiled_sheet(), Frame(2, 1, 4, 1), Interval(3, 5)) == [0, 5, 6, 0]
}

test "the padding between rows is left alone" {
  var sheet = Sheet()
  sheet.add(Stamp { columns: everywhere, rows: everywhere, color: black, tile: none })
  frame = Frame { left: 0, top: 0, width: 2, height: 2, stride: 3 }
  expect alphas(sheet, frame, everywhere) == [255, 255, 0, 255, 255]
}
