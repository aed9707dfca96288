// Underlines a link in DejaVu Sans at 64 pixels, whose round letters dip a row below the baseline.

import underlines { Frame, Span, Style, Wave }
import ./helpers/builders { span }
import ./helpers/measures { piece_bounds }
import ./helpers/scenes { Bitmap, Scene }

// fonts/render.c made this, and describes it.
const font: [u8] = embed "fonts/dejavu_sans_64.txt"

const link = "Explore our typography guide"

fn typeset(text: Str, style: Style) -> Scene {
  source = font.utf8() else panic("the font is text")
  var bitmaps = List<Bitmap>(), pen = 0
  for code in text.bytes {
    letter = source.split_text("\n\n").first_where(entry => entry.starts_with("{code} "))
      else panic("the font lacks a letter")
    lines = letter.lines()
    [_, left, top, advance] = lines[0].words().filter_map(word => word.to_int())
      else panic("a letter starts with four numbers")
    rows = lines[1..]
    frame = Frame(pen + left, top, rows.first()?.size else 0, rows.size)
    coverage = rows.flat_map(row => row.bytes.map(mark => u8(Int(mark == '#'))))
    bitmaps.push(Bitmap { frame, coverage })
    pen += advance
  }

  Scene { bitmaps, spans: [Span { left: 0, right: pen, baseline: 0, style }] }
}

fn piece_count(text: Str, offset: Int, clearance: u16, min_length: Int = 0) -> Int {
  typeset(text, Style { offset, thickness: 3, clearance, min_length }).underline().pieces.size
}

test "round letters open gaps if the clearance is as large as the offset" {
  expect piece_count(link, offset: 6, clearance: 4) == 8
  expect piece_count(link, offset: 4, clearance: 4) == 17

  // The last of those is a sliver after the final e.
  expect piece_count(link, offset: 4, clearance: 4, min_length: 8) == 16
}

test "letters on the baseline open no gaps once the offset allows for their dip" {
  clearance = u16(each(0..=8))
  expect piece_count("Elixir", offset: clearance, clearance) == 1
  expect piece_count("our idea", offset: clearance, clearance) > 1
  expect piece_count("our idea", offset: clearance + 1, clearance) == 1
}

test "a wave has no gap where a small font changes to a large one" {
  wave = Wave { amplitude: 3, wavelength: 28 }
  large = Style { pattern: :wavy(wave), offset: 6, thickness: 3, clearance: 4 }
  var scene = typeset("{each("Eadehilortux".char_list())}ur idea", large)
  right = scene.spans[0].right
  expect piece_bounds(scene.underline()) == [(0, right)]

  // An offset of 3 is enough for a clearance of 2, and needn't allow for the larger one.
  small = Style { ..large, offset: each(3, 5), thickness: 2, clearance: 2 }
  scene.spans = [span(-40, 0, small), span(0, right, large)]
  expect piece_bounds(scene.underline()) == [(-40, right)]
}
