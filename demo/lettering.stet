// A tiny font of lines and arcs. It stands in for a real rasterizer, such as FreeType.

import underlines { Frame, Glyph }

// `x_height` is in pixels. `weight` is a stroke's width in tenths of that, and `slant` is how far a
// stem leans for each unit that it rises.
pub data Font { x_height: F64, weight: F64 = 1.6, slant: F64 = 0.0 }

pub data Bitmap { frame: Frame, coverage: List<u8> }

// Letters are measured in tenths of the x-height, up from the baseline.
data Point { x: F64, y: F64 }
data Letter { width: F64, strokes: List<List<Point>> }

pub fn Bitmap.glyph(self) -> Glyph { Glyph(@frame, @coverage) }

// Adds a bitmap for each letter of `text`, and returns the column where the text ends.
pub fn typeset(edit bitmaps: List<Bitmap>, text: Str, font: Font, left: Int, baseline: Int) -> Int {
  unit = font.x_height / 10.0
  bearing = font.weight / 2.0 + 1.0
  var x = F64(left)
  for character in text.chars {
    Letter { width, strokes } = letter(character)
    placed = strokes.map(stroke => stroke.map(point => Point {
      x: x + (bearing + point.x + (point.y - 5.0) * font.slant) * unit,
      y: F64(baseline) - (point.y + font.weight / 2.0) * unit,
    }))

    if not placed.is_empty() { bitmaps.push(rasterize(placed, font.weight / 2.0 * unit)) }
    x += (width + 2.0 * bearing) * unit
  }

  whole(x)
}

fn letter(character: Char) -> Letter {
  bowl = arc(5.0, 5.0, 5.0, 0.0, 360.0)
  match character {
    'a' => Letter { width: 10.0, strokes: [bowl, stem(10.0, 10.0, 0.0)] }
    'g' => Letter {
      width: 10.0,
      strokes: [bowl, stem(10.0, 10.0, -2.5), arc(5.0, -2.5, 5.0, 0.0, -145.0)],
    }
    'h' => Letter {
      width: 8.0,
      strokes: [stem(0.0, 16.0, 0.0), stem(8.0, 0.0, 6.0), arc(4.0, 6.0, 4.0, 0.0, 180.0)],
    }
    'j' => Letter {
      width: 1.0,
      strokes: [stem(1.0, 14.0, 14.5), stem(1.0, 10.0, -4.5), arc(-2.0, -4.5, 3.0, 0.0, -90.0)],
    }
    'l' => Letter { width: 1.0, strokes: [stem(0.5, 16.0, 0.0)] }
    'o' => Letter { width: 10.0, strokes: [bowl] }
    'p' => Letter { width: 10.0, strokes: [bowl, stem(0.0, 10.0, -7.5)] }
    'r' => Letter { width: 4.5, strokes: [stem(0.0, 10.0, 0.0), arc(4.5, 5.5, 4.5, 85.0, 180.0)] }
    't' => Letter { width: 5.0, strokes: [stem(2.5, 14.0, 0.0), line(0.0, 10.0, 5.0, 10.0)] }
    'y' => Letter { width: 9.0, strokes: [line(0.0, 10.0, 4.5, 0.0), line(9.0, 10.0, 1.1, -7.5)] }
    ' ' => Letter { width: 3.0, strokes: [] }
    else => panic("the demo's font only has the letters that it uses")
  }
}

fn line(x0: F64, y0: F64, x1: F64, y1: F64) -> List<Point> {
  [Point { x: x0, y: y0 }, Point { x: x1, y: y1 }]
}

fn stem(x: F64, from: F64, to: F64) -> List<Point> { line(x, from, x, to) }

// The angles are in degrees, counterclockwise from the right.
fn arc(x: F64, y: F64, radius: F64, from: F64, to: F64) -> List<Point> {
  List.filled_by(33, step => {
    angle = (from + (to - from) * F64(step) / 32.0).to_radians()
    Point { x: x + radius * angle.cos(), y: y + radius * angle.sin() }
  })
}

fn rasterize(strokes: [List<Point>], radius: F64) -> Bitmap {
  var low = strokes[0][0], high = low
  for point in strokes.flatten() {
    low = Point { x: min(low.x, point.x - radius - 1.0), y: min(low.y, point.y - radius - 1.0) }
    high = Point { x: max(high.x, point.x + radius + 2.0), y: max(high.y, point.y + radius + 2.0) }
  }

  frame = Frame(whole(low.x), whole(low.y), whole(high.x - low.x), whole(high.y - low.y))
  coverage = List.filled_by(frame.buffer_size(), at => {
    center = Point {
      x: F64(frame.left + at % frame.width) + 0.5,
      y: F64(frame.top + at / frame.width) + 0.5,
    }

    var nearest = F64.infinity()
    for stroke in strokes {
      for i in 1..stroke.size {
        nearest = min(nearest, distance(center, stroke[i - 1], stroke[i]))
      }
    }

    u8(((radius + 0.5 - nearest) * 255.0).to_int_clamped(0, 255))
  })

  Bitmap { frame, coverage }
}

// Returns the distance from `point` to the segment between a and b, which have to differ.
fn distance(point: Point, a: Point, b: Point) -> F64 {
  (dx, dy) = (b.x - a.x, b.y - a.y)
  along = (((point.x - a.x) * dx + (point.y - a.y) * dy) / (dx * dx + dy * dy)).clamp(0.0, 1.0)
  ((a.x + along * dx - point.x).powi(2) + (a.y + along * dy - point.y).powi(2)).sqrt()
}

fn whole(x: F64) -> Int {
  x.round().to_int() else panic("a letter's position is finite")
}
