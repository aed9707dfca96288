// Generates links, and works out what they show one column at a time.

import random { Rng }
import underlines {
  Direction, Frame, Glyph, Interval, Link, LinkAnchor, Rectangle, RefusedLine, Span,
}
import ./plain_layout
import ./scenes { Bitmap, Scene }

pub data Passage {
  bitmaps: List<Bitmap>,
  lines: List<List<Span>>,
  direction: Direction,
  from: LinkAnchor,
}

// Each line is a scene, in any order down the page. They're `leading` rows apart, which is near
// enough for one's ink to cut another. At 25 or more, no two boxes overlap.
pub fn Passage.new(edit rng: Rng, leading: Int) -> Passage {
  var bitmaps = List<Bitmap>(), lines = List<List<Span>>(), rows = [0, 1, 2, 3]
  if rng.chance(0.3) { rng.shuffle(edit rows) }
  for row in rows[..rng.between(1, 4)] {
    if rng.chance(0.15) { lines.push([]) }
    var scene = if rng.chance(0.25) {
      Scene.with_changing_wave(edit rng)
    } else {
      Scene(edit rng, if rng.chance(0.05) { :large } else { :small })
    }

    for edit bitmap in scene.bitmaps { bitmap.frame.top += row * leading }
    for edit span in scene.spans {
      span.baseline += row * leading
      if rng.chance(0.7) { span.style.color.alpha = u8(rng.below(256)) }
    }

    bitmaps.extend(scene.bitmaps)
    lines.push(scene.spans)
  }

  Passage {
    bitmaps,
    lines,
    direction: Direction.all[rng.below(2)],
    from: LinkAnchor.all[rng.below(3)],
  }
}

pub fn Passage.link(self) -> Link {
  Link(@bitmaps.map(bitmap => Glyph(bitmap.frame, bitmap.coverage)), @lines, @direction, @from)
}

// Returns one line, alone among all the glyphs.
pub fn Passage.scene(self, line: Int) -> Scene { Scene { bitmaps: @bitmaps, spans: @lines[line] } }

// Returns a frame that holds every line.
pub fn Passage.page(self) -> Frame {
  spans = @lines.flatten()
  left = (spans.map(span => span.left).min() else 0) - 3
  right = (spans.map(span => span.right).max() else 0) + 3
  Frame(left, -4, right - left, (spans.map(span => span.baseline).max() else 0) + 28)
}

fn around(numbers: [Int]) -> Interval {
  Interval(numbers.min() else 0, (numbers.max() else -1) + 1)
}

fn box_of(spans: [Span]) -> Rectangle {
  nonempty = spans.filter(span => span.left < span.right)
  Rectangle {
    columns: around(nonempty.flat_map(span => [span.left, span.right - 1])),
    rows: around(nonempty.flat_map(plain_layout.rows_of)),
  }
}

fn common(a: Interval, b: Interval) -> Interval {
  around(List.filled_by(a.end - a.start, k => a.start + k).filter(at => b.start <= at < b.end))
}

pub fn Passage.refusal(self) -> RefusedLine? {
  for line, spans in @lines {
    for index, span in spans {
      if span.right < span.left or spans[..index].any(other => span.left < other.right) {
        return RefusedLine { line, fault: :misplaced_span(index) }
      }
    }

    box = box_of(spans)
    for other in @lines[..line].map(box_of) {
      if common(box.columns, other.columns).length() * common(box.rows, other.rows).length() > 0 {
        return RefusedLine { line, fault: :overlap }
      }
    }
  }

  none
}

// A column of the track. `draws` has the columns that show when it does: itself, the whole of a dot
// that starts there, or none. It's the `rank`th from the anchor, on a side that's `side_length`
// long.
pub data Stop { line: Int, draws: List<Int>, is_later: Bool, rank: Int, side_length: Int }

pub fn Stop.shows_at(self, progress: F64) -> Bool {
  F64(@rank) - 0.5 <= progress.clamp(0.0, 1.0) * F64(@side_length)
}

// Returns what each column from a line's first piece to its last draws.
fn draws_by_column(scene: Scene) -> List<List<Int>> {
  if scene.spans.is_empty() { return [] }
  (pieces, dots) = (plain_layout.pieces(scene), plain_layout.dots(scene))
  whole = around(pieces.flat_map(((start, end)) => [start, end - 1]))
  List.filled_by(whole.length(), k => {
    x = whole.start + k
    if not pieces.any(((start, end)) => start <= x < end) { return List<Int>() }
    if scene.span_at(x)?.style.pattern is not some(:dotted(_)) { return [x] }
    dot = dots.first_where(dot => dot.left == x) else return []
    List.filled_by(dot.right - dot.left, across => x + across)
  })
}

pub fn Passage.track(self) -> List<Stop> {
  var columns = List<(Int, List<Int>)>()
  for line in 0..@lines.size {
    var own = draws_by_column(@scene(line))
    if @direction is :right_to_left { own.reverse() }
    for draws in own { columns.push((line, draws)) }
  }

  later = match @from {
    :start => columns.size
    :middle => columns.size.ceil_div(2)
    :end => 0
  }

  earlier = columns.size - later
  List.filled_by(columns.size, at => {
    (line, draws) = columns[at]
    if at < earlier {
      Stop { line, draws, is_later: false, rank: earlier - at, side_length: earlier }
    } else {
      Stop { line, draws, is_later: true, rank: at - earlier + 1, side_length: later }
    }
  })
}

// Returns the rectangles of a step that shows or hides these stops.
pub fn Passage.rectangles(self, stops: [Stop], frame: Frame) -> List<Rectangle> {
  stops.chunks_by(stop => (stop.line, stop.is_later)).filter_map(run => {
    columns = common(around(run.flat_map(stop => stop.draws)), frame.columns())
    rows = common(box_of(@lines[run[0].line]).rows, frame.rows())
    if columns.is_empty() or rows.is_empty() { none } else { some(Rectangle { columns, rows }) }
  })
}
