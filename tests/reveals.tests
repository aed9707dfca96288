import underlines { Anchor, Frame, Reveal, ShortBuffer, Style, Underline }
import ./helpers/builders { block, dotted, span }
import ./helpers/pictures { blank, cropped, sketch }

const row = Frame(0, 0, 12, 1)

fn line_with_gap() -> Underline {
  style = Style { offset: 0, thickness: 1, clearance: 0, ends: :flat }
  Underline([block(4, 0, 1, 1)], [span(0, 12, style)])
}

fn stages(from: Anchor, steps: [F64]) -> List<Text> {
  var pixels = [u32(0); 12], animation = Reveal(line_with_gap(), from)
  steps.map(progress => {
    animation.advance(edit pixels, row, progress)
    sketch(pixels, row)
  })
}

test "a line grows from either side, or from its center" {
  expect stages(:left, [0.0, 0.5, 1.0]) == ["............", "####.#......", "####.#######"]
  expect stages(:right, [0.0, 0.5, 1.0]) == ["............", "......######", "####.#######"]
  expect stages(:center, [0.0, 0.5, 1.0]) == ["............", "...#.####...", "####.#######"]
}

test "the middle column of an odd length belongs to the right half" {
  style = Style { offset: 0, thickness: 1, clearance: 0, ends: :flat }
  var pixels = [u32(0); 12], animation = Reveal(Underline([], [span(0, 11, style)]), :center)
  animation.advance(edit pixels, row, 0.2)
  expect sketch(pixels, row) == "....##......"
}

test "progress is a share of the columns from the first piece to the last, to the nearest" {
  // The ink leaves the columns from 4 to 11.
  style = Style { offset: 0, thickness: 1, clearance: 0, ends: :flat }
  line = Underline([block(-20, 0, 24, 1)], [span(-20, 12, style)])
  (from, expected) = each(
    (Anchor.left, "....###....."),
    (Anchor.center, ".......##..."),
    (Anchor.right, ".........###"),
  )
  var pixels = [u32(0); 12], animation = Reveal(line, from)
  animation.advance(edit pixels, row, 0.35)
  expect sketch(pixels, row) == expected
}

test "from the right, a dot shows once its leftmost column does, and then stays" {
  (line, frame) = (Underline([], [span(0, 40, dotted)]), Frame(0, 0, 40, 8))
  var pixels = blank(frame), animation = Reveal(line, :right)
  for (progress, start) in [(0.075, 40), (0.1, 36), (0.225, 36), (0.25, 30), (0.1, 30)] {
    animation.advance(edit pixels, frame, progress)
    expect pixels == cropped(line, frame, start, 40)
  }

  expect sketch(pixels, frame).lines()[3] == "..............................9##9..9##9"
}

test "progress may overshoot, and going back erases nothing" {
  expect stages(:left, [-F64.infinity(), 0.25, 0.1, F64.infinity()])
    == ["............", "###.........", "###.........", "####.#######"]
}

test "a stage that's refused isn't lost" {
  var pixels = [u32(0); 12], animation = Reveal(line_with_gap())
  expect animation.advance(edit pixels[..11], row, 0.5) fails ShortBuffer { .. }
  animation.advance(edit pixels, row, 1.0)
  expect sketch(pixels, row) == "####.#######"
}

test "a line with no pieces reveals nothing" {
  var pixels = [u32(0); 12], animation = Reveal(Underline([], []))
  animation.advance(edit pixels, row, 1.0)
  expect sketch(pixels, row) == "............"
}
