import underlines { Ends, Frame, Style, Underline }
import ./pictures { block, drawn, picture, span }

const thick = Style { offset: 0, thickness: 4, clearance: 1 }

test "round ends face a gap as well as the outside" {
  line = Underline([block(10, 0, 1, 4)], [span(0, 21, thick)])
  expect picture(line, Frame(0, 0, 21, 4)) == """
    39#####93...39#####93
    9#######9...9#######9
    9#######9...9#######9
    39#####93...39#####93
    """
}

test "tapered ends come to a point" {
  line = Underline([], [span(0, 28, Style { ..thick, ends: :tapered })])
  expect picture(line, Frame(0, 0, 28, 4)) == """
    ...124678999####999876421...
    2579####################9752
    2579####################9752
    ...124678999####999876421...
    """
}

const flat = Style { offset: 0, thickness: 6, clearance: 0, ends: :flat }
const tapered = Style { ..flat, ends: :tapered }

fn is_fully_painted(line: Underline, frame: Frame) -> Bool {
  drawn(line, frame).all(pixel => pixel == 0xff00_0000)
}

test "a flat end has no notch just before a tapered span" {
  line = Underline([], [span(0, 2, flat), span(2, 60, tapered)])
  expect is_fully_painted(line, Frame(0, 0, 42, 6))
  tail = Frame(42, 0, 18, 6)
  expect drawn(line, tail) == drawn(Underline([], [span(0, 60, tapered)]), tail)
}

test "a tapered end runs on into a flat span" {
  line = Underline([], [span(0, 4, tapered), span(4, 60, flat)])
  head = Frame(0, 0, 18, 6)
  expect drawn(line, head) == drawn(Underline([], [span(0, 60, tapered)]), head)
  expect is_fully_painted(line, Frame(18, 0, 42, 6))
}
