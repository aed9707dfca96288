import underlines { Ends, Frame, Style, Underline, Wave }
import ./helpers/builders { block, span }
import ./helpers/pictures { drawn, picture }

const thick = Style { offset: 0, thickness: 4, clearance: 1 }

test "round ends face a gap as well as the outside" {
  line = Underline([block(10, 0, 1, 4)], [span(0, 21, thick)])
  expect picture(line, Frame(0, 0, 21, 4)) == """
    39#####93...39#####93
    9#######9...9#######9
    9#######9...9#######9
    39#####93...39#####93
    """
}

test "tapered ends come to a point" {
  line = Underline([], [span(0, 28, Style { ..thick, ends: :tapered })])
  expect picture(line, Frame(0, 0, 28, 4)) == """
    ...124678999####999876421...
    2579####################9752
    2579####################9752
    ...124678999####999876421...
    """
}

const flat = Style { offset: 0, thickness: 6, clearance: 0, ends: :flat }
const tapered = Style { ..flat, ends: :tapered }

fn is_fully_painted(line: Underline, frame: Frame) -> Bool {
  drawn(line, frame).all(pixel => pixel == 0xff00_0000)
}

test "a flat end has no notch just before a tapered span" {
  line = Underline([], [span(0, 2, flat), span(2, 60, tapered)])
  expect is_fully_painted(line, Frame(0, 0, 42, 6))
  tail = Frame(42, 0, 18, 6)
  expect drawn(line, tail) == drawn(Underline([], [span(0, 60, tapered)]), tail)
}

test "a tapered end runs on into a flat span" {
  line = Underline([], [span(0, 4, tapered), span(4, 60, flat)])
  head = Frame(0, 0, 18, 6)
  expect drawn(line, head) == drawn(Underline([], [span(0, 60, tapered)]), head)
  expect is_fully_painted(line, Frame(18, 0, 42, 6))
}

test "a wave's end keeps its shape past a join, and through a glide" {
  (outer, inner) = (each(Ends.all), each(Ends.all))
  light = Style { ..thick, pattern: :wavy(Wave { amplitude: 2, wavelength: 9 }), ends: outer }
  heavy = Style { ..light, thickness: 6 }
  alike = [span(0, 2, light), span(2, 58, heavy), span(58, 60, light)]
  mixed = [alike[0], span(2, 58, Style { ..heavy, ends: inner }), alike[2]]
  frame = Frame(0, 0, 60, 10)
  expect drawn(Underline([], mixed), frame) == drawn(Underline([], alike), frame)
}

test "a round end is squeezed into a short piece, and leaves its flat end whole" {
  line = Underline([], [span(0, 1, thick), span(1, 2, Style { ..thick, ends: :flat })])
  head = Frame(0, 0, 1, 4)
  expect drawn(line, head) == drawn(Underline([], [span(0, 2, thick)]), head)
  expect is_fully_painted(line, Frame(1, 0, 1, 4))
}

test "a taper and a round end leave paint in each column of a short, thick piece" {
  widest = Style { ..tapered, thickness: 65_535 }
  line = Underline([], [span(0, 1, widest), span(1, 3, Style { ..widest, ends: :round })])
  expect drawn(line, Frame(0, 32_767, 3, 1)).all(pixel => pixel >> 24 >= 64)
}
