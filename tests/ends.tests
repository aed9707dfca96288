import underlines { Ends, Frame, Style, Underline }
import ./pictures { block, drawn, picture, span }

const thick = Style { offset: 0, thickness: 4, clearance: 1 }

test "round ends face a gap as well as the outside" {
  line = Underline([block(10, 0, 1, 4)], [span(0, 21, thick)])
  expect picture(line, Frame(0, 0, 21, 4)) == """
    39#####93...39#####93
    9#######9...9#######9
    9#######9...9#######9
    39#####93...39#####93
    """
}

test "tapered ends come to a point" {
  line = Underline([], [span(0, 28, Style { ..thick, ends: :tapered })])
  expect picture(line, Frame(0, 0, 28, 4)) == """
    ...124678999####999876421...
    2579####################9752
    2579####################9752
    ...124678999####999876421...
    """
}
