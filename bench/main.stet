// Times laying out, drawing, revealing and hovering over a large link, and a very long one.

import underlines { Dots, Frame, Hover, Link, Reveal, Span, Style, Underline, Wave }
import extra/timing
import /demo/lettering { Bitmap, Font }

const solid = Style { offset: 6, thickness: 5, clearance: 4, min_length: 12 }

const styles = [
  ("solid", solid),
  ("tapered", Style { ..solid, ends: :tapered }),
  ("dotted", Style { ..solid, pattern: :dotted(Dots { gap: 4 }) }),
  ("wavy", Style { ..solid, pattern: :wavy(Wave { amplitude: 4, wavelength: 28 }) }),
]

const hover_stages = 12

fn main() {
  for repeats in [1, 100] { time_link("jolly typography".repeat(repeats)) }
}

fn time_link(text: Str) {
  var bitmaps = List<Bitmap>()
  right = lettering.typeset(edit bitmaps, text, Font { x_height: 36.0 }, 0, 0)
  glyphs = bitmaps.map(bitmap => bitmap.glyph())
  frame = Frame(0, 0, right, 20)
  var pixels = List.filled(frame.buffer_size(), u32(0))

  report = timing.run(timing.Options { time_per_case: 200ms }, (edit bench) => {
    for (name, style) in styles {
      span = Span { left: 0, right, baseline: 0, style }
      bench.time(
        "{name}: lay out",
        timing.inputs([span]),
        given => Underline(glyphs, [given]).pieces.size,
      )

      lines = timing.inputs([Underline(glyphs, [span])])
      bench.time("{name}: draw", lines, line => {
        line.draw(edit pixels, frame)
        pixels[0]
      })

      bench.time("{name}: whole reveal", lines, line => {
        var animation = Reveal(line)
        for stage in 1..=hover_stages {
          animation.advance(edit pixels, frame, F64(stage) / F64(hover_stages))
        }

        pixels[0]
      })

      bench.time("{name}: hover in and out", timing.inputs([Link(glyphs, [[span]])]), link => {
        var hover = Hover(link, frame), count = 0
        for stage in 1..=2 * hover_stages {
          progress = 1.0 - F64((stage - hover_stages).abs()) / F64(hover_stages)
          count += hover.step(edit pixels, progress).size
        }

        count
      })
    }
  })

  Console.print("{glyphs.size} glyphs, {right} pixels wide\n{report.text()}")
}
