# underlines

A Stet package that draws solid, dotted and wavy underlines, and leaves tidy gaps where letters cross them. You give it positioned glyph bitmaps and a style for each span of a run, and it blends the line into your own pixel buffer, all at once or a little at a time. It uses no ports.

## Using it
Add it to your project with `stet add PATH/TO/THIS/FOLDER text/underlines`.

```stet
import text/underlines { Frame, Glyph, Reveal, Span, Style, Underline }

fn main() {
  // This is the stem of a p, which reaches 6 rows below the baseline.
  stem = [u8(255); 2 * 16]
  glyphs = [Glyph(Frame(11, 0, 2, 16), stem)]

  style = Style { offset: 2, thickness: 2, clearance: 2, min_length: 4 }
  line = Underline(glyphs, [Span { left: 0, right: 24, baseline: 10, style }])

  page = Frame(0, 0, 24, 16)
  var pixels = List.filled(page.buffer_size(), u32(0))
  line.draw(edit pixels, page)
  row = pixels.chunk(12, page.width).map(pixel => if pixel == 0 { "." } else { "#" })
  Console.print(row.join(""))  // #########......#########

  // For a hover, keep a Reveal, and advance it on each frame.
  var staged = List.filled(page.buffer_size(), u32(0)), hover = Reveal(line, from: :center)
  for progress in [0.25, 0.6, 1.0] { hover.advance(edit staged, page, progress) }
  Console.print("{staged == pixels}")  // true
}
```

| Type | What it is |
|-|-|
| `Frame(left, top, width, height)` | Where a bitmap is on the page. Set its `stride` for a part of an atlas or of a larger buffer. |
| `Glyph(frame, coverage)` | A borrowed bitmap with a byte for each pixel. Any byte but 0 is ink. |
| `Span` | The columns that have one font, with their baseline and `Style`. List spans from left to right, even for right-to-left text. |
| `Style` | A `pattern` (`:solid`, `:dotted(Dots { gap })` or `:wavy(Wave { amplitude, wavelength })`), `color`, `offset` below the baseline, `thickness`, `clearance`, `min_length` and `ends` (`:round`, `:flat` or `:tapered`). |
| `Underline(glyphs, spans)` | One line of text's decoration, with its `pieces` and `draw`. Include the next line's glyphs to avoid its ascenders too. |
| `Reveal(line, from)` | An animation from the `:left`, `:center` or `:right`. `advance` draws only what's new, and never erases. If you repaint the page on each frame, or shrink the line, advance a new Reveal each time. |

Lengths are whole device pixels, and rows count downward. Pixels are `0xAARRGGBB` with premultiplied alpha. A negative offset gives an overline.

**Make `offset` larger than `clearance`, by at least as far as round letters dip below the baseline.** Clearance counts in every direction, so otherwise each o and e opens a gap too. In DejaVu Sans at 64 pixels they dip by one row, so a clearance of 4 needs an offset of 5. Larger text dips farther. To measure it, take `frame.rows().end - baseline` of an o.

## Demo and speed
The demo draws each pattern, a change of font and four moments of a hover.

    stet build demo/main.stet -o tmp/demo && tmp/demo > tmp/demo.bmp
    stet build bench/main.stet -o tmp/bench && tmp/bench

On one core of a shared Xeon server, a link of 15 glyphs and 605 pixels took 5 to 23 µs to lay out and 3 to 11 µs to draw, with waves the slowest. An Underline stores its ends and a few periods of its pattern, at a byte a pixel. So length costs little memory, but the largest dot, 65,535 pixels across, takes 4 GB. Bound any style that comes from someone you don't trust.

## What's proved
These hold for every call that returns.
- Given the columns that ink blocks, no piece includes one. Finding those columns in the bitmaps is only tested, apart from how far to the side a pixel above or below the line reaches.
- Given joined spans in order, a piece is as long as the minimum of each one that it runs through, and a clear stretch of a solid or wavy line that's long enough is kept whole. Joining the spans is only tested.
- A dotted piece starts and ends on a whole dot.
- Carrying a wave over to a new wavelength keeps its place in the cycle, to within 1/65,536 of a pixel. That each span's wave is carried over, and drawn from that place, is only tested.
- A reveal passes each column on to be painted at most once, and has passed on all of them at a progress of 1.

## What's only tested
Shaping and painting the pixels isn't proved. Generated scenes check each painted pixel's distance from each pixel of ink, and compare the pieces and the coverage with a slow, plain version (tests/plain.tests). They also check that splitting a span changes no pixel, that dots are whole at every stage of a reveal, and that a reveal ends with the pixels of one `draw`.

A buffer that's too small fails with `ShortBuffer`, and spans that overlap or are out of order fail with `MisplacedSpan`. A number outside its type's range, or a progress of NaN, panics. Indexes and sums that the compiler can't prove safe are checked at run time.
