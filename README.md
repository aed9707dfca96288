# underlines

A Stet package that draws solid, dotted and wavy underlines, and leaves tidy gaps where letters cross them. You give it positioned glyph bitmaps and a style for each span of a run, and it blends the line into your own pixel buffer, all at once or a little at a time. It uses no ports.

## Using it
Add it to your project with `stet add PATH/TO/THIS/FOLDER text/underlines`.

```stet
import text/underlines { Frame, Glyph, Reveal, Span, Style, Underline }

fn main() {
  // This is the stem of a p, which reaches 6 rows below the baseline.
  stem = [u8(255); 2 * 16]
  glyphs = [Glyph(Frame(11, 0, 2, 16), stem)]

  style = Style { offset: 2, thickness: 2, clearance: 2, min_length: 4 }
  line = Underline(glyphs, [Span { left: 0, right: 24, baseline: 10, style }])

  page = Frame(0, 0, 24, 16)
  var pixels = List.filled(page.buffer_size(), u32(0))
  line.draw(edit pixels, page)
  row = pixels.chunk(12, page.width).map(pixel => if pixel == 0 { "." } else { "#" })
  Console.print(row.join(""))  // #########......#########

  // For a hover, keep a Reveal, and advance it on each frame.
  var staged = List.filled(page.buffer_size(), u32(0)), hover = Reveal(line, from: :center)
  for progress in [0.25, 0.6, 1.0] { hover.advance(edit staged, page, progress) }
  Console.print("{staged == pixels}")  // true
}
```

| Type | What it is |
|-|-|
| `Frame(left, top, width, height)` | Where a bitmap is on the page. Set its `stride` for a part of an atlas or of a larger buffer. |
| `Glyph(frame, coverage)` | A borrowed bitmap with a byte for each pixel. Any byte but 0 is ink. |
| `Span` | The columns that have one font, with their baseline and `Style`. List spans from left to right, even for right-to-left text. |
| `Style` | A `pattern` (`:solid`, `:dotted(Dots { gap })` or `:wavy(Wave { amplitude, wavelength })`), `color`, `offset` below the baseline, `thickness`, `clearance`, `min_length` and `ends` (`:round`, `:flat` or `:tapered`). |
| `Underline(glyphs, spans)` | One line of text's decoration, with its `pieces` and `draw`. Include the next line's glyphs to avoid its ascenders too. |
| `Reveal(line, from)` | An animation from the `:left`, `:center` or `:right`. `advance` draws only what's new, and never erases. If you repaint the page on each frame, or shrink the line, advance a new Reveal each time. |

Lengths are whole device pixels, and rows count downward. Pixels are `0xAARRGGBB` with premultiplied alpha. A negative offset gives an overline.

**Make `offset` larger than `clearance`, by at least as far as round letters dip below the baseline.** Clearance counts in every direction, so otherwise each o and e opens a gap too. In DejaVu Sans at 64 pixels they dip by one row, so a clearance of 4 needs an offset of 5. Larger text dips farther. To measure it, take `frame.rows().end - baseline` of an o.

Where joined waves differ in size or height, the line glides from one to the other just after the join. If that would bring it too near the ink, it glides just before the join, or else steps. So each span's `offset` only has to suit its own font. Each end of a piece has the shape of the span that holds its outermost column. NOTES.md has the exact rules.

## Demo and speed
The demo draws each pattern, a change of font and four moments of a hover.

    stet build demo/main.stet -o tmp/demo && tmp/demo > tmp/demo.bmp
    stet build bench/main.stet -o tmp/bench && tmp/bench

On one core of a shared Xeon server, a link of 15 glyphs and 605 pixels took 5 to 23 µs to lay out and 3 to 11 µs to draw, with waves the slowest. For each span, an Underline stores its ends and a few periods of its pattern, or as much of those as the span shows, at a byte a pixel. So length costs little memory, but thickness costs its square: at 65,535 pixels, a dot takes 4 GB and two tapered ends take 26 GB. Each glyph is also compared with every span that's within the line's largest clearance of it, and up to four more times where a wave might glide. Bound any style that comes from someone you don't trust.

## What's proved
These hold for every call that returns. proved.stet and the claims in underlines.stet state the main ones, of the calls that you make.
- **Clearance.** Neither `draw` nor any stage of a reveal changes a pixel that's within its span's clearance of any ink, even in a glide or at a step. This runs from your bitmaps' bytes to your buffer.
- **Bounds.** They only change pixels that are in a piece's columns, in the line's band there, and in the frame. Padding is left alone. The band is the span's own rows, though a wave's may have more for a glide.
- **Minimums.** A piece is as long as the minimum of each span that it runs through.
- **No needless gaps.** Only a span's own rows and clearance decide which of its columns are blocked, so a glide never takes a column from `pieces`. Given which spans join and where their dots fall, each clear stretch that's long enough is in `pieces`, whole or from its first dot to its last.
- **Whole dots.** No gap, join or stage of a reveal cuts through a dot's columns. The frame's edge can.
- **Phase.** Each wave is laid out at the place in its cycle that a wave just before it had reached, to within 1/65,536 of a pixel. A glide is laid out with its own span's phase, on either side of a join.
- **Reveals.** After any stages, from any anchor, a progress of 1 leaves exactly the pixels of one `draw`. The halves of a reveal from the center are equal, or the right one is a column longer.
- **Refusals.** Spans fail with `MisplacedSpan` just when they're backward, overlapping or out of order. A buffer or a glyph's bitmap fails with `ShortBuffer` just when it ends before its frame's last pixel, and then nothing changes.

## What's only tested
The proofs say where paint may go, and not that it arrives or how it looks. So these are only tested:
- that every piece is painted, in the right color, and is blended correctly
- the shapes of ends, dots and waves, which span decides an end's shape, and that a wave is drawn from the phase that it was given
- which spans join, where the first dot falls, whether and where a wave glides, and the rows that a glide adds to the band
- how much a reveal shows before its end
- how much time and memory a layout takes

Generated scenes compare the pieces, and all four channels of each pixel, with a slow, plain version (tests/plain.tests). Their spans are up to 600 columns long, and some are waves that change often among specks of ink. They're also split, revealed in stages, and drawn in frames that cut the line or have padding. Other generated lines have each size at an end of its range, or a budget for time and memory. The advice on `offset` is tested on DejaVu Sans at 64 pixels.

## What's checked at run time
A number outside its type's range, or a progress of NaN, panics. Indexes and sums that the compiler can't prove safe are checked on each call, so it isn't proved that a call never panics.
