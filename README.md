# underlines

A Stet package that draws solid, dotted and wavy underlines, and leaves tidy gaps where letters cross them. You give it positioned glyph bitmaps and a style for each span of a run, and it blends the line into your own pixel buffer, all at once or a little at a time. A link may wrap onto several lines, and be hovered in and out. It uses no ports.

## Using it
Add it to your project with `stet add PATH/TO/THIS/FOLDER text/underlines`.

```stet
import text/underlines { Frame, Glyph, Reveal, Span, Style, Underline }

fn main() {
  // This is the stem of a p, which reaches 6 rows below the baseline.
  stem = [u8(255); 2 * 16]
  glyphs = [Glyph(Frame(11, 0, 2, 16), stem)]

  style = Style { offset: 2, thickness: 2, clearance: 2, min_length: 4 }
  line = Underline(glyphs, [Span { left: 0, right: 24, baseline: 10, style }])

  page = Frame(0, 0, 24, 16)
  var pixels = List.filled(page.buffer_size(), u32(0))
  line.draw(edit pixels, page)
  row = pixels.chunk(12, page.width).map(pixel => if pixel == 0 { "." } else { "#" })
  Console.print(row.join(""))  // #########......#########

  // To draw it in stages, keep a Reveal, and advance it on each frame.
  var staged = List.filled(page.buffer_size(), u32(0)), animation = Reveal(line, from: :center)
  for progress in [0.25, 0.6, 1.0] { animation.advance(edit staged, page, progress) }
  Console.print("{staged == pixels}")  // true
}
```

| Type | What it is |
|-|-|
| `Frame(left, top, width, height)` | Where a bitmap is on the page. Set its `stride` for a part of an atlas or of a larger buffer. |
| `Glyph(frame, coverage)` | A borrowed bitmap with a byte for each pixel. Any byte but 0 is ink. |
| `Span` | The columns that have one font, with their baseline and `Style`. List spans from left to right, even for right-to-left text. |
| `Style` | A `pattern` (`:solid`, `:dotted(Dots { gap })` or `:wavy(Wave { amplitude, wavelength })`), `color`, `offset` below the baseline, `thickness`, `clearance`, `min_length`, `ends` (`:round`, `:flat` or `:tapered`) and `inset`. |
| `Underline(glyphs, spans)` | One line of text's decoration, with its `pieces` and `draw`. Include the next line's glyphs to avoid its ascenders too. |
| `Reveal(line, from)` | An animation from the `:left`, `:center` or `:right`. `advance` draws only what's new, and never erases. To go back too, use a `Link` and a `Hover`. |

Lengths are whole device pixels, and rows count downward. Pixels are `0xAARRGGBB` with premultiplied alpha. A negative offset gives an overline.

**Make `offset` larger than `clearance`, by at least as far as round letters dip below the baseline.** Clearance counts in every direction, so otherwise each o and e opens a gap too. In DejaVu Sans at 64 pixels they dip by one row, so a clearance of 4 needs an offset of 5. Larger text dips farther. To measure it, take `frame.rows().end - baseline` of an o.

**Spans join only if they touch and share a row.** They also need the same kind of pattern, and dotted ones the same rows and gap. Otherwise each has its own ends, and has to meet its `min_length` alone. So end each span where the next starts, even with letter spacing, and keep thin lines' offsets close enough to overlap.

Where joined waves differ in size or height, the line glides from one to the other just after the join. If that would bring it too near the ink, it glides just before the join, or else steps. So each span's `offset` only has to suit its own font. At a step, a wave or a narrowing end bends within its own rows to meet the other side, so a solid or wavy piece is one unbroken mark. A piece that's too short for a span's `min_length` loses just that span's columns, and what's left is measured again. Each end of a piece has the shape of the span that holds its outermost column. NOTES.md has the exact rules.

## Pulling a line in from its ends
Two links that sit side by side look like one, and in large type a line sticks out past its letters. Give the style an `inset`, from 0 to 65,535 pixels, and leave the spans as they are, since narrowing those would shift every dot and wave.

```stet
import text/underlines { Span, Style, Underline }

fn main() {
  style = Style { offset: 2, thickness: 2, clearance: 1, inset: 3 }
  for (left, right) in [(0, 40), (40, 100)] {
    line = Underline([], [Span { left, right, baseline: 10, style }])
    Console.print("{line.pieces.map(piece => (piece.start, piece.end))}")
  }

  // [(3, 37)]
  // [(43, 97)]
}
```

A line's first nonempty span gives the inset at its left end, and its last gives the one at its right. Other spans' insets do nothing, so every span can have the same style. An inset may reach past its own span, and if the two meet, the line has no pieces. The new ends have their usual shapes. A dot that an inset reaches into goes, and so does a piece that it leaves shorter than `min_length`.

Reveals and hovers go by the shortened pieces. Each line of a wrapped link is inset at both ends, but its box doesn't shrink.

## Hovering over a link that wraps
```stet
import text/underlines { Frame, Hover, Link, Span, Style }

fn main() {
  // The link starts at the end of one line of text, and wraps onto the next.
  style = Style { offset: 2, thickness: 2, clearance: 1, ends: :flat }
  first = Span { left: 40, right: 100, baseline: 10, style }
  second = Span { left: 0, right: 40, baseline: 30, style }
  link = Link(glyphs: [], lines: [[first], [second]])

  page = Frame(0, 0, 100, 40)
  var pixels = List.filled(page.buffer_size(), u32(0xffff_ffff)), hover = Hover(link, page)

  // The pointer comes, and leaves again. Only the rectangles have to be sent to the screen.
  for progress in [0.3, 0.75, 0.0] {
    changed = hover.step(edit pixels, progress)
    Console.print("{changed.map(part => (part.columns.start, part.columns.end))}")
  }

  // [(40, 70)]
  // [(70, 100), (0, 15)]
  // [(40, 100), (0, 15)]
  Console.print("{pixels.all(pixel => pixel == 0xffff_ffff)}")  // true
}
```

| Type | What it is |
|-|-|
| `Link(glyphs, lines, direction, from)` | The underline of any number of lines, each a list of spans, in reading order. It reads `:left_to_right` or `:right_to_left`, and grows from its `:start`, `:middle` or `:end`. The first of each is the default. `link.lines[i].pieces` has a line's pieces, and `draw(edit pixels, frame, progress)` draws any progress at once. |
| `Hover(link, frame)` | An animation on that frame's pixels, which starts at 0. `step` goes to any progress, and returns the `Rectangle`s that it changed, as `columns` and `rows` of the page. Going back puts back the pixels that it painted, and touches no others. |
| `RefusedLine` | Why a link can't be made. It has the first bad `line`, and its `fault`, which is `:misplaced_span(index)` or `:overlap`. Lines overlap if their boxes share a pixel, and a box is the smallest rectangle that holds a line's nonempty spans. |

The lines share one progress, as if they were laid end to end from each one's first piece to its last. An `Interval` doesn't include its `end`.

**If the page is repainted under a hover, make a new Hover, and step it to the current progress.** The old one would put back pixels of the old page. That needs a repaint that has wiped out all of the underline, so to repaint just a part, step to 0 first, and step forward again afterward. If you repaint on every frame, just call `link.draw`.

## What an animation needs
**A Reveal or a Hover serves one buffer and one frame, and needs its line's pixels to itself while it's showing.** It only remembers how much it has shown, and can't know what else paints the page. So if you break this rule, you get marks or dashes, and no error.

| If | Then |
|-|-|
| Two links touch | Keep their lines from sharing a pixel. If both have the same column, as edges that were rounded outward can, give them an `inset` of 1. Otherwise the first to fade out leaves that column painted for good. |
| The pointer returns while a link is fading | Keep the same Hover, and step it forward again. If you have to replace one, step it to 0 first, or its paint stays. |
| You swap buffers | Give each buffer its own Reveal or Hover, and take that to the current progress on its buffer's turn. Give every one the final progress. A step's rectangles say what changed since that buffer's last turn. |
| The page is in tiles | Give each tile its own Reveal or Hover of the whole line, with that tile's frame, and give them all the same progress. |
| An animation has no duration | Pass its final progress, and don't divide. 0 / 0 is NaN, which panics. |

## Demo and speed
The demo draws each pattern, a change of font, four moments of a reveal, a wrapped link hovering in and out, and two neighboring links without and with an inset.

    stet build demo/main.stet -o tmp/demo && tmp/demo > tmp/demo.bmp
    stet build bench/main.stet -o tmp/bench && tmp/bench

On one core of a shared Xeon server, a link of 15 glyphs and 605 pixels took 5 to 23 µs to lay out and 3 to 11 µs to draw, with waves the slowest. For each span, an Underline stores its ends, a few periods of its pattern and three thicknesses beside each change of shape, or as much of those as the span shows, at a byte a pixel. So length costs little memory, but thickness costs its square: at 65,535 pixels, a dot takes 4 GB and two tapered ends take 26 GB. Each glyph is also compared with every span that's within the line's largest clearance of it, up to four more times where a wave might glide, and once more if a line with an inset changes its rows or thickness. A line of 200,000 letters whose wave changes at each took 1.3 s to lay out, and 200,000 spans with rising minimums took 0.1 s. Bound any style that comes from someone you don't trust.

Making a hover of that link, and taking 12 steps in and 12 out, took 14 to 38 µs. A step finds its lines and pieces by binary search, and then only visits the columns that it shows or hides. A hover stores its link, and 4 bytes for each pixel of the frame that's in a piece's columns and rows. Laying out a link compares every line with every glyph, so 1,000 lines of 50 glyphs took 0.8 s. A line that's among the earlier ones, and not beyond them, is also compared with each of those.

## What's proved
These hold for every call that returns. proved.stet and the claims in underlines.stet, src/links.stet and src/hovers.stet state the main ones. The proofs say where paint may go, and not that it arrives or how it looks.
- **Clearance.** Neither `draw` nor any stage of a reveal changes a pixel that's within its span's clearance of any ink, even where a wave glides or steps. The proof runs from your bitmaps' bytes to your buffer.
- **Bounds.** They only change pixels that are in the frame, in a piece's columns, and in the rows of the span there. A gliding wave may also use rows of the line's other spans. Padding is left alone.
- **Insets.** No piece reaches into an inset, and neither `draw` nor any stage of a reveal changes a pixel in one.
- **Minimums.** A piece is at least as long as the minimum of each span that it runs through.
- **No needless gaps.** Between the insets, each stretch that's clear of ink, cuts no dot and meets the minimums of its own spans is within one of `pieces`, whatever its neighbors' minimums are. Only a span's own rows and clearance decide what's clear, so a glide never costs a column. Which spans join into one stretch is only tested.
- **Whole dots.** No gap, join or stage of a reveal cuts through the columns that are set aside for a dot, though the frame's edge can. That the dot is painted in just those columns is only tested.
- **Phase.** A wave's phase is worked out to carry on from the wave just before it, to within 1/65,536 of a pixel, and a glide doesn't change it. That the wave is painted with that phase is only tested.
- **Reveals.** After any stages, from any anchor, a progress of 1 leaves exactly the pixels of one `draw`, if nothing else has painted there in between.
- **Refusals.** Spans fail with `MisplacedSpan` if they're backward, overlapping or out of order, and never otherwise. A buffer or a glyph's bitmap fails with `ShortBuffer` if it ends before its frame's last pixel, and never otherwise. The buffer is then unchanged.

And for links:
- **Lines.** Each line is the Underline that it would be alone among all the glyphs. At any progress, it keeps its clearance from every line's ink, and stays in its own box and out of its insets. A dot shows just when its leftmost column does.
- **Hovers.** After any steps, forward or back, the page is exactly one `draw` at the last progress, if nothing else has painted there in between, not even another hover. At 0 that changes nothing, and at 1 each line's box is as drawing that line would leave it.
- **Going back.** A step paints only what it newly shows. Each painted pixel that it hides goes back to what it was just before it was painted, even if you've changed it since. No other pixel changes.
- **Rectangles.** Every pixel that a step changes is in a rectangle that it returns. The proof leaves out the gaps between dots, since it's only tested that nothing is painted there.
- **Refusals.** A link is refused if a line has a misplaced span, or two boxes share a pixel. That every other link is accepted is only tested. A draw or a step fails if the buffer is short, and never otherwise. It then changes neither the pixels nor the hover.

## What's only tested
Besides the parts named above:
- that every piece is painted, in the right color, and is blended correctly
- the shapes of ends, dots and waves, and which span decides an end's shape
- that a solid or wavy piece is unbroken at every join, and that a wave's edges don't jump unless it steps
- where the first dot falls, whether and where a wave glides, and which rows a glide uses
- that an inset moves no dot, wave or glide
- where a reveal or a link starts to grow, in which direction, and how much of it shows between 0 and 1
- which line, span and fault a refusal names
- that a step's rectangles are no larger or more numerous than they should be, are cut to the frame, and are in track order
- the advice on what an animation needs
- how much time and memory a layout, a step or a hover takes

Generated scenes compare the pieces, and all four channels of each pixel, with a slow, plain version (tests/helpers/plain_layout.tests and plain_coverage.tests). Their spans are up to 600 columns long, some have insets, and some change their wave, their rows or their minimum every few columns, among specks of ink. They're also split, revealed in stages, and drawn in frames that cut the line or have padding. Generated links are stepped back and forth while the caller paints on the page too, and each step's pixels and rectangles are compared with those of tests/helpers/plain_links.tests. Other generated lines have each size at an end of its range, or a budget for time and memory. The advice on `offset` is tested on DejaVu Sans at 64 pixels.

## What's checked at run time
A number outside its type's range, or a progress of NaN, panics. Indexes and sums that the compiler can't prove safe are checked on each call, so it isn't proved that a call never panics.
