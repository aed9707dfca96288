# underlines

This Stet package draws solid, dotted and wavy underlines, and leaves tidy gaps where the tails of letters cross them. It's for programs that draw their own text. You give it the bitmaps of your letters and a style, and it blends the line into your pixel buffer, all at once or as an animation. It uses no ports.

## Underlining a link
Add the package to your project with `stet add PATH/TO/THIS/FOLDER text/underlines`.

```stet
import text/underlines { Frame, Glyph, Span, Style, Underline }

fn main() {
  // This is the stem of a p, which reaches 6 rows below the baseline.
  stem = [u8(255); 2 * 16]
  glyphs = [Glyph(Frame(11, 0, 2, 16), stem)]

  style = Style { offset: 2, thickness: 2, clearance: 2, min_length: 4 }
  line = Underline(glyphs, [Span { left: 0, right: 24, baseline: 10, style }])

  page = Frame(0, 0, 24, 16)
  var pixels = List.filled(page.buffer_size(), u32(0))
  line.draw(edit pixels, page)

  row = pixels.chunk(12, page.width).map(pixel => if pixel == 0 { "." } else { "#" })
  Console.print(row.join(""))  // #########......#########
}
```

- A `Frame(left, top, width, height)` says where a bitmap is on the page. Set its `stride` if it's part of an atlas or a larger buffer.
- A `Glyph` is a letter's bitmap, with a byte for each pixel. Any byte but 0 is *ink*. Include the next line's glyphs to avoid its ascenders too.
- A `Span` is a range of columns that has one font and one style. List spans from left to right, even for right-to-left text.
- An `Underline` is what's left of the line once the gaps are cut. Each separate stretch of it is a *piece*, and `line.pieces` lists their columns.

Lengths are whole device pixels, rows count downward, and a range stops just before its `right` or `end`. Pixels are `0xAARRGGBB`, with premultiplied alpha.

## Choosing a style
| Field | What it does |
|-|-|
| `offset` | The line's top is this far below the baseline. A negative offset gives an overline. |
| `thickness` | The line is this many pixels thick. |
| `clearance` | The line stays this far from ink, in every direction. |
| `pattern` | The line is `:solid` by default, or `:dotted(Dots { gap })` or `:wavy(Wave { amplitude, wavelength })`. |
| `color` | The line is black unless you give a `Color`. |
| `ends` | A piece's ends are `:round` by default, or `:flat` or `:tapered`. |
| `min_length` | A piece that's shorter than this minimum is left out. |
| `inset` | This many columns are left bare at each end of the line. |

**Make `offset` larger than `clearance`, by at least as far as round letters dip below the baseline.** Otherwise each o and e opens a gap too. In DejaVu Sans at 64 pixels they dip by one row, so a clearance of 4 needs an offset of 5. Larger text dips farther. To measure the dip, take `frame.rows().end - baseline` of an o.

**Use an `inset` to keep two neighboring links from looking like one.** Don't narrow the spans, since that would shift every dot and wave. The first nonempty span gives the line's left inset and the last gives its right, so every span can have the same style. If the two insets meet or cross, the line has no pieces.

## Changing font within a link
Give each font its own span. Two spans *join* if they touch, share a row and have the same kind of pattern. Dotted ones also need the same rows and gap. A piece runs on through a join as one mark.

Spans that don't join each have their own ends, and have to meet their minimums alone, which can cost a short word its line. So end each span where the next starts, even with letter spacing, and keep thin lines' offsets close enough to overlap.

Where joined waves differ in size or height, the line *glides*, which means that it eases from one into the other. If ink leaves no room for that, the wave *steps*, and changes all at once as a solid line does. So each span's `offset` only has to suit its own font. NOTES.md has the exact rules for joins.

## Animating a link
An animation's *progress* goes from 0 to 1, and anything beyond those counts as the nearer one.

To draw one line a little at a time, make a `Reveal(line, from)`, which grows from the `:left`, `:center` or `:right`. On each frame, call `advance(edit pixels, frame, progress)`. It draws only what's new, and never erases.

If the link wraps, or the animation has to go back, use a `Link` and a `Hover`.

```stet
import text/underlines { Frame, Hover, Link, Span, Style }

fn main() {
  // The link starts at the end of one line of text, and wraps onto the next.
  style = Style { offset: 2, thickness: 2, clearance: 1, ends: :flat }
  first = Span { left: 40, right: 100, baseline: 10, style }
  second = Span { left: 0, right: 40, baseline: 30, style }
  link = Link(glyphs: [], lines: [[first], [second]])

  page = Frame(0, 0, 100, 40)
  var pixels = List.filled(page.buffer_size(), u32(0xffff_ffff)), hover = Hover(link, page)

  // The pointer comes, and leaves again. Only the rectangles have to be sent to the screen.
  for progress in [0.3, 0.75, 0.0] {
    changed = hover.step(edit pixels, progress)
    Console.print("{changed.map(part => (part.columns.start, part.columns.end))}")
  }

  // [(40, 70)]
  // [(70, 100), (0, 15)]
  // [(40, 100), (0, 15)]
  Console.print("{pixels.all(pixel => pixel == 0xffff_ffff)}")  // true
}
```

A link's lines are in reading order, and share one progress along its *track*. That's the lines laid end to end, each from its first piece to its last. The link's `direction` is `:left_to_right` or `:right_to_left`, and it grows `from` the track's `:start`, `:middle` or `:end`. The first of each is the default.

`hover.step` goes to any progress, forward or back, and returns the rectangles that it changed. `link.draw` draws any progress at once, and `link.lines` has each line's Underline.

### What an animation needs
**A Reveal or a Hover serves one buffer and one frame, and needs its line's pixels to itself while it's showing.** It can't know what else paints the page. If you break this rule, you get stray marks or dashes, and no error.

| If | Then |
|-|-|
| You repaint under a hover | Make a new Hover, and step it to the current progress. The repaint has to have wiped out the whole underline, so to repaint just a part, step to 0 first and forward again afterward. If you repaint on every frame, just call `link.draw`. |
| Two links touch | Keep their lines from sharing a pixel. If they share a column, give them an `inset` of 1. Otherwise the first to fade out leaves that column painted for good. |
| The pointer returns while a link is fading | Step the same Hover forward again. If you have to replace one, step it to 0 first. |
| You swap buffers | Give each buffer its own Reveal or Hover, and take that to the current progress on its buffer's turn. Give every one the final progress. The rectangles say what changed since that buffer's last turn. |
| The page is in tiles | Give each tile its own Reveal or Hover of the whole line, with that tile's frame. Give them all the same progress. |
| An animation has no duration | Pass its final progress, and don't divide. 0 / 0 is NaN, which panics. |

## Limits
**Some input is refused.**
- Spans that are backward, overlapping or out of order fail with `MisplacedSpan`.
- A buffer or a bitmap that ends before its frame's last pixel fails with `ShortBuffer`.
- A link fails with `RefusedLine`, which names the `line` and its `fault`, if a line has a misplaced span, or if two lines' boxes share a pixel. A line's *box* is the smallest rectangle that holds its nonempty spans, whatever their insets.

**A number that's out of range panics.** Coordinates and offsets are signed 32-bit numbers, and a frame's sizes and a minimum are from 0 to 2^31 - 1. A style's other lengths go up to 65,535, and a thickness or a wavelength is at least 1.

**Bound any style that comes from someone you don't trust,** since some are costly.
- A long line takes little memory, but memory grows with the square of the thickness. At 65,535 pixels, a dot takes 4 GB and two tapered ends take 26 GB.
- Each glyph is compared with every span that's within the line's largest clearance of it. So a huge clearance is slow on a line of many spans.
- Each line of a link is compared with every glyph, so 1,000 lines of 50 glyphs took 0.8 s to lay out. A line that lies among earlier ones, as in a second column of text, is compared with each of those too.
- A hover stores its link, and 4 bytes for each pixel of the frame that's in a piece's columns and rows.

Ordinary links are cheap. On one core of a shared server, a link of 15 glyphs took 5 to 23 µs to lay out and 3 to 11 µs to draw. Hovering in and out in 24 calls took 14 to 38 µs. A line of 200,000 letters whose wave changes at each took 1 to 3 s to lay out.

## What's proved
These hold for every call that returns. They say where paint may go, and not that it arrives or how it looks. It isn't proved that a call never panics, since some indexes and sums are only checked at run time.
- **Clearance.** No draw, reveal or hover paints a pixel that's within its span's clearance of any ink, even the ink of a link's other lines.
- **Bounds.** Paint stays in the frame, in a piece's columns and in the rows of the span there, though a gliding wave may use rows of the line's other spans. No piece reaches into an inset.
- **Minimums.** A piece is at least as long as the minimum of each span that it runs through.
- **No needless gaps.** Between the insets, a stretch is part of a piece if it's clear of ink, cuts no dot and meets its own spans' minimums. A glide never costs a column. Which spans join into one stretch is only tested.
- **Whole dots.** No gap, join or animation cuts through the columns that are set aside for a dot, though the frame's edge can. That the dot is painted in just those columns is only tested.
- **Phase.** A wave's phase, which is its place in its cycle, is worked out to carry on from the wave just before it, to within 1/65,536 of a pixel, and a glide doesn't change it. That the wave is painted with that phase is only tested.
- **Reveals.** After any stages, a progress of 1 leaves exactly the pixels of one `draw`, if nothing else has painted there.
- **Links.** Each line is the Underline that it would be alone among all the glyphs, and stays in its own box. Drawing a link at 0 changes nothing, and at 1 it draws each line whole.
- **Hovers.** After any calls of `step`, the page is exactly one `draw` at the last progress, if nothing else has painted there. Each painted pixel that a call hides goes back to what it was just before it was painted, even if you've changed it since. No other pixel changes, except the newly shown ones.
- **Rectangles.** Every pixel that `step` changes is in a rectangle that it returns. The proof leaves out the gaps between dots, since it's only tested that nothing is painted there.
- **Refusals.** Spans and buffers are refused just when Limits says so, and a call that fails changes neither the pixels nor the animation. A link is refused for either fault, but that every other link is accepted is only tested.

## What's only tested
Besides the parts named above, these are only tested:
- Every piece is painted and blended in the right color, and its ends, dots and waves have the right shapes.
- A solid or wavy piece is unbroken at every join, and a wave's edges don't jump unless it steps.
- Dots and glides are in the right places, and an inset moves no dot, wave or glide.
- An animation starts in the right place, and shows the right amount between 0 and 1.
- A refusal names the right line, span and fault.
- A hover's rectangles are in order, are cut to the frame, and are no larger or more numerous than they should be.
- Layouts and hovers stay within budgets of time and memory.
- The advice on `offset` and on animations works.

## Working on the package
Start at `Underline.new` in underlines.stet, which lists the steps of a layout. The main claims are there, and in proved.stet, src/links.stet and src/hovers.stet. The tests in tests/ are filed by subject, and rules.tests and link_rules.tests compare generated lines with the slow, plain version in tests/helpers/.

    stet prove --thorough && stet test --thorough
    stet build demo/main.stet -o tmp/demo && tmp/demo > tmp/demo.bmp
    stet build bench/main.stet -o tmp/bench && tmp/bench
