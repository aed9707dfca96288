# Notes
There's no open question. README.md explains the words that are used here.

## Rules that always hold
1. No line comes within its clearance of any ink, in any direction. That holds in a glide, at a step, at every progress, and for the ink of a link's other lines.
2. No piece of the finished line is shorter than the minimum of a span that it runs through. A clear stretch that meets its own spans' minimums is drawn, whatever its neighbors' minimums are.
3. A dot is drawn whole or not at all, even partway through a reveal or a hover.
4. A wave keeps its phase across a change of font, wherever the glide goes.
5. A glide never costs the line a column.
6. Nothing is drawn in an inset's columns, and an inset never moves a dot or shifts a wave.
7. Unless a wave steps, its upper and lower edges run through a join without a jump.
8. A solid or wavy piece is unbroken at every join. Wherever its rows or thickness change, a strong pixel on one side touches one on the other, by a side or a corner. A pixel is strong if it's covered at least half as much as the fullest one in its column.
9. Revealing a line in stages ends with exactly the same pixels as drawing it once.
10. After any steps of a hover, forward or back, the page is exactly as if the link had been drawn once at the last progress. At 0 it's untouched, and at 1 every line is whole.
11. Every pixel that a hover's step changes is in a rectangle that it returns.

## Other rules
### Gaps and pieces
- Clearance is the straight-line distance between the nearest edges of two pixels. At 0, the line may touch ink but not cover it.
- A column is blocked if any of its own span's rows is within that span's clearance of ink, even where a wave is elsewhere in those rows.
- An empty span has to be in order like any other, but doesn't come between its neighbors. Cutting a span into alike spans changes no pixel.
- A piece that's shorter than the minimum of a span that it runs through loses just that span's columns, and each part that's left is measured again. Pieces are measured after the insets, and a dotted one from its first dot to its last. Partway through an animation, a piece may be shorter.
- An inset counts every column from the line's edge, even past its own span, in a gap or between spans.
- A dot goes whole if a gap, a minimum or an inset takes any of its columns.
- Every end of a piece has the shape that the span of its outermost column asks for, however far past a join that shape runs. Each span sizes the shape by its own thickness.
- In a piece that's shorter than it's thick, a round end is squeezed to fit, whatever the other end is. A taper keeps its length, and the other end may cut it off.

### Dots and waves
- Dots and waves start at their first span's left edge, and a span of another pattern starts them afresh. Columns that ink or a minimum takes away don't move the dots, waves or glides after them. A wave carries on across a space between spans too.
- A dot that lies across a join has the first span's color. Where dotted spans don't join, the second's first dot still leaves the first's gap.
- Joined waves have one continuous curve, which a round pen follows through each change of wavelength, even one just past a piece's end.

### Glides
- Where joined waves differ in size or height, the changes are taken from left to right, and each uses the first of these that fits:
  1. A glide just after the join. It lasts one wavelength of the span that starts there, and is shortened to lie within the joined spans that have the second wave's size and height.
  2. A glide just before the join, which reaches the second wave's size and height there. It lasts one wavelength of the span that ends there. It's shortened to lie within the joined spans that have the first wave's size and height, and to share no column with an earlier glide. It needs at least one column.
  3. A step.
- A glide fits if the rows of both waves together block none of its columns that their own span's rows leave clear. That's decided as if there were no inset, so ink beside an inset's columns can still move a glide.
- A glide eases between what the pen would leave along the curve at each wave's size and height. Each column keeps its own span's clearance, color, wavelength and phase.

### Joins
- Where the rows or the thickness change within a piece, the two sides meet at one point. In a glide, that's the middle of the wave. At a step, it's halfway between their middles, or as near to that as lets them overlap as much as their shared rows allow. Outside a glide, each column stays in its own span's rows.
- Four repairs make a join unbroken, in this order:
  1. At a step, each wave bends until its middle is as near to that point as its rows allow. The bend fades out over 2.5 of its own thicknesses, or by the piece's next such join if that's nearer.
  2. An end that has narrowed the line at a step slides toward that point, and that fades out in the same way. It stays within what the line would cover if it didn't end.
  3. Within three of its span's thicknesses of a change of rows, thickness or wavelength, each quarter of a column is stretched to within half a row of the one before.
  4. If a column beside the join has no strong pixel at the nearest corner to that point, its paint is carried on to there at half strength.
- The sides meet as if there were no inset, except that a round or tapered end that stops at the join keeps its shape.
- Apart from its glide, a join changes no column that's more than three thicknesses away, by the piece's thickest span. So if a glide's other wave is beyond a gap and over six times as thick, that wave only follows the piece's own wavelengths. But rules 6 and 7 come first. If an inset cut that wave off, or the wavelength changes again within the piece, its pen reaches half its own thickness from the change.

### Animations
- A reveal runs from a line's first piece to its last, gaps included, as each line of a track does. A track takes each line in the reading direction, and a line with no piece adds nothing to it.
- The middle column of an odd length belongs to the right half of a reveal, and to the later half of a track.
- Each side of where an animation starts shows the progress times its own length, to the nearest column, with halves rounded up. That product is a 64-bit float. The moving edge is a straight cut, and a dot shows just when its leftmost column does.
- A hover counts a pixel as painted if the line would leave a mark there on a transparent page, so a wholly transparent line paints none.
- A hover's step returns a rectangle for each line, and each side of where the link grows from, in which it showed or hid part of a piece. They're in track order. Each runs from the first such column to the last, counting only the dots of a dotted piece, and has the rows of the line's box. It's then cut to the frame, and left out if that empties it. A dot that lies across both sides belongs to the one that holds its leftmost column.
- A step's time goes with what it shows or hides, and not with the link's length or the page's size.
- A link is refused for the first line that has a misplaced span, or whose box shares a pixel with an earlier line's. If that line has both faults, the refusal is for the span.
