# Notes

## Open questions
There are none.

## Rules that always hold
1. An underline never comes within the requested clearance of letter ink, in any direction, even in a glide or at a step. At every progress, no line of a link comes within its clearance of any line's ink.
2. No piece of the finished line is shorter than the minimum of a span that it runs through. A clear stretch that meets its own spans' minimums is drawn, whatever its neighbors' minimums are.
3. A dot is drawn whole or not at all, even partway through a reveal or a hover.
4. A wave keeps its phase across a change of font, wherever the glide goes.
5. Revealing a line in stages ends with exactly the same pixels as drawing it once.
6. A glide never costs the line a column.
7. After any steps of a hover, forward or back, the page is exactly as if the link had been drawn once at the last progress. At 0 it's untouched, and at 1 every line is whole.
8. Every pixel that a step changes is in a rectangle that it returns.
9. Nothing is drawn in an inset's columns, at any progress.
10. An inset never moves a dot or shifts a wave.
11. Unless a wave steps, its upper and lower edges run through a join without a jump.
12. A solid or wavy piece is unbroken at every join. Wherever its rows or thickness change, a strong pixel on one side touches one on the other, by a side or a corner. A pixel is strong if it's covered at least half as much as the fullest one in its column.

## Other rules
- Clearance counts in every direction, so ink just above or below the band opens a gap too. It's the straight-line distance between the nearest edges of two pixels. At 0, the line may touch ink but not cover it. Each column keeps the clearance of the span that it's in.
- Only a span's own rows and clearance decide which of its columns are blocked. A column is blocked if any of those rows is too close to ink, even where a wave is elsewhere in them.
- Solid or wavy spans join if they have the same kind of pattern, touch and share a row. Dotted ones also need the same rows and gap. A piece runs through a join without shaped ends. An empty span has to be in order like any other, but doesn't come between its neighbors.
- The span that holds a piece's first column decides whether that end is flat, round or tapered, however far past a join the shape runs. Likewise for its last column. Each span sizes the shape by its own thickness.
- In a piece that's shorter than it's thick, a round end is squeezed to fit, whatever the other end is. A taper keeps its length, and the other end may cut it off.
- A piece that's shorter than the minimum of a span that it runs through loses just the columns of each such span, and any dot that has one of them. Each part that's left is measured in the same way, and its new ends are shaped as usual. No dot, wave or glide moves. The minimum is measured after the insets.
- A dotted piece is measured from its first dot to its last.
- Dots and waves start at their first span's left edge, and a gap for ink doesn't move what comes after it. A span of another pattern starts them afresh.
- A dot that lies across a join has the first span's color. Where dotted spans don't join, the second's first dot still leaves the first's gap.
- A wave keeps its phase across a space between spans too.
- Joined waves have one continuous curve, which a round pen follows through each change of wavelength, even one just past a piece's end. A glide eases between what the pen would leave along that curve at each wave's size and height. If its other wave is beyond a gap and over six times as thick, that one only follows the piece's own wavelengths.
- Where joined waves differ in size or height, the changes are taken from left to right, and each uses the first of these that fits:
  1. A glide just after the join. It lasts one wavelength of the span that starts there, and is shortened to lie within the joined spans that have the second wave's size and height.
  2. A glide just before the join, which reaches the second wave's size and height there. It lasts one wavelength of the span that ends there. It's shortened to lie within the joined spans that have the first wave's size and height, and to share no column with an earlier glide. It needs at least one column.
  3. No glide. The wave steps, as a solid line does, and the piece runs on through it.
- A glide fits if the rows of both waves together block none of its columns that their own span's rows leave clear. Each column keeps its own span's clearance, color, wavelength and phase.
- Where the rows or the thickness change within a piece, the two sides meet at one point. In a glide, that's the middle of the wave. At a step, it's halfway between their middles, or as near to that as lets them overlap as much as their shared rows allow. Outside a glide, each column stays in its own span's rows.
  - At a step, each wave bends until its middle is as near to that point as its rows allow. The bend fades out over 2.5 of its own thicknesses, or by the piece's next such join if that's nearer.
  - An end that has narrowed the line at a step moves toward that point too, and that fades out in the same way. It stays within what the line would cover if it didn't end.
  - If a column beside the join has no strong pixel at the nearest corner to that point, its paint is carried on to there at half strength.
- Within three of its span's thicknesses of a change of rows, thickness or wavelength, each quarter of a column is stretched to within half a row of the one before. So a short glide doesn't tear a thin line or a taper.
- Apart from its glide, a join changes no column that's more than three thicknesses away, by the piece's thickest span. Rules 10 and 11 come first, though. If a glide's other wave is outside the piece and over six times as thick, and an inset cut it off or the wavelength changes again within the piece, its pen reaches half its own thickness from the change.
- Cutting a span into alike spans changes no pixel.
- The minimum is for the finished line, so partway through a reveal a piece may be shorter.
- A reveal from the center starts at the middle of the line. If the length is odd, the middle column belongs to the right half.
- A reveal's moving edge is a straight cut. A dot appears when the reveal takes in its leftmost column.

## Insets
- The inset of a line's first nonempty span leaves that many columns bare from its left edge, and that of its last does so from its right edge. Other spans' insets do nothing.
- An inset counts every column, even past its own span, in a gap or between spans. If the two meet or cross, the line has no pieces.
- An inset shortens or removes the pieces that it reaches, and a new end is shaped like any other. A dot that it reaches into goes whole. Reveals and a link's track go by the shortened pieces, but a line's box doesn't shrink.
- Glides are chosen as if there were no inset, so ink beside an inset's columns can still move one. The sides of a join meet as if there were none too, except that a round or tapered end that stops at the join keeps its shape.

## Links and hovers
- Each line of a link has the pieces and pixels that it would have alone among all the link's glyphs.
- A line's box is the smallest rectangle that holds the columns and rows of its nonempty spans. A link is refused for the first line that has a misplaced span, or whose box shares a pixel with an earlier line's. If that line has both faults, the refusal is for the span.
- A link's track is its lines end to end, each taken in the reading direction. A line gives the columns from its first piece to its last, gaps included, or none if it has no piece.
- The underline grows from the track's start, middle or end. The middle column of an odd length belongs to the later half, in either direction.
- Each side of the anchor shows the progress times its own length, to the nearest column, with halves rounded up. As in a reveal, that product is a 64-bit float, the moving edge is a straight cut, and a dot shows just when its leftmost column does.
- Going back puts each pixel that the hover painted back as it was just before it was last painted, and touches no other. A pixel counts as painted if the line would leave a mark there on a transparent page, so a wholly transparent line paints none.
- A step returns a rectangle for each line and side of the anchor where it showed or hid part of a piece, in track order. That runs from the first such column to the last, counting only the dots of a dotted piece, and has the rows of the line's box. It's then cut to the frame, and left out if that empties it.
- A dot that lies across the anchor is on the side that holds its leftmost column, so that side's rectangle reaches past the anchor.
- A step that fails changes neither the pixels nor the hover.
- A step's time goes with what it shows or hides, and not with the link's length or the page's size. A hover's memory goes with the underline's area, and not the page's.
