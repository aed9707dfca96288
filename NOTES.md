# Notes

## Open questions
- How should a very short piece look if its two ends have different shapes? Today a round end is squeezed to fit, as two round ends are. At its full size it would thin a flat end, and with a taper it could leave a column bare.

## Rules that always hold
1. An underline never comes within the requested clearance of letter ink, in any direction, even in a glide or at a step.
2. No piece of the finished line is shorter than the minimum, and a piece that has room and is long enough is never lost.
3. A dot is drawn whole or not at all, even partway through a reveal.
4. A wave keeps its phase across a change of font, wherever the glide goes.
5. Revealing a line in stages ends with exactly the same pixels as drawing it once.
6. A glide never costs the line a column.

## Other rules
- Clearance counts in every direction, so ink just above or below the band opens a gap too. It's the straight-line distance between the nearest edges of two pixels. At 0, the line may touch ink but not cover it. Each column keeps the clearance of the span that it's in.
- Only a span's own rows and clearance decide which of its columns are blocked. A column is blocked if any of those rows is too close to ink, even where a wave is elsewhere in them.
- Solid or wavy spans join if they have the same kind of pattern, touch and share a row. Dotted ones also need the same rows and gap. A piece runs through a join without shaped ends, and has to meet each span's minimum. An empty span has to be in order like any other, but doesn't come between its neighbors.
- The span that holds a piece's first column decides whether that end is flat, round or tapered, however far past a join the shape runs. Likewise for its last column. Each span sizes the shape by its own thickness.
- In a piece that's shorter than it's thick, a round end is squeezed to fit, whatever the other end is. A taper keeps its length, and the other end may cut it off.
- A dotted piece is measured from its first dot to its last.
- Dots and waves start at their first span's left edge, and a gap for ink doesn't move what comes after it. A span of another pattern starts them afresh.
- A dot that lies across a join has the first span's color. Where dotted spans don't join, the second's first dot still leaves the first's gap.
- A wave keeps its phase across a space between spans too.
- Where joined waves differ in size or height, the changes are taken from left to right, and each uses the first of these that fits:
  1. A glide just after the join. It lasts one wavelength of the span that starts there, and is shortened to lie within the joined spans that have the second wave's size and height.
  2. A glide just before the join, which reaches the second wave's size and height there. It lasts one wavelength of the span that ends there. It's shortened to lie within the joined spans that have the first wave's size and height, and to share no column with an earlier glide. It needs at least one column.
  3. No glide. The wave steps, as a solid line does, and the piece runs on through it.
- A glide fits if the rows of both waves together block none of its columns that their own span's rows leave clear. Each column keeps its own span's clearance, color, wavelength and phase.
- The minimum is for the finished line, so partway through a reveal a piece may be shorter.
- A reveal from the center starts at the middle of the line. If the length is odd, the middle column belongs to the right half.
- A reveal's moving edge is a straight cut. A dot appears when the reveal takes in its leftmost column.
