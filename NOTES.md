# Notes

## Open questions
- Does the clearance count upward and downward too? SPEC.md projects "the ink within the underline's band", but also says that a line never comes within the clearance of ink. The second wins here, so ink just outside the band opens a gap too. A line that's nearer to the baseline than its clearance therefore disappears under most letters.

## Rules that always hold
1. An underline never comes within the requested clearance of letter ink.
2. No piece is shorter than the minimum, and a piece that has room and is long enough is never lost.
3. A dot is drawn whole or not at all, even partway through a reveal.
4. A wave keeps its phase across a change of font.
5. Revealing a line in stages ends with exactly the same pixels as drawing it once.
