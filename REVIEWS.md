# Reviews

## 2027-01-08, of 48f9adf
**No bug found.** Ranges below include both ends, and baselines are 0 unless given.

### What was tried
All of it was called from a separate project that added the package as README.md says.
- README.md's three examples print what they say.
- 10,000 generated links agreed with a model in Python, written for this review, on pieces, painted columns, clearance, colors, each hover step's pixels and rectangles, and each stage of a reveal. They had empty and one-column spans, spaces, insets, lines up to 21 thick, glyphs of 31 to 33 columns in an inked atlas, frames that cut the line, and coordinates near both ends of the range. The shapes of ends and glides were only looked at.
- After 5,000 changes of wavelength, a wave is within 0.06 of a row of the exact sine.
- Layout time grows about in step with a line's length, in each pattern. The slowest line of 200,000 letters, a wave that changes font at each, took 2.8 s. A wave 500 thick and 100,000 long took 0.5 s.

### For the owner to decide
Each of these follows the written rules, but could hurt a user. The likeliest to matter come first.
1. **Two hovers that share a pixel can leave a mark for good.** On a white page, link A covers columns 0 to 4 and link B 4 to 7, both black, flat and in the same row. Step A to 1, B to 1, A to 0 and B to 0, as when the pointer moves from one to the other. Column 4 stays black. Neighbors whose edges were rounded outward could meet like this. Nothing refuses it, and README.md only warns of a repaint.
2. **A minimum in one span can erase another's whole line.** Spans 0 to 39 (minimum 4) and 40 to 99 (minimum 50) are solid and joined, with clearance 1 and a stem in columns 42 and 43. The only piece is 45 to 99. Alone, the first span keeps 0 to 39, but one column of the second now costs it all 40.
3. **An inset can remove a piece, or bring one back** (NOTES.md's open question). A span from 0 to 99 with minimum 95 has no line with an inset of 5. Spans 0 to 3 (minimum 200) and 4 to 99 have no line, until an inset of 4 gives them 4 to 99.
4. **A wave that steps can look broken, and strand a scrap shorter than the minimum.** Columns 0 to 39 have amplitude 2, wavelength 16, offset 3, thickness 2 and clearance 2. Columns 40 to 99 have 3, 28, 6, 3 and 4. Both have round ends and minimum 12. Ink fills 48 to 59 of rows -10 to 0, 33 and 34 of rows -10 to 14, and column 30 of row 13. The second piece is 37 to 99, but 37 to 39 looks like a speck of its own, which meets the rest only at two faint pixels' corner.
5. **A sharp change of wavelength leaves a spur.** A wave with amplitude 6, thickness 4 and offset 2 has wavelength 20 in columns 0 to 69, and 90 from there on. Column 69 has paint down to row 13, and column 70 only to row 11. With amplitude 3 and thickness 3, a change from 16 to 28 at column 40 is clean.
6. **A progress of NaN panics,** and an animation of no duration gives one as 0 / 0.
7. **A repaint under a hover isn't noticed.** Going back then puts the old page's white on the new dark one, as README.md warns.
8. **A link's layout is quadratic in its lines,** as README.md says. With 50 glyphs each, 1,000 lines took 0.9 s and 4,000 took 14 s. With no glyphs, 100,000 lines in two columns took 12 s.

### What's called proved
In a scratch copy, all 214 claims were still proved with these four slips. The tests catch each one.
- A reveal from the center starts at the left.
- A link is refused if two of its lines are side by side in the same rows.
- Each dot is painted a column to the right, so that the end of a piece cuts it.
- Each span's wave is painted from the start of its cycle, so that it loses its phase.

## 2027-01-08, of 3f924bf
**No bug found.** This review looked where the one above didn't, at the same code. Ranges include both ends, and baselines are 0.

### What was tried
All of it was called from a separate project.
- **Ends and glides.** The solid and wavy pieces of 4,000 generated lines were compared with a finer model of their shapes, written in Python for this review. They had 3,431 glides after a join, 338 before one and 141 steps. In 99% of the lines, every pixel's coverage was within 0.1 of the model's. The worst was 0.25 off, in a round piece 1 column wide and 12 thick.
- **Symmetry.** 4,161 single pieces and dots look the same when flipped either way, to within 1/255, and have paint in every column.
- **The same line, given another way.** 3,000 lines keep exactly their pixels when their spans are cut at up to 40 places each, and when they're moved across the page with their glyphs doubled and reversed.
- **Blending and padding.** Those lines, in colors from clear to opaque, blend correctly over a noisy page, in padded frames that cut them. A hover back to 0 restores every pixel.
- **The ticket.** Its eight cases hold. 1,500 links with no inset have exactly the pieces, pixels and rectangles that cdf1ad3 gave, before there were insets. A `--dev` build agrees too.
- **Time, one argument at a time.** Thickness, clearance, amplitude and wavelength were each raised far past real sizes, on 2,000 letters in one span or a span each. The slowest layout took 4.5 s, with a clearance of 65,535 in every span. One bitmap for a page of 200 lines, a dithered bitmap, and 200,000 glyphs in one place each took under 0.1 s.
- README.md's commands for the demo and the benchmark work, and `stet release` passes. No JavaScript or Wasm build was tried.

### For the owner to decide
These are new, and the eight above are still open. Each follows the written rules, but could hurt a user.
1. **A reveal or a hover that's given a second buffer draws a wrong line, with no warning.** Take a flat line in columns 0 to 19. A caller who swaps two buffers, and advances a Reveal to 0.25, 0.5, 0.75 and 1, ends with dashes: 0 to 4 and 10 to 14 in one buffer, and the rest in the other. A Hover stepped that way to 0.5, 1, 0.5 and 0 leaves half the line in each. A Reveal also accepts a new frame on each call, so advancing it to 1 on two tiles of a page leaves the second tile bare. The comments on `advance` and `step` say to pass the same pixels, but README.md's entry for Reveal doesn't.
2. **Replacing a hover that's still showing leaves its paint for good.** Step a Hover of that line to 0.5, as if it were fading out when the pointer came back. Make a new one, and step it to 1 and then 0. Columns 0 to 9 stay painted. README.md only advises a new Hover after a full repaint.
3. **A taper beside a join can strand a speck that's shorter than the minimum.** Solid columns 0 to 39 have offset 3, thickness 2 and clearance 2, and 40 to 99 have 4, 6 and 3. Both have tapered ends and minimum 12, and a descender fills 46 to 49 of rows -10 to 14. The first piece is 0 to 42, but its paint is in rows 3 and 4 up to column 39, and in rows 6 and 7 from there. So 40 to 42 touches nothing. This is like case 4 above, but needs only one descender and no wave.
4. **A difference of one pixel can cost a word, or a whole link, its line.** With thickness 1 and minimum 24, spans 0 to 39, 40 to 59 and 60 to 99 have offsets 2, 3 and 2. They share no row, so they don't join, and the middle word has no line. Five alike spans of 20 columns have one piece if they touch, but none at all if each stops a column short, as letter spacing could make it.
