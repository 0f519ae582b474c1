# Notes

## Open questions
- **What is hard to cut?** The spec gives no figures, so the ones here are a hobbyist's rules of thumb for a hand cutter and a grinder. README.md lists them, and they're at the top of src/flaws.stet.
- **What if no line helps?** Cutting off a sharp point makes the rest of its piece easy, but no line can help the point itself. The program then says so, and offers nothing. A piece with a hole is offered two lines, since one wouldn't divide it.

## Rules that must always hold
1. Every enclosed region is exactly one piece, and no two pieces have the same number.
2. A line that ends in open glass is flagged, and an end that I snapped to other lead isn't.
3. A piece that my edit didn't touch keeps its number and its color.
4. An edge that two pieces share counts once toward the lead, even if I drew it twice.
5. A template is smaller than its piece by half of the lead's width all round, so the glass fits.
6. A piece that's hard to cut is marked, and a line that I'm offered divides it and makes it easier.
7. My saved window comes back as I left it, and a file that can't be read is never overwritten.

## Other rules
- Lines that come within 0.1 mm of each other have met, and where they run that close they're one strip of lead. So two lines that close to a very sharp tip in open glass can count as one loose end.
- Where lines meet in that way, they may shift by 0.1 mm for up to 5 mm around. A piece whose gap that opens or closes counts as touched.
- A step or a nick in the glass that's under about 0.3 mm long can't be told from such a shift, and may not be marked.
- When a piece is divided, all of its parts keep its color, and the part that has its middle keeps its number. When pieces merge, the largest one's number and color win. A new piece takes the lowest free number, so there may be gaps.
- A line can't leave the frame, or be shorter than 0.5 mm. A frame's sides are from 10 mm to 10 m.
- A frame is a rectangle, and can't be resized once it's saved. Pieces at the border are shrunk as much as the others, and the lead's width is from 0.1 to 10 mm.
- The cursor snaps from up to three quarters of the grid's spacing away. The top of an arc counts as a joint.
- Lead that divides nothing, such as a line with a loose end, counts toward the total but isn't cut out of a template. Lengths are rounded up to a millimeter, with no allowance for waste. Before that, an arc measures up to 0.05 mm short.
- A window with flaws can still be exported. A piece that's too small to hold glass has a number but no template. Other numbers are printed on the glass, at least 2.5 mm in size, so one may overhang a sliver.
- A pattern is saved within a quarter of a second of each change. If that fails, the screen says so and it's tried again, and if it still fails at the end, the pattern is printed. Undo doesn't reach back past the start of the run.
- Only one copy of the program can have a window open.
