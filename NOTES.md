# Notes
README.md and SPEC.md give the rules that aren't here.

## Rules that must always hold
1. Every enclosed region is exactly one piece, and no two pieces have the same number.
2. Lines that come within 0.1 mm of each other have met, and where they run that close they're one strip of lead. Any further apart, they're separate lead. Lines that only draw apart, from a joint or from where they touch or cross, are one strip until they've parted for good, so they make no piece there.
3. A line that ends in open glass is flagged, and so is a tip that two lines run out to as one strip. No other end that I snapped to lead is flagged.
4. An edge that two pieces share counts once toward the lead, even if I drew it twice.
5. A piece keeps its number and its color if my edit didn't touch it, or if moving a line only made it grow or shrink and didn't merge it with another.
6. A template is smaller than its piece by half of the lead's width all round, so the glass fits.
7. Every part of every template is on a printed sheet, and every sheet of templates holds some glass.
8. A piece that's hard to cut is marked, and a line that I'm offered divides it and makes it easier.
9. My saved window comes back as I left it. A pattern that can't be read, or that something else put in my window's folder, is never overwritten.
10. Undo gives back exactly the window that I had, and takes back a line and its twin together.
11. Resizing keeps every piece with its number, color and neighbors, and opens no joint, or else it changes nothing.
12. The finished window, border included, is smaller than my opening by just the gap on every side.
13. A window whose lines are the same on both sides stays so when I resize it, or add any line with the mirror on.

## Other rules
### Lines
- A frame is a rectangle, whose sides are from 10 mm to 10 m. The lead's width is from 0.1 to 10 mm. A line can't leave the frame, or be shorter than 0.5 mm.
- The cursor snaps from up to three quarters of the grid's spacing away. The top of an arc counts as a joint.
- Joining lines that have met (a *weld*) may shift them by 0.1 mm for up to 5 mm around. A piece whose gap that opens or closes counts as touched, and one that's right at a limit may gain or lose its red mark.
- A weld can shut in a tiny region (a *speck*). Between lines that only draw apart, that's no piece, so a window that was saved with one there opens without it, with a gap in its numbers and perhaps a loose end at the tip. Elsewhere, as along an arc that's retraced 0.1 to 0.25 mm away, each speck is a numbered piece that's marked as too small, with lead counted on both sides.

### Numbers and colors
- When a new line divides a piece, all of its parts keep its color, and the part that has its middle keeps its number. A new piece takes the lowest free number, so there may be gaps.
- If a move makes a piece both gain and lose glass, or fall into parts, its number and color go with its middle. But if the line passed over its middle and joined that to other glass, they stay with its largest part that the line didn't pass over. If another piece has the better right to that part, they go to any other that's free.
- A move merges two pieces by opening a gap between them, or by taking an edge of one right past its other edge, even if it also cuts out a new piece or takes some of the larger one's glass elsewhere. A piece that inherits no number is new, and has the color that was at its middle.
- If a move joins a piece to a larger one and cuts a new piece from that, the first grew and the second shrank, as when a line's end goes round the frame. But it's a merger, and the larger piece keeps its number and color where they were, in three cases: the line passed over both the small piece and the new one, as when a leaf's edge is bent past its other edge; the move was too small to go over or round the larger one's middle; or the line missed that middle, and the new piece is under 0.2 mm wide.

### Hard pieces and offers
- Flaws are measured on the glass, after it's shrunk to allow for the lead. Angles are those of the true arcs, to within about 2°, and a curve that turns 25° within 3 mm counts as a corner. A neck needs glass that's at least half a millimeter wider on both sides of it.
- A short tail passes, such as one that's 2.5 mm wide and 4 mm long. A step or a nick in the glass that's under about 0.3 mm long can't be told from a weld's shift, and may not be marked.
- If no line is found that helps a piece, as for a sharp point that has been cut off, the program says so. A piece with a hole is offered two lines, since one wouldn't divide it.
- An offer may leave a scrap that's too small to hold glass, if that's the lesser flaw. The scrap counts as a hard part. But at least one part of the piece holds glass, or else no line is offered.

### The mirror
- The mirror is halfway across the present frame, and starts off in each run. `w` works even in the size form or while a line is drawn or offered, and is no edit and no step of undo. The guide shows wherever lead doesn't cover it, even when `v` hides the marks, and is never exported.
- A line gets no twin that's the same as itself, or as a line that's there or is being added. Two lines are the same if their ends and their middles are within 0.1 mm, in either direction. The frame's sides don't count as lines. A line that I move gets no twin, and coloring works on one piece.
- Pieces are numbered and colored as if the line were added and then its twin. An offer of two lines adds both, and then each twin in turn.
- An offer and its twin have to make the piece easier together, and the parts that it promises are that piece's, after both. Pressing `w` during an offer looks again for the same piece, so the line may change, or there may be none.
- With the mirror on, an end that I draw or move snaps first to a joint, then to the nearest point where the mirror crosses lead or the frame, then to other lead, and last to the mirror, level with the cursor. The mirror is reached from as far as lead is, but it isn't lead, so an end that meets nothing there is loose.
- Lead that lies along the mirror doesn't cross it. With the mirror on, the joint where a line crosses its mirror image is exactly on the mirror.

### Resizing
- In the size form, Tab goes from the last field to the first, and the first digit replaces a field's value each time I come to it. A digit after Backspace adds to the value, so 300, Backspace, 5 gives 305. The keys that don't edit the window still work, and quitting drops the form.
- A side that I leave empty is found to the nearest millimeter, with halves rounded up.
- Applying the form is one step of undo. If it changes nothing, it's no step, and what was undone can still be redone. If the frame's size stays the same, no line moves.
- Ends go to their stretched places. One that met a line partway along goes to the nearest point of that line, or to where its lines still meet if it was on several.
- A stretched arc would be part of an ellipse. It becomes the arc of a circle that stands as far from its chord as that would, so a level arc in a frame that's half as tall again goes from bend 40 to 60. Its bend is at least 1 and at most 100, a half circle, and it's flattened if it would leave the frame.
- Bends are rounded to whole numbers, unless that would spoil something, such as an arch that touches the frame. Then they keep their fractions, until I next bend them.
- A refusal names its piece, line or spot as it is before the resize.
- Two pieces that meet only at a point aren't neighbors. Nor are those at opposite corners of a crossing, if a weld has left lead between them that's under 1 mm long and lies along two lines at once. templates.html lists that as 1 mm, and the entry can come or go in a resize.
- Any two lines that are mirror images to within 0.1 mm come out as exact images, even if the mirror is off or the rest of the window isn't the same on both sides. So an end may move to match its image, or slide along its line to the mirror. A line that's its own image stays so, and one along the mirror is straightened. A line's end that's within 0.05 mm of the mirror goes onto it. A crossing or the top of an arc, where no line ends, just goes where its lines do.
- The cursor stays where it is when the frame changes, even by undo or redo, or goes to the nearest point in the new frame.

### Exports
- The screen and templates.html give the opening and the finished size unless border and gap are both 0. The border's lengths and its outer edge are exported unless the border is 0. Those lengths aren't added to the totals of lead. Pieces at the border are shrunk as much as the others, however wide it is.
- Lead that divides nothing, such as a line with a loose end, counts toward the total but isn't cut out of a template. Lengths are rounded up to a millimeter, with no allowance for waste. Before that, an arc measures up to 0.05 mm short.
- A window with flaws can still be exported. A piece that's too small to hold glass has a number but no template. Other numbers are printed on the glass, at least 2.5 mm in size, so one may overhang a sliver.
- A template's caption, with its number and the name of its color, is whole on one of its sheets. It's below the template's left side, or by its number if that place is cut by a sheet's edge or isn't printed.

### Saving
- A pattern is saved within a quarter of a second of each change, unless the program is suspended or busy. If that fails, the screen says so and it's tried again, and if it still fails at the end, the pattern is printed. Undo doesn't reach back past the start of the run.
- The pattern is looked at when there's a change to save, when I export and when I quit. It has been changed by something else if any byte differs from what this run last read or saved, or has tried to save since. That counts as a failed save, even if I find it by exporting or quitting with nothing left to save. A pattern that's missing is saved again at the next change, or at once if a save is still being tried.
- Only one copy of the program can have a window open.
