# Notes

## Open questions
None.

## Rules that must always hold
1. Every enclosed region is exactly one piece, and no two pieces have the same number.
2. A line that ends in open glass is flagged, and an end that I snapped to other lead isn't, unless the two run together as one strip out to that tip.
3. A piece that my edit didn't touch keeps its number and its color.
4. An edge that two pieces share counts once toward the lead, even if I drew it twice. Lines that are more than 0.1 mm apart are separate lead.
5. A template is smaller than its piece by half of the lead's width all round, so the glass fits.
6. A piece that's hard to cut is marked, and a line that I'm offered divides it and makes it easier.
7. My saved window comes back as I left it, and a file that can't be read is never overwritten.
8. A piece that only grew or only shrank when I moved a line keeps its number and its color, unless it merged with another.
9. Every part of every template is on a printed sheet, and every sheet of templates holds some glass.
10. Resizing keeps every piece with its number, color and neighbors, and opens no joint, or else it changes nothing.
11. The finished window, border included, is smaller than my opening by just the gap on every side.
12. Undo gives back exactly the window that I had.
13. With the mirror on, a window whose lines are the same on both sides stays so, whatever line I add.
14. One undo takes back both a line and its twin.
15. A pattern that something else put in my window's folder is never overwritten.
16. Lines that only draw apart from a joint make no piece there.
17. A window whose lines are the same on both sides stays so when I resize it.

## Other rules
- Lines that come within 0.1 mm of each other have met, and where they run that close they're one strip of lead.
- Where two lines run together as one strip out to a tip in open glass, that tip is a loose end.
- Lines that draw apart slowly, from a joint or from where they touch or cross, are one strip until they've parted for good. A window that was saved with a speck there opens without it, which leaves a gap in the numbers. If the speck was at a tip in open glass, that may then be a loose end.
- An arc that's retraced 0.1 to 0.25 mm away is partly welded. Where it isn't just drawing apart from the first, that can leave a row of specks, each a numbered piece that's marked as too small, with lead counted on both sides.
- Where lines meet in that way, they may shift by 0.1 mm for up to 5 mm around. A piece whose gap that opens or closes counts as touched, and one that's right at a limit may gain or lose its red mark.
- The limits for what's hard to cut are those in README.md. They let a short tail pass, such as one that's 2.5 mm wide and 4 mm long.
- If no line is found that helps a piece, as for a sharp point that has been cut off, the program says so. A piece with a hole is offered two lines, since one wouldn't divide it.
- An offer may leave a scrap that's too small to hold glass, if that's the lesser flaw. The scrap counts as a hard part. But at least one part of the piece holds glass, with the mirror on or off, or else no line is offered.
- A step or a nick in the glass that's under about 0.3 mm long can't be told from such a shift, and may not be marked.
- When a new line divides a piece, all of its parts keep its color, and the part that has its middle keeps its number. When pieces merge, the largest one's number and color win. A new piece takes the lowest free number, so there may be gaps.
- A move can merge two pieces even as it takes some of the larger one's glass elsewhere, by opening a gap between them or by passing right over the smaller. A piece that inherits no label is new, and has the color that was at its middle.
- If a move joins a piece to a larger one and cuts a new piece from that, the first grew and the second shrank, as when a line's end goes round the frame. But it's a merger, and the larger piece keeps its label where it was, in three cases: the line passed over both the small piece and the new one, as when a leaf's edge is bent past its other edge; the move was too small to go over or round the larger one's middle; or the line missed that middle, and the new piece is a speck under 0.2 mm wide.
- A line can't leave the frame, or be shorter than 0.5 mm. A frame's sides are from 10 mm to 10 m.
- A frame is a rectangle, and once it's saved, only `s` resizes it. Pieces at the border are shrunk as much as the others, however wide the border is, and the lead's width is from 0.1 to 10 mm.
- In the size form, Tab goes from the last field to the first, and the first digit replaces a field's value each time I come to it. A digit after Backspace adds to the value, so 300, Backspace, 5 gives 305. The keys that don't edit the window still work, and quitting drops the form.
- Applying the form is one step of undo. If it changes nothing, it's no step, and what was undone can still be redone.
- Resizing makes no piece or loose end appear or disappear, and two pieces that meet only at a point aren't neighbors. If the frame's size stays the same, no line moves.
- In a resize, any two lines that are mirror images to within 0.1 mm come out as exact images, even if the rest of the window isn't the same on both sides. A line that's its own image stays so, and one along the mirror is straightened. A line's end that's within 0.05 mm of the mirror goes onto it. A crossing or the top of an arc, where no line ends, just goes where its lines do.
- A weld may leave a speck of lead between two pieces at opposite corners of a crossing, which templates.html lists as 1 mm. If it's under 1 mm long and lies along two lines at once, it doesn't make them neighbors, so that entry can come or go in a resize.
- The mirror stands upright, halfway across the present frame. It starts off in each run, and `w` turns it on or off, even in the size form or while a line is drawn or offered. That's no edit and no step of undo. Its guide shows even when `v` hides the marks, and is never exported.
- With the mirror on, a line that I draw or accept comes with its mirror image as a twin, unless that's the same as a line that's there or is being added. Two lines are the same if their ends and their middles are within 0.1 mm, in either direction. The frame's sides don't count as lines, and a line that I move gets no twin.
- Pieces are numbered and colored as if the line were added and then its twin. An offer of two lines adds both, and then each twin in turn.
- With the mirror on, an offer is judged with its twin, since that may cut the same piece. Together they have to make the piece easier, and the parts that it promises are that piece's, after both. Pressing `w` during an offer looks again for the same piece, so the line may change, or there may be none.
- With the mirror on, a line is offered even if its twin would end in open glass or make a different piece hard, as can happen where the two sides differ. The twin is shown first, and `w` takes it away.
- The cursor stays where it is when the frame changes, even by undo or redo, or goes to the nearest point in the new frame.
- The screen and templates.html give the opening and the finished size unless border and gap are both 0. The border's lengths and its outer edge are exported unless the border is 0. Those lengths aren't added to the totals of lead.
- The cursor snaps from up to three quarters of the grid's spacing away. The top of an arc counts as a joint.
- It snaps to the mirror from as far, and in open glass goes level with the cursor. Lead that lies along the mirror doesn't cross it. With the mirror on, the joint where a line crosses its mirror image is exactly on the mirror. An offered line doesn't snap to the mirror, and the sidebar rounds a half millimeter up.
- Lead that divides nothing, such as a line with a loose end, counts toward the total but isn't cut out of a template. Lengths are rounded up to a millimeter, with no allowance for waste. Before that, an arc measures up to 0.05 mm short.
- A window with flaws can still be exported. A piece that's too small to hold glass has a number but no template. Other numbers are printed on the glass, at least 2.5 mm in size, so one may overhang a sliver.
- A template's caption, with its number and the name of its color, is whole on one of its sheets. It's below the template's left side, or by its number if that place is cut by a sheet's edge or isn't printed.
- A pattern is saved within a quarter of a second of each change, unless the program is suspended or busy. If that fails, the screen says so and it's tried again, and if it still fails at the end, the pattern is printed. Undo doesn't reach back past the start of the run.
- A pattern has been changed by something else if any byte differs from what this run last read or saved, or has tried to save since. That counts as a failed save, even if I find it by exporting or quitting with nothing left to save. A pattern that's missing is saved again at the next change, or at once if a save is still being tried.
- Only one copy of the program can have a window open.
