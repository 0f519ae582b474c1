# Reviews

## 2027-01-08, at 2d93ccf
I drove the built program on a terminal, and read back pattern.json and the exports. Nothing was printed, or seen in a browser.
- The ticket's eight cases and the README's examples, the list of keys, and a full sidebar at 80 × 24.
- 5,500 generated windows, two thirds of them mirrored, checked after each line, offer, move, erasure and resize for areas, labels, the glass's margin and equal sides. Another 8,000 were searched for unmarked narrow glass and deep curves, and 6,000 runs of random keys gave no panic.
- Patterns that are cut short, empty, doubled or linked, odd folder names, two copies, signals, and a file or folder that's replaced while it's open.
- Rings, holes and scallops in frames of up to 10 m. The slowest key was `f`: 4 s at 2 m, and 39 s on a 5 mm strip all round a 10 m frame.

Keys are typed just as shown, in a new 300 × 400 window.

### Bugs, worst first
1. **A different window is overwritten without warning, if it takes the place of one that's open.**
   - Input: copy examples/tulip to `tulip`. Run `tmp/main win`, type `JJ KKLL ` and leave it open. Run `mv win old; mv tulip win`, and `tmp/main win` on a second terminal, which shows the tulip. Type `3` in the first, and `q` in both.
   - Right: the tulip survives. NOTES.md says that a saved window comes back as it was left, and that only one copy can have a window open. The first copy should save to its own folder, or say that it can't.
   - Seen: both exit with 0 and no notice. `win` has the window of one line, the tulip's 20 lines are gone for good, and `old` lacks the new color. With just one copy running, a pattern.json that's copied into its folder, as from a backup, is likewise lost at the next edit.
2. **A resize can make a window's equal sides differ, and then the mirror's twins don't fit.** It's rare: 3 times in the 5,500 windows above.
   - Input: `wJJJjj JJJjjjj[[[ s375` and Enter. Then `KKllll hhhh `.
   - Right: the two arcs are mirror images that get the same stretch, so the README's rule gives both the same size of bend. The last line and its twin then make five pieces, with no loose end.
   - Seen: the bends are -37 and 38, and the two pieces' glass is 33.6 and 34.5 mm wide, with no notice. The last line's twin stops 0.95 mm short of its arc, which leaves four pieces and a loose end.
   - A joint can move too. Type `wLLLLL HHHHH[[[[[[[[ LLLJJ HHKK s400`, Tab, `300` and Enter. The ends at the arcs' crossing should be 200 across, and are at 199.89. `LLLJjj JJJJJ ` then draws from that joint down the middle, which should add one piece and about 228 mm of lead. It gets a twin, and adds two pieces, one of them a hair wide, and 351 mm.
3. **An offer can leave a piece with no glass at all.**
   - Input: with `--lead 5`, type `l JJJJJJJJ nf e`.
   - Right: "Found no line that helps", as for such a strip with the usual lead. Rule 6 says that an offer makes the piece easier. NOTES.md lets it leave a scrap, but this is the whole piece.
   - Seen: the strip's glass is 5 × 395 mm. `f` offers a line down its length, as "0 easy and 2 hard". That adds 400 mm of lead, both parts are "too small to hold glass", and neither has a template.

### For the owner to decide
These look deliberate, but could hurt a user.
- **In a frame of odd width, the cursor can't stop on the mirror.** With `--width 305`, `wLLLggllgg JJJJJJJJ ` is as near the middle as the grid goes. It gives lines at 152 and 153, a red piece between them and 400 mm of extra lead. The size form can easily give an odd width. Should ends snap to the mirror?
- **An offer's twin can leave a loose end,** which is the open question in NOTES.md. It happens in the tulip: `wnf` says "2 easy and 0 hard", and Space leaves a loose end at 40, 210.
- **Retracing a line to get its twin adds that line again.** After `JJ KKLL w HHJJ `, the first `x` seems to do nothing.
- **A wide border can hide a whole piece, with no mark.** Type `ll JJJJJJJJ s350`, Tab, `450`, Tab, `50` and Enter. The 20 mm strip lies under 25 mm of border, and has a template as usual.
- **A long move can leave a large piece's number and color on a small one.** `6L JJJJJJJJ hk7ljmLLLLLKKKKKKK ` turns nearly all of the sky blue.
- **A tapering tail can pass at about 13 mm,** where README.md says about 11. At the limit, one of two mirror images can be marked and the other not. See pieces 4 and 5 after `wLLLl LLJJJJJJJJ[[[[ nf s400`, Tab, `450`, Enter and `HHHHHHHHKKKKKKKKKLLLLLLLJJJJJJJJJ LKKKKKKKKK[[ nnnf `.
- **Ctrl-Z doesn't save first.** A line that's drawn just before it is lost if the suspended program is killed.

## 2027-01-08, second review, at c9a902d
I drove the built program on a terminal, and looked where the review above didn't. I didn't try its bugs again. Nothing was printed, or seen in a browser.
- 6,000 drawings of arcs, many of them half circles, against an exact count of the regions and of the lead. Then arches, circles and nested arcs of up to 1.2 m, and about 17,000 resizes of such windows. In the 10,000 that I checked for it, no number went to the wrong piece.
- 3,000 small moves, erasures and resizes, each checked for numbers and colors, and for the same export after undo, redo and opening it again. 4,000 windows were searched for easy pieces that are marked as hard, and 458 offers were accepted one after another. These found nothing.
- Mosaics, sunbursts and fish scales of up to 1,170 lines, where a resize took at most 7 s. `f` took 15 s on a background with 96 holes, and 29 s with the mirror on.
- Closing the terminal just after an edit, saving while keys are held or the list of keys is open, a folder that vanishes and comes back, pipes, odd options, screens from 1 × 1 to 300 × 100, and the colors that are sent to each kind of terminal. The ticket's case 8 exports the same files with the mirror on and off.

Keys are typed just as shown, in a new 300 × 400 window unless an option says otherwise.

### Bugs, worst first
1. **Two arcs that set off in the same direction from one joint can make a piece that isn't there.** It happens at some sizes and not at others, in shapes as common as an arch inside an arch.
   - Input: with `--width 400`, type `JJJJJJJJ LLLLLLLL[[[[[[[[[[  HHHH]]]]]]]]]] `, which has two spaces in the middle. That's a half circle across the bottom, and one half as wide inside it from the same corner.
   - Right: three pieces, by rule 1, as in a frame that's 300 wide. The arcs only draw apart from their joint, so they enclose nothing there. NOTES.md allows specks where an arc is retraced, and this one isn't.
   - Seen: four pieces. Piece 4 is a speck of 0.1 mm² at 400, 395. It's counted as hard, templates.html lists it as "too small to hold glass", and `f` finds no line for it. A yin-yang in a 400 mm square likewise has eight pieces for six.
   - The speck also blocks resizing, since it has to be there at both sizes or at neither. Windows that had one were refused 84 times in 100 at the same proportions.
2. **A refused resize can blame the wrong piece, or a spot that's far from any line.** I only saw it where such a speck would come or go.
   - Input: in the window of bug 1, type `s390`, Tab, `390` and Enter.
   - Right: README.md says that the notice names the piece or spot, so that she can move or erase a line there. If it's refused at all, that's piece 4.
   - Seen: "Piece 1 would disappear." That's all of the glass above the arch, which is 61% of the window.
   - Likewise `JJJJJJJJ LLLLLL[[[[[[[[[[  HHH]]]]]]]]]] s450`, Tab, `600` and Enter gives "A new piece would appear near 150, 119." That's in open glass, 119 mm from any lead. The speck would be near 300, 397.
3. **On a terminal of 16 colors, rose glass is the red that marks trouble, and hides the hatching.** I read this from the color codes that the program sends.
   - Input: with `TERM=xterm` or `TERM=screen`, and no COLORTERM, type `JJJJJ LLLLLL H HHHH]]]]]]]]]] KK1`.
   - Right: the hard sky is hatched in red, and can be told from an easy piece. README.md asks only for braille characters, and the hatching does show with no colors at all.
   - Seen: the hatching is bright red on bright red (91 on 101), and only the `!` and the number are left to mark the piece. An easy rose piece is the same solid red, and brown is dark red. With 256 colors it's right.
4. **A strip of glass that's just 6 mm wide is marked as a sliver.**
   - Input: with `--lead 4`, type `l JJJJJJJJ H`. An 8 mm strip with `--lead 2` is the same.
   - Right: it's easy, since README.md's limit is "under 6 mm wide".
   - Seen: "Glass 6.0 × 396.0 mm" and "sharp or narrow sliver". With `--lead 3.95` it's still marked, and the screen gives its width as 6.1 mm.

### For the owner to decide
- **A line that's being moved snaps back to the joint that it made itself.** `JJ KKLLglggg ` ends a line at 105, 0. `mh ` should bring that end to 100, 0, but it stays "on a joint" at 105, and `mhh ` goes on to 90. A finer grid gets there. Should its old joint count?
