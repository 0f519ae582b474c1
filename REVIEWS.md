# Reviews

## 2027-01-08, at 2d93ccf
I drove the built program on a terminal, and read back pattern.json and the exports. Nothing was printed, or seen in a browser.
- The ticket's eight cases and the README's examples, the list of keys, and a full sidebar at 80 × 24.
- 5,500 generated windows, two thirds of them mirrored, checked after each line, offer, move, erasure and resize for areas, labels, the glass's margin and equal sides. Another 8,000 were searched for unmarked narrow glass and deep curves, and 6,000 runs of random keys gave no panic.
- Patterns that are cut short, empty, doubled or linked, odd folder names, two copies, signals, and a file or folder that's replaced while it's open.
- Rings, holes and scallops in frames of up to 10 m. The slowest key was `f`: 4 s at 2 m, and 39 s on a 5 mm strip all round a 10 m frame.

Keys are typed just as shown, in a new 300 × 400 window.

### Bugs, worst first
1. **A different window is overwritten without warning, if it takes the place of one that's open.**
   - Input: copy examples/tulip to `tulip`. Run `tmp/main win`, type `JJ KKLL ` and leave it open. Run `mv win old; mv tulip win`, and `tmp/main win` on a second terminal, which shows the tulip. Type `3` in the first, and `q` in both.
   - Right: the tulip survives. NOTES.md says that a saved window comes back as it was left, and that only one copy can have a window open. The first copy should save to its own folder, or say that it can't.
   - Seen: both exit with 0 and no notice. `win` has the window of one line, the tulip's 20 lines are gone for good, and `old` lacks the new color. With just one copy running, a pattern.json that's copied into its folder, as from a backup, is likewise lost at the next edit.
2. **A resize can make a window's equal sides differ, and then the mirror's twins don't fit.** It's rare: 3 times in the 5,500 windows above.
   - Input: `wJJJjj JJJjjjj[[[ s375` and Enter. Then `KKllll hhhh `.
   - Right: the two arcs are mirror images that get the same stretch, so the README's rule gives both the same size of bend. The last line and its twin then make five pieces, with no loose end.
   - Seen: the bends are -37 and 38, and the two pieces' glass is 33.6 and 34.5 mm wide, with no notice. The last line's twin stops 0.95 mm short of its arc, which leaves four pieces and a loose end.
   - A joint can move too. Type `wLLLLL HHHHH[[[[[[[[ LLLJJ HHKK s400`, Tab, `300` and Enter. The ends at the arcs' crossing should be 200 across, and are at 199.89. `LLLJjj JJJJJ ` then draws from that joint down the middle, which should add one piece and about 228 mm of lead. It gets a twin, and adds two pieces, one of them a hair wide, and 351 mm.
3. **An offer can leave a piece with no glass at all.**
   - Input: with `--lead 5`, type `l JJJJJJJJ nf e`.
   - Right: "Found no line that helps", as for such a strip with the usual lead. Rule 6 says that an offer makes the piece easier. NOTES.md lets it leave a scrap, but this is the whole piece.
   - Seen: the strip's glass is 5 × 395 mm. `f` offers a line down its length, as "0 easy and 2 hard". That adds 400 mm of lead, both parts are "too small to hold glass", and neither has a template.

### For the owner to decide
These look deliberate, but could hurt a user.
- **In a frame of odd width, the cursor can't stop on the mirror.** With `--width 305`, `wLLLggllgg JJJJJJJJ ` is as near the middle as the grid goes. It gives lines at 152 and 153, a red piece between them and 400 mm of extra lead. The size form can easily give an odd width. Should ends snap to the mirror?
- **An offer's twin can leave a loose end,** which is the open question in NOTES.md. It happens in the tulip: `wnf` says "2 easy and 0 hard", and Space leaves a loose end at 40, 210.
- **Retracing a line to get its twin adds that line again.** After `JJ KKLL w HHJJ `, the first `x` seems to do nothing.
- **A wide border can hide a whole piece, with no mark.** Type `ll JJJJJJJJ s350`, Tab, `450`, Tab, `50` and Enter. The 20 mm strip lies under 25 mm of border, and has a template as usual.
- **A long move can leave a large piece's number and color on a small one.** `6L JJJJJJJJ hk7ljmLLLLLKKKKKKK ` turns nearly all of the sky blue.
- **A tapering tail can pass at about 13 mm,** where README.md says about 11. At the limit, one of two mirror images can be marked and the other not. See pieces 4 and 5 after `wLLLl LLJJJJJJJJ[[[[ nf s400`, Tab, `450`, Enter and `HHHHHHHHKKKKKKKKKLLLLLLLJJJJJJJJJ LKKKKKKKKK[[ nnnf `.
- **Ctrl-Z doesn't save first.** A line that's drawn just before it is lost if the suspended program is killed.
