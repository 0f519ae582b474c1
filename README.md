# Leadlight

Leadlight makes patterns for stained glass windows, in a terminal. You draw the lead lines. It finds the pieces of glass between them, marks in red those that would be hard to cut, and exports full-size templates with the lengths of lead that you need.

## Your first window
Build the program, and start a new window. Your terminal has to show braille characters, and a larger one shows more detail.

    stet build
    tmp/main tmp/sunrise --width 300 --height 400

Now type these keys, with capitals as shown.
1. **Draw a horizon.** Type `JJJJJ` to move the cursor down, and press Space to start a line. Type `LLLLLL` to cross the frame, and press Space to finish it.
2. **Draw a sun.** Type `H` and press Space. Type `HHHH`, press `]` ten times to bend the line into a half circle, and press Space. The sky turns red, because its curve is too deep to cut.
3. **Fix the sky.** Press `n` to go to the hard piece, and `f` to be offered a line that divides it. Press Space to accept that. There are now four pieces, and none is hard.
4. **Color it.** Press `6` to give the piece at the cursor the color of the sky.
5. **Export it.** Press `e`, and then `q` to quit.

The folder tmp/sunrise now has three files. Print the last two at 100%.
- **pattern.json** is the window itself, which is saved as it changes. Run `tmp/main tmp/sunrise` to open it again.
- **templates.html** has the lengths of lead, any flaws that are left, and the numbered templates on sheets that fit A4 or Letter. A large template is spread over several sheets, each headed with its row and column.
- **window.svg** shows the whole window at full size, colored and numbered.

Sizes are in millimeters, along the middle of the lead. Each template allows for the lead between two pieces (its heart), which is 1.6 mm wide unless you give another width, as in `--lead 2`. You can change that later.

To try a larger window, which has one piece left to fix, run this:

    cp -r examples/tulip tmp/ && tmp/main tmp/tulip

## Keys
| Key | What it does |
|-|-|
| Arrows, or `h` `j` `k` `l` | Move the cursor one step of the grid, or five with Shift |
| `g` | Change the grid to 5, 1, 25 or 10 mm |
| `+` or `=`, `-` | Zoom in, zoom out |
| Space or Enter | Start a line, finish it, or accept an offer |
| `[` `]`, `{` `}` | Bend the line as far as a half circle, or bend it a little |
| Esc | Drop the line, or decline an offer |
| `m` | Pick up the nearer end of the line at the cursor, to move it |
| `x` or Delete | Erase the line at the cursor |
| `0` to `9` | Color the piece at the cursor |
| `n` | Go to the next loose end or hard piece |
| `f` | Offer a line that makes the piece easier to cut |
| `w` | Turn the mirror on or off |
| `s` | Fit the window to an opening, with a border |
| `u`, `r` | Undo, redo |
| `v` | Hide the numbers and marks, or show them |
| `e` | Export |
| `?`, `q` | List the keys, quit |

## Drawing
A line's ends snap to what's near. The cursor shows `o` when it has snapped to lead, and `@` at a *joint*, where lines end or meet. An end that meets no other lead is a *loose end*, and is marked with a red `?`.

Pieces that an edit doesn't touch keep their numbers and colors. So does a piece that only grows or shrinks when you move a line. If pieces merge, the largest one's number and color win.

To draw both sides at once, press `w`. A dashed guide shows a mirror down the middle of the frame, and ends snap to it. Each line that you draw or accept then comes with its mirror image, or *twin*, which you see before you press Space. One `u` takes back both. After that, a twin is an ordinary line, so you move or erase it by itself.

`f` judges a line together with its twin. If your window's sides differ, look at the twin before you accept, since it may leave a loose end or make another piece hard.

## What's hard to cut
A hard piece is hatched in red, with `!` at the trouble. It's hard if its glass has any of these:
- An inward curve that turns more than 100°, or an inward corner of more than 25°.
- A neck that's under 6 mm wide, with wider glass on both sides.
- A *sliver*, which is a point sharper than 25°, a strip under 6 mm wide, a tail that's under 6 mm wide for about 11 mm, or a needle that's under 1 mm wide for 3 mm.
- A hole.

So is a piece that's too small to hold any glass.

## Fitting a window to its opening
`--width` and `--height` only set the size of a new frame. To change it, press `s` and give these in whole millimeters:
- The opening's **width** and **height**. Leave one empty to keep the frame's proportions.
- The **border**, from 0 to 50, is the width of the border lead's face. Half of it lies outside the frame.
- The **gap**, from 0 to 20, is the room on each side between the border and the opening.

Tab goes to the next field, Enter applies the form and Esc drops it. The drawing stretches with the frame, arcs are bent to follow it, and the lead keeps its width. With a border, templates.html gives the four lengths of it to cut, and window.svg has its outer edge as a thin blue line to nail your battens along.

## Limits
**Drawing**
- A line that's retraced is there twice, so the first `x` seems to do nothing.
- Lines that are more than 0.1 mm apart are separate lead, even if one was meant to retrace the other. Both count toward the total, and the gap may become a sliver or a row of tiny red pieces. Erase one, or use `m` to give it the same ends and bend as the other.
- Where two lines run together as one strip out to a tip in open glass, that tip is a loose end, even if you snapped them together there. Draw a line from the tip to other lead, or bend one so that they meet at an angle.
- A moved end can snap back to its own old joint, unless the grid is finer.

**The screen and its marks**
- A strip of just 6 mm, or a hair more, is marked as a sliver. A tapering tail may pass at about 13 mm.
- A wide border can hide a whole piece, with no mark.
- On a terminal with only 16 colors, rose glass is the red of trouble, and hides the hatching.
- In a very large window, the sidebar cuts off the end of its totals.

**Saving**
- Suspending the program doesn't save first.
- If something else changes or replaces an open window's pattern.json, or its whole folder, that pattern is left alone, even if it's damaged. Saving and exporting are refused until you remove it or put the old one back. If you quit before then, your window is printed, and you can save that text as pattern.json in a new folder.
- A pattern that's put there in the very instant of a save or an export can still be overwritten, or get your exports beside it.

**Resizing** is refused if it would change the pieces, their neighbors or the loose ends, open a joint, spoil a mirror image, or leave a line too short or outside the frame. The notice names the piece, line or spot. Press Esc, move or erase a line there, resize, and draw it again. It happens in these ways:
- Shrinking brings lead within 0.1 mm of other lead, or makes a line shorter than 0.5 mm. Enlarging can part lines that had run together.
- New proportions make an arc cross a line that it only just cleared, or miss one that it only just crossed. Of random windows with no slivers, about 3 in 100 were refused at half as wide again, 12 at twice as tall, and none at the same proportions.
- Three or more lines that set off the same way from one joint part in another order at the new size. With five or more, the notice may wrongly say that a piece would disappear.
- Where the sides differ, an end can't both stay on its lines and stay on the mirror or opposite its image.
- An arch would need more than a half circle to go on touching the frame or a line. Even the rounding of an empty side can cause that, so try a height that's 1 mm less.

## What's proved, and what's only tested
The geometry isn't proved. The proofs are about what's done with its results, and say nothing of an edit that stops with an internal error.

**These are proved:**
- No two pieces have the same number. Coloring a piece changes no number, and no other piece's color.
- A change of lines gives a window with just those lines. It's refused only if one of them is found to be too short or to leave the frame.
- A piece that covers exactly the same area after a line is drawn, moved or erased keeps its number and color. A line and its twin count as two edits here. If a move only makes a piece smaller, its number and color are still in use. That they're on the right piece is only tested, and so is that an edit leaves other pieces' outlines alone.
- The pieces, their glass and their flaws are always those worked out from the current lines and lead width. Once the lines are joined, the loose ends are just the points where lead stops without meeting more.
- Each edge counts once toward the lead, even if two pieces share it, and a length is rounded up by less than a millimeter. That overlapping lines become one edge is only tested.
- With the mirror on, if each line has its mirror image, that's still so after you draw a line or accept an offer. Lines and their twins go in as one step of undo, or not at all. Working out an image, and telling whether two lines are the same, are only tested.
- When the size form is applied, each side of the opening that you typed is just the frame, the border and two gaps. That's one step of undo, or changes nothing. A form that's refused leaves the window as it was.
- What's kept for saving and for undo is enough to give back the same pieces, numbers and colors. That undo, redo and opening it again do give them back is only tested.
- A damaged pattern never opens as a blank window. Nothing is saved until a lock has been taken, and nothing is saved or exported unless the pattern has just been found missing, or to be one that the run has on record as its own. That the lock is kept, that it's the same folder each time and that the record is right are only tested.

**These are checked on every call,** and nothing changes if the check fails:
- Each piece's number and color are tied to a point that lies in that piece and in no other.
- A resized window has the same numbers, colors, neighbors and loose ends. Lines that met still do, and lines that were mirror images still are.
- An offered line divides its piece into as many easy and hard parts as it says, and at least one of them holds glass. It lowers the program's own score for the flaws, though every part may still be hard. Apart from its twin, it adds no other piece and doesn't add to the number of loose ends.

**The rest is only tested,** mostly on generated drawings:
- Every enclosed region is exactly one piece, and an end that's snapped to lead meets it.
- The glass is half of the lead's width inside its piece, a hard piece is marked, and lengths are measured correctly.
- A piece that only grows or shrinks in a move keeps its number and color.
- With the mirror off, a piece that one line can cure gets an offer. The search isn't complete, though, and can miss a line where loose lead crowds the flaw.
- A resize puts each line, number and color in the right place, and is seldom refused.
- The keys and the screen work as described, and so does saving, even on a disk that fails partway.
- The exports are read back for their outlines, numbers, colors and lengths. They haven't been tried in a browser or on a printer, so check a sheet's box with a ruler.

[NOTES.md](NOTES.md) has the finer rules, for programmers.
