# Leadlight

A stained glass pattern maker for the terminal. Draw the lead lines of a window, and it finds the pieces of glass, marks in red those that would be hard to cut, and exports full-size templates with the lead that you need.

    stet build
    cp -r examples/tulip tmp/ && tmp/main tmp/tulip       # a window with one piece left to fix
    tmp/main tmp/sunrise --width 300 --height 400         # a new one

A window lives in the folder that you name, and is saved as it changes. Sizes are in millimeters, along the middle of the lead. `--lead 1.6` sets the width of the lead between two pieces (its heart), and can be changed later. The terminal needs braille characters, and a larger one shows more detail.

## Keys
| Key | What it does |
|-|-|
| Arrows or `h` `j` `k` `l` | Move the cursor, or five times as far with Shift |
| `g`, `+`, `-` | Change the grid, zoom in, zoom out |
| Space | Start a line, and finish it. Its ends snap to lead (`o`) and to joints (`@`) |
| `[` `]`, `{` `}`, Esc | Bend the line as far as a half circle, bend it a little, or drop it |
| `w` | Turn the mirror on or off, to give new lines a twin |
| `m`, `x` | Move the line at the cursor, or erase it |
| `0` to `9` | Color the piece at the cursor |
| `n` | Go to the next loose end (a red `?`) or hard piece (hatched in red, with `!` at the trouble) |
| `f` | Offer a line that makes the piece easier. Space accepts it |
| `s` | Fit the window to an opening, with a border |
| `u`, `r` | Undo, redo |
| `v` | Hide the numbers and marks, or show them |
| `e` | Export |
| `?`, `q` | List the keys, quit |

In the new window, type `JJJJJ LLLLLL ` (with its two spaces) for a horizon, and `H HHHH]]]]]]]]]] ` for a sun. The sky turns red, since its curve is too deep. Type `nf` and Space to divide it, and `e`.

Exporting writes two files to the folder. Print them at 100%.
- **templates.html** has the lengths of lead, any flaws that are left, and the numbered templates on sheets that fit A4 or Letter. A large template is spread over several sheets, each headed with its row and column. Those that would hold none of its glass are left out.
- **window.svg** is the whole window at full size, colored and numbered.

## Drawing both sides at once
`w` turns on a mirror, which stands upright halfway across the frame. A faint dashed guide shows its place, wherever lead doesn't cover it. In a new window, `wJJ KKLL ` cuts off both top corners.
- Each line that you draw or accept comes with its mirror image as a twin, which you see before you press Space. One `u` takes back both.
- An end that you draw or move snaps to the mirror, at any width. A joint comes first, then the nearest point where the mirror crosses lead or the frame, then other lead, and last the mirror in open glass. The mirror isn't lead, so an end that meets nothing there is loose.
- There's no twin if the line is its own mirror image, or the window already has that twin, to within 0.1 mm at the ends and the middle.
- Once it's added, a twin is an ordinary line. Moving, erasing and coloring work on one line or piece.
- `f` judges a line together with its twin, since both may cut the same piece, so it may offer another line than it would with the mirror off. Where the window's sides differ, look at the twin before you accept: it may end in open glass, or make another piece hard.

## Fitting a window to its opening
`--width` and `--height` only set a new frame. To change one, press `s` and give these in whole millimeters:
- The opening's **width** and **height**. Leave one empty to keep the frame's proportions.
- **Border**, from 0 to 50: the width of the border lead's face. Half of it lies outside the frame.
- **Gap**, from 0 to 20: the room on each side, between the border and the opening.

Tab goes to the next field, Enter applies the form and Esc drops it. Each side of the finished window is the opening's less two gaps, and each side of the frame is that less the border. With a border, templates.html gives the four lengths of it to cut, and window.svg has its outer edge as a thin blue line to nail your battens along.

The drawing stretches with the frame, and the lead keeps its width.
- Ends go to their stretched places. One that met a line partway along goes to the nearest point of that line, or to where its lines still meet if it was on several.
- Lines that are mirror images stay so, and an end on the mirror stays on it, whether the mirror is on or off. So an end may move to match its image, or slide along its line to the mirror.
- A stretched arc would be part of an ellipse. It becomes the arc of a circle that stands as far from its chord as that would, so a level arc in a frame that's half as tall again goes from bend 40 to 60. Its bend is at least 1 and at most 100, a half circle, and it's flattened if it would leave the frame.
- Bends are rounded to whole numbers, unless that would spoil something, such as an arch that touches the frame. Then they keep their fractions, until you next bend them.

## Numbers and colors when a line moves
A piece that only grows or only shrinks keeps its number and color. If pieces merge, the largest one's win. Opening a gap into a piece merges it with its neighbor, and so does moving one of its edges right past the other, even if the line cuts out a new piece as well. NOTES.md says how that's told from growing.

If a piece both gains and loses glass, or falls into parts, its number and color go with its middle. But if the line passed over its middle and joined that to other glass, they stay with its largest part that the line didn't pass over. If another piece has the better right to that part, they go to any other that's free.

## What's hard to cut
These are measured on the glass, after it's shrunk to allow for the lead. Angles are those of the true arcs, to within about 2°.
- An inward curve that turns more than 100°, or an inward corner of more than 25°. A curve that turns 25° within 3 mm counts as a corner.
- A neck under 6 mm wide, if the glass is at least half a millimeter wider on both sides of it.
- A sliver: a point sharper than 25°, a strip under 6 mm wide, a tail that's under 6 mm wide for about 11 mm, or a needle that's under 1 mm wide for 3 mm.
- A piece with a hole, or one that's too small to hold any glass.

## Limits
- If something else changes or replaces an open window's pattern.json, or its whole folder, that pattern is left alone, even if it's damaged. Saving and exporting are refused until you remove it or put back the one that was there, and if you quit before then, your window is printed. To keep it, save that text as pattern.json in a new folder.
  - The pattern is looked at when there's a change to save, when you export and when you quit. One that's put there in the instant between that last look and the writing can still be overwritten, or get your exports beside it.
- Where two lines run together as one strip out to a tip in open glass, that tip is a loose end, even if you snapped them together there. Draw a line from the tip to other lead, or bend one of the two so that they meet at an angle.
- Lines that are more than 0.1 mm apart are separate lead, even if one was meant to retrace the other. Both count toward the total, and the gap may become a sliver or a row of red specks. Erase one with `x`, or use `m` to give it the same ends and bend as the other.
- A resize is refused if it would change the pieces, their neighbors or the loose ends, open a joint, spoil a mirror image, or leave a line too short or outside the frame. The notice names the piece, line or spot, as it is now. Press Esc, move or erase a line there, resize, and draw it again. It happens in these ways:
  - Shrinking brings lead within 0.1 mm of other lead, or makes a line shorter than 0.5 mm. Enlarging can likewise part lines that had run together.
  - A change of proportions makes an arc cross or miss a line that it only just cleared or crossed, as at a sharp point or where three lines cross at one spot. Of random windows with no slivers, about 3 in 100 were refused at half as wide again, 12 at twice as tall, and none at the same proportions.
  - Three or more lines that set off in the same direction from one joint run as one strip at first, and may leave it in another order at another size. That changes which pieces share its edge. With five or more, the notice may instead name a piece between them as one that would disappear.
  - Where the sides differ, an end can't both stay on its lines and stay on the mirror or opposite its image.
  - An arch that touches the frame or a line would need more than a half circle to reach it. So a half circle that touches the top can be made wider for its height, but not taller, even by the rounding of an empty side. Then try a height that's 1 mm less.

## What's proved, and what's tested
The geometry isn't proved. Joining lines that meet, finding and shrinking the pieces, judging what's hard, measuring lengths and working out a mirror image are only tested. So are the keys, the screen and the exports. The proofs are about what's done with the geometry's results, and say nothing of an edit that stops with an internal error (a panic).

**Proved:**
- No two pieces have the same number, and coloring a piece changes no other piece's color, and no number.
- A change of lines gives a window with just those lines, in the same frame and lead. It's refused only if one of them is found to be too short or to leave the frame.
- A piece that covers exactly the same area after a line is drawn, moved or erased keeps its number and color. For a line with a twin, that's proved of each in turn. That an edit leaves other pieces' outlines alone is only tested, and so is a piece whose outline shifts by a hair.
- If a move only makes a piece smaller, its number and color are still in use. That they're on the right piece is only tested.
- With the mirror on, if each line has its mirror image in the window, that's still so after a line is drawn or an offer accepted. A twin is the image of an added line, and doesn't repeat a line that's there. Telling whether two lines are the same is only tested.
- Lines and their twins go in together, as one step of undo. If one of them can't be drawn, nothing changes. Turning the mirror on or off leaves the window and its history as they were.
- The pieces, their glass and their flaws are always those worked out from the current lines and lead width.
- Once the lines are joined, the loose ends are just the points where a strip of lead stops without meeting another.
- The lengths of lead add up to each edge counted once, even if two pieces share it, and the total for the screen is the same sum. A length is rounded up by less than a millimeter. That overlapping lines become one edge is only tested.
- When the size form is applied, the window has the border and gap that were typed, and each side of the opening that was typed is just the frame, the border and two gaps. The finished size is the opening less two gaps. The form finds an empty side to the nearest millimeter, halves up. It takes any four numbers that describe a frame within the limits, though the resize may still be refused.
- A form that's refused leaves the window and its history as they were. One that's applied is one step of undo, or changes nothing. If the frame's size stays the same, so do the lines and the pieces.
- What's kept of a window for saving and for undo is enough to give back the same pieces, numbers and colors. That undo, redo and opening it again do give them back is only tested.
- No pattern is saved until a lock has been taken, and a pattern has been read or found to be missing. Reading a pattern gives the frame, lead and lines in the file, and never a blank window in place of a damaged one. That it's the same folder each time, that the lock is kept, and that exporting leaves the pattern alone are only tested.
- A save or an export goes ahead only if the pattern has just been found missing, or to be one that the run has on record as its own. A save adds nothing to that record but what it writes. That the record starts with just what was read and drops older saves, and that a window which can't be saved is printed, are only tested.

**Checked on every call:**
- Each piece's number and color are tied to a point, which lies in that piece and in no other. No point that's used to follow a piece through an edit lies in two pieces. If either is false, the program reports a panic, and that edit isn't made.
- A resized window has the same numbers and colors, the same pairs of neighbors and the same loose ends, and lines that met still do. Lines that were mirror images still are, to within 0.1 mm. Otherwise the resize is refused. A speck of lead under 1 mm long where two lines cross doesn't make two pieces neighbors.
- An offered line divides its piece into as many easy and hard parts as it says, which is at least two in all. It adds no other piece, and doesn't add to the number of loose ends. It lowers the program's own score for the window's flaws, though every part may still be hard. At least one part holds glass.
- If an offered line has a twin, the parts are counted and their glass is looked for with both in place, and only that piece's flaws are scored. The twin may divide other pieces, make them hard or leave a loose end.

**Only tested,** mostly on generated drawings. Some crowd a 100 mm square with near misses. Others are up to 900 × 1,200 mm, with lead from 0.1 to 10 mm and up to 24 lines, most of which end partway along arcs.
- Every enclosed region is exactly one piece, and an end that's snapped to lead meets it. Lines that only draw apart from a joint make no piece there, which is tried on fans of up to five lines, from 3 mm to 4 m long, and on up to 40 arches inside one another.
- A piece that only grows or shrinks in a move keeps its number and color, and a small move loses none that would have stayed with its piece's middle.
- A resize puts the lines where the rules above say, keeps an end on the mirror, leaves each number and color on the right piece, and is seldom refused. Undo and redo bring back the window from before and after it, and the cursor stays in the frame.
- An end snaps to the mirror in the order given above.
- A line and its twin give new pieces the numbers and colors that drawing them in turn would.
- The glass is half of the lead's width inside its piece.
- A hard piece is marked. Tests look for missed curves, corners, points, needles and necks by their own measurements.
- With the mirror off, an offer leaves the other pieces alone, and a piece that one line can cure gets an offer. The search isn't complete, and can miss a line where loose lead crowds the flaw.
- The exported files are read back, for each template's outline, number, color and place on its sheets, for the lengths of lead and the border's outer edge, and to see that every sheet has some glass. They haven't been tried in a browser or on a printer, so check a sheet's box with a ruler.
- Saving, even on a disk that fails partway, and the keys and the screen.
