# Leadlight

A stained glass pattern maker for the terminal. Draw the lead lines of a window, and it finds the pieces of glass, marks in red those that would be hard to cut, and exports full-size templates with the lead that you need.

    stet build
    cp -r examples/tulip tmp/ && tmp/main tmp/tulip       # a window with one piece left to fix
    tmp/main tmp/sunrise --width 300 --height 400         # a new one

A window lives in the folder that you name, and is saved as it changes. Sizes are in millimeters, along the middle of the lead. `--lead 1.6` sets the width of the lead between two pieces (its heart), and can be changed later. The terminal needs braille characters, and a larger one shows more detail.

## Keys
| Key | What it does |
|-|-|
| Arrows or `h` `j` `k` `l` | Move the cursor, or five times as far with Shift |
| `g`, `+`, `-` | Change the grid, zoom in, zoom out |
| Space | Start a line, and finish it. Its ends snap to lead (`o`) and to joints (`@`) |
| `[` `]`, `{` `}`, Esc | Bend the line as far as a half circle, bend it a little, or drop it |
| `m`, `x` | Move the line at the cursor, or erase it |
| `0` to `9` | Color the piece at the cursor |
| `n` | Go to the next loose end (a red `?`) or hard piece (hatched in red, with `!` at the trouble) |
| `f` | Offer a line that makes the piece easier. Space accepts it |
| `u`, `r` | Undo, redo |
| `v` | Hide the numbers and marks, or show them |
| `e` | Export |
| `?`, `q` | List the keys, quit |

In the new window, type `JJJJJ LLLLLL ` (with its two spaces) for a horizon, and `H HHHH]]]]]]]]]] ` for a sun. The sky turns red, since its curve is too deep. Type `nf` and Space to divide it, and `e`.

Exporting writes two files to the folder. Print them at 100%.
- **templates.html** has the lengths of lead, any flaws that are left, and the numbered templates on sheets that fit A4 or Letter. A large template is spread over several sheets.
- **window.svg** is the whole window at full size, colored and numbered.

## What's hard to cut
These are measured on the glass, after it's shrunk to allow for the lead.
- An inward curve that turns more than 100°, or an inward corner of more than 25°.
- A neck under 6 mm wide.
- A sliver: a point sharper than 25°, or a strip or a long tail under 6 mm wide.
- A piece with a hole, or one that's too small to hold any glass.

## What's proved, and what's tested
**Proved:**
- No two pieces have the same number.
- Each piece's number and color are pinned to a point in it. After an edit, a region gets the first of those that was found in it, unchanged. Finding them, and so that an untouched piece keeps its own, is only tested.
- Coloring a piece changes no other piece's color, and no number.
- No edge between two points of the lead is listed twice, and the strips of lead add up to each edge counted once. That overlapping lines become the same edges is only tested, and so are an edge's length and what's printed.

**Checked on every call:** an offered line makes as many parts as it says, lessens the window's flaws by the program's own weighing, and doesn't add to the number of loose ends.

**Only tested,** mostly on generated drawings: that every enclosed region is exactly one piece, loose ends, snapping, shrinking, finding flaws, saving, exporting and the screen. The exported files haven't been tried in a browser or on a printer, so check a sheet's box with a ruler.
