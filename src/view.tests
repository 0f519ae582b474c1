// What the screen shows, and what each key does.
import ./design { Design }
import ./geometry { point }
import ./line { Line }
import ./pieces { label, label_at }
import ./sessions { app_after, app_in, bite, cross, lines_after, new_app, press, screen_after }
import ./sketches { drawn }
import ./windows { tulip }

test "arrows and letters move the cursor, and Shift moves it five times as far" {
  expect app_after("\x1b[C\x1b[B\x1b[B").cursor == point(10.0, 20.0)
  expect app_after("LL\x1b[1;2Bhk").cursor == point(90.0, 40.0)
  expect screen_after("Lj").contains("At 50, 10")
}

test "the cursor stays in the frame" {
  expect app_after("hK").cursor == point(0.0, 0.0)
  expect app_after("LLLLLLLJJJJJJJJJ").cursor == point(300.0, 400.0)
}

test "the cursor returns to the grid after finer steps" {
  expect app_after("gglll").cursor.x == 3.0
  expect app_after("gglllggl").cursor.x == 10.0
}

test "zooming stops at both ends" {
  expect screen_after("-++").contains("zoom ×4")
  expect app_after("++++++++++").zoom == 7
}

test "= zooms in as + does" { expect screen_after("==").contains("zoom ×4") }

test "g goes through the grids, and back to the first" {
  for index, spacing in [5, 1, 25, 10] {
    expect screen_after("g".repeat(index + 1)).contains("Grid {spacing} mm")
  }
}

test "a screen of any size can be drawn" (columns: u8, rows: u8) {
  set_time_limit(120s)  // The largest screens have 65,000 cells.
  var app = new_app()
  _ = press(edit app, "LJ+", (Int(columns), Int(rows)))
}

test "Space starts and finishes a line, brackets bend it, and Esc drops it" {
  (from, to) = (point(50.0, 50.0), point(150.0, 50.0))
  expect lines_after("LJ LL ") == [Line { from, to }]
  expect lines_after("LJ L]]L\{\r") == [Line { from, to, bend: 19 }]
  expect lines_after("LJ LL[[[[[[[[[[[[ ") == [Line { from, to, bend: -100 }]
  expect lines_after("LJ LL\x1b ").is_empty()
  expect screen_after("LJ LL").contains("Line 100 mm, bend 0")
}

test "a line that's refused can be corrected" {
  expect screen_after("L  ").contains("two different ends")
  expect screen_after("L LL[ ").contains("can't leave the frame")
  expect not screen_after("L LL[ ]").contains("can't leave the frame")
  expect lines_after("L LL[ ]] ").size == 1
}

test "a line's ends snap to other lead, and one in open glass is flagged" {
  // The first line ends at 53, 50, which the second reaches from a stop at 50, 50.
  loose = "J Lgglll gg"
  expect screen_after("{loose}h").contains("At 53, 50 on a joint")
  expect screen_after("{loose}J").contains("? 1 loose end")
  expect app_after("{loose}h K ").panel.loose_ends.is_empty()
}

// Counts the cells of the picture, which is left of the sidebar, whose style `is_wanted`.
fn count_cells(screen: tui.Frame, is_wanted: fn(tui.Style) -> Bool) -> Int {
  var count = 0
  for row in screen.runs() {
    var column = 0
    for run in row {
      for _ in run.text.chars {
        if column < screen.columns - sidebar_width and is_wanted(run.style) { count += 1 }
        column += 1
      }
    }
  }

  count
}

test "a digit colors the piece under the cursor, and no other" {
  var app = new_app()
  screen = press(edit app, "JJ LLLLLL HJ7KK3")
  expect screen.text().contains("2 pieces") and screen.text().contains("Piece 2, yellow")
  expect app.panel.pieces.map(piece => piece.label.color) == [Color.blue, Color.yellow]

  // The line is a quarter of the way down.
  blue = count_cells(screen, style => style.background == picture.glass_style(:blue).background)
  yellow = count_cells(screen, style => style.background == picture.glass_style(:yellow).background)
  expect (F64(blue) / F64(yellow)).is_near(3.0, 0.4)
}

test "x erases the line at the cursor" {
  expect lines_after("{cross}Kx") == lines_after(cross)[..1]
  expect lines_after("{cross}KKKKKKHx") == lines_after(cross)[1..]
  expect screen_after("{cross}Hx").contains("There's no line here")
}

test "Enter draws a line as Space does, and Delete erases it as x does" {
  level = "JJ\rLLLLLL\r"
  expect screen_after(level).contains("2 pieces, 1,700 mm lead")
  expect screen_after("{level}H\x1b[3~").contains("1 piece, 1,400 mm lead")
}

test "where two lines cross, x erases the later one" {
  keys = "{cross}KKKKKKx"
  expect lines_after(keys) == [drawn(0, 100, 300, 100)]
  expect screen_after(keys).contains("2 pieces, 1,700 mm lead")
}

test "m picks a line up by its nearer end, and keeps its shape" {
  arc = Line { from: point(50.0, 50.0), to: point(150.0, 50.0), bend: 20 }
  expect lines_after("LJ LL]] mh ") == [Line { ..arc, to: point(140.0, 50.0) }]
  expect lines_after("LJ LL]] HHm ") == [arc.reversed()]
  expect lines_after("LJ LL]] mJ\x1b") == [arc]
  expect screen_after("LJ LL]] m").contains("in open glass")
}

test "undo and redo go through every change, with its numbers and colors" {
  changes = [cross, "KH3", "LL7", "Hx", "KKKKKHmK "]
  var app = new_app(), history: List<Design> = []
  for keys in changes {
    _ = press(edit app, keys)
    history.push(app.panel.design)
  }

  for design in reverse history[..history.size - 1] {
    _ = press(edit app, "u")
    expect app.panel.design == design
  }

  for design in history[1..] {
    _ = press(edit app, "r")
    expect app.panel.design == design
  }

  expect press(edit app, "u1r").text().contains("nothing to redo")
  expect screen_after("0u").contains("nothing to undo")
}

fn is_red(style: tui.Style) -> Bool {
  style.color is :numbered(160) or style.background is :numbered(160)
}

test "a piece's glass is smaller than the piece by the lead" {
  expect screen_after("").contains("Glass 298.4 × 398.4 mm")
}

test "a piece that's hard to cut is red, until the marks are turned off" {
  var app = new_app()
  expect count_cells(press(edit app, "JJ LLLLLL "), is_red) == 0

  app = new_app()
  screen = press(edit app, "{bite}JJJJ")
  expect screen.text().contains("1 hard to cut") and screen.text().contains("! deep inward curve")
  expect count_cells(screen, is_red) > 400
  expect count_cells(press(edit app, "v"), is_red) == 0
}

test "a loose end is marked in red in the picture" {
  var app = new_app()
  expect count_cells(press(edit app, "JJ LL JJ"), is_red) == 1
  expect count_cells(press(edit app, "KK LLLL "), is_red) == 0
}

test "moving a line flags an end that was snapped to it, until it's moved back" {
  tee = "JJ LLLLLL HHH JJJJJJ KKKKKKLLL"
  expect app_after(tee).panel.loose_ends.is_empty()
  expect app_after("{tee}mK ").panel.loose_ends == [point(150.0, 100.0)]
  expect app_after("{tee}mK mJ ").panel.loose_ends.is_empty()
}

test "the lead is added up as lines are drawn" {
  expect screen_after("").contains("1 piece, 1,400 mm lead")
  expect screen_after(cross).contains("4 pieces, 2,100 mm lead")
}

test "? lists the keys, which do nothing until it's closed" {
  expect screen_after("?").contains("! shows where.")
  expect app_after("?L\x1bJ").cursor == point(0.0, 50.0)
}

test "?, Space, Enter and q each close the list of keys, and do nothing else" {
  keys = "?{each("?", " ", "\r", "q")}"
  expect screen_after(keys) == screen_after("") and app_after(keys).mode is :pointing
  expect screen_after("{keys}L").contains("At 50, 0")
}

const any_key = "  LLJJHKljhk[]}gmxnfur37vw+-?\x1bs\t\r\x7f"

test "whatever keys are pressed, undo leads back to the empty frame" (choices: List<u8>) {
  var app = new_app()
  _ = press(
    edit app,
    choices.first_items(60).map(choice => "{Char(any_key[choice % any_key.size])}").join(""),
  )
  _ = press(edit app, "\x1b\x1b" + "u".repeat(app.past.size))
  expect app.panel.design == new_app().panel.design
}

// Piece 1, the sky, is above a line at 250 mm, and piece 2, the sea, is below it.
const horizon = "JJJJJ LLLLLL HK6JJ7"

test "the sky and the sea keep their labels when the horizon is bent, and through undo and redo" {
  app = app_after("{horizon}Km[[[[[[[[[[ {each("", "u", "ur")}")
  expect label_at(app.panel.value, 150, 50) == label(1, :sky)
  expect label_at(app.panel.value, 150, 350) == label(2, :blue)
}

test "a corner keeps its label when it grows over most of the window" {
  app = app_after("JJ KKLL Hj3JJJ5KKKkLmLLLLJJJJJJJJ ")
  expect label_at(app.panel.value, 200, 50) == label(2, :yellow)
  expect label_at(app.panel.value, 50, 350) == label(1, :green)
}

test "the tulip keeps its labels when a leaf is made thinner" {
  before = tulip()
  var app = App.new(before)
  _ = press(edit app, "LLLLJJJJjjjm]]] ")
  expect app.panel.pieces.size == 13
  expect label_at(app.panel.value, 209, 248) == label(7, :green)
  expect label_at(app.panel.value, 205, 240) == label(11, :sky)
  for piece in before.pieces.filter(each => each.label.number != 7) {
    expect app.panel.pieces[app.panel.piece_at(piece.middle)].label == piece.label
  }
}

test "pulling the horizon's end back merges the sea into the larger sky" {
  app = app_after("{horizon}KmHH ")
  expect app.panel.pieces.size == 1 and label_at(app.panel.value, 150, 350) == label(1, :sky)
  expect app.panel.loose_ends == [point(200.0, 250.0)]
}

test "the finished size and the opening are shown if there's a border or a gap" {
  (border, gap, finished, opening) = each(
    (12, 2, "312 × 412", "316 × 416"),
    (1, 0, "301 × 401", "301 × 401"),
    (0, 1, "300 × 400", "302 × 402"),
  )

  var app = App.new(Panel.new(Design { ..new_app().panel.design, border, gap }))
  screen = press(edit app, "").text()
  expect screen.contains("Window 300 × 400 mm")
  expect screen.contains("Finished {finished} mm") and screen.contains("Opening {opening} mm")
  expect not screen_after("").contains("Finished") and not screen_after("").contains("Opening")
}

test "an arch inside an arch makes three pieces, and can be resized" {
  (width, keys, frame) = each(
    (400, "JJJJJJJJ LLLLLLLL[[[[[[[[[[  HHHH]]]]]]]]]] ", Frame { width: 390, height: 390 }),
    (300, "JJJJJJJJ LLLLLL[[[[[[[[[[  HHH]]]]]]]]]] ", Frame { width: 450, height: 600 }),
  )

  var app = app_in(width, 400, keys)
  expect app.panel.pieces.size == 3

  _ = press(edit app, "s{frame.width}\t{frame.height}\r")
  expect app.panel.design.frame == frame and app.panel.pieces.size == 3
}

test "a yin-yang has six pieces" {
  keys = "JJJJ LLLLLLLL[[[[[[[[[[  HHHHHHHH[[[[[[[[[[  LLLL[[[[[[[[[[  LLLL]]]]]]]]]] "
  expect app_in(400, 400, keys).panel.pieces.size == 6
}
