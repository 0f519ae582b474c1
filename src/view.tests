// The cursor, the picture, the sidebar and the list of keys. The keys that edit a window are tested
// in the files whose names end in _keys.
import ./design { Design }
import ./geometry { point }
import ./sessions { app_after, bite, cross, new_app, press, screen_after }

// Counts the cells of the picture, which is left of the sidebar, whose style `is_wanted`.
fn count_cells(screen: tui.Frame, is_wanted: fn(tui.Style) -> Bool) -> Int {
  var count = 0
  for row in screen.runs() {
    var column = 0
    for run in row {
      for _ in run.text.chars {
        if column < screen.columns - sidebar_width and is_wanted(run.style) { count += 1 }
        column += 1
      }
    }
  }

  count
}

fn is_red(style: tui.Style) -> Bool {
  style.color is :numbered(160) or style.background is :numbered(160)
}

test "arrows and letters move the cursor, and Shift moves it five times as far" {
  expect app_after("\x1b[C\x1b[B\x1b[B").cursor == point(10.0, 20.0)
  expect app_after("LL\x1b[1;2Bhk").cursor == point(90.0, 40.0)
  expect screen_after("Lj").contains("At 50, 10")
}

test "the cursor stays in the frame" {
  expect app_after("hK").cursor == point(0.0, 0.0)
  expect app_after("LLLLLLLJJJJJJJJJ").cursor == point(300.0, 400.0)
}

test "the cursor returns to the grid after finer steps" {
  expect app_after("gglll").cursor.x == 3.0
  expect app_after("gglllggl").cursor.x == 10.0
}

test "g goes through the grids, and back to the first" {
  for index, spacing in [5, 1, 25, 10] {
    expect screen_after("g".repeat(index + 1)).contains("Grid {spacing} mm")
  }
}

test "zooming stops at both ends" {
  expect screen_after("-++").contains("zoom ×4")
  expect app_after("++++++++++").zoom == 7
}

test "= zooms in as + does" { expect screen_after("==").contains("zoom ×4") }

test "a screen of any size can be drawn" (columns: u8, rows: u8) {
  set_time_limit(120s)  // The largest screens have 65,000 cells.
  var app = new_app()
  _ = press(edit app, "LJ+", (Int(columns), Int(rows)))
}

test "a piece's glass is smaller than the piece by the lead" {
  expect screen_after("").contains("Glass 298.4 × 398.4 mm")
}

test "the lead is added up as lines are drawn" {
  expect screen_after("").contains("1 piece, 1,400 mm lead")
  expect screen_after(cross).contains("4 pieces, 2,100 mm lead")
}

test "the finished size and the opening are shown if there's a border or a gap" {
  (border, gap, finished, opening) = each(
    (12, 2, "312 × 412", "316 × 416"),
    (1, 0, "301 × 401", "301 × 401"),
    (0, 1, "300 × 400", "302 × 402"),
  )

  var app = App.new(Panel.new(Design { ..new_app().panel.design, border, gap }))
  screen = press(edit app, "").text()
  expect screen.contains("Window 300 × 400 mm")
  expect screen.contains("Finished {finished} mm") and screen.contains("Opening {opening} mm")
  expect not screen_after("").contains("Finished") and not screen_after("").contains("Opening")
}

test "a digit colors the piece under the cursor, and no other" {
  var app = new_app()
  screen = press(edit app, "JJ LLLLLL HJ7KK3")
  expect screen.text().contains("2 pieces") and screen.text().contains("Piece 2, yellow")
  expect app.panel.pieces.map(piece => piece.label.color) == [Color.blue, Color.yellow]

  // The line is a quarter of the way down.
  blue = count_cells(screen, style => style.background == picture.glass_style(:blue).background)
  yellow = count_cells(screen, style => style.background == picture.glass_style(:yellow).background)
  expect (F64(blue) / F64(yellow)).is_near(3.0, 0.4)
}

test "a piece that's hard to cut is red, until the marks are turned off" {
  var app = new_app()
  expect count_cells(press(edit app, "JJ LLLLLL "), is_red) == 0

  app = new_app()
  screen = press(edit app, "{bite}JJJJ")
  expect screen.text().contains("1 hard to cut") and screen.text().contains("! deep inward curve")
  expect count_cells(screen, is_red) > 400
  expect count_cells(press(edit app, "v"), is_red) == 0
}

test "a loose end is marked in red in the picture" {
  var app = new_app()
  expect count_cells(press(edit app, "JJ LL JJ"), is_red) == 1
  expect count_cells(press(edit app, "KK LLLL "), is_red) == 0
}

test "? lists the keys, which do nothing until it's closed" {
  expect screen_after("?").contains("! shows where.")
  expect app_after("?L\x1bJ").cursor == point(0.0, 50.0)
}

test "?, Space, Enter and q each close the list of keys, and do nothing else" {
  keys = "?{each("?", " ", "\r", "q")}"
  expect screen_after(keys) == screen_after("") and app_after(keys).mode is :pointing
  expect screen_after("{keys}L").contains("At 50, 0")
}
