// A Session runs the view with no terminal.
import ./design { Frame }
import ./geometry { point }

const frame = Frame { width: 300, height: 400 }

fn press(edit app: App, keys: Str, size: (Int, Int) = (80, 24)) -> tui.Frame {
  var session = ui.Session.new(size)
  session.send_keys(keys, uses_alt: false)
  session.render((edit provider) => with ui.View = edit provider { show(edit app) })
}

fn app_after(keys: Str) -> App {
  var app = App.new(frame)
  _ = press(edit app, keys)
  app
}

fn screen_after(keys: Str) -> Text {
  var app = App.new(frame)
  press(edit app, keys).text()
}

test "arrows and letters move the cursor, and Shift moves it five times as far" {
  expect app_after("\x1b[C\x1b[B\x1b[B").cursor == point(10.0, 20.0)
  expect app_after("LL\x1b[1;2Bhk").cursor == point(90.0, 40.0)
  expect screen_after("Lj").contains("At 50, 10")
}

test "the cursor stays in the frame" {
  expect app_after("hK").cursor == point(0.0, 0.0)
  expect app_after("LLLLLLLJJJJJJJJJ").cursor == point(300.0, 400.0)
}

test "the cursor returns to the grid after finer steps" {
  expect app_after("gglll").cursor.x == 3.0
  expect app_after("gglllggl").cursor.x == 10.0
}

test "zooming stops at both ends" {
  expect screen_after("-++").contains("zoom ×4")
  expect app_after("++++++++++").zoom == 7
}

test "a screen of any size can be drawn" (columns: u8, rows: u8) {
  var app = App.new(frame)
  _ = press(edit app, "LJ+", (Int(columns), Int(rows)))
}
