// Presses keys and reads the screen, for tests. A Session runs the view with no terminal.
import extra/term_ui as ui
import extra/tui
import ./app { App }
import ./design { Design, Frame }
import ./line { Line }
import ./panel { Panel }
import ./view

pub fn new_app(width: Int = 300, height: Int = 400) -> App {
  App.new(Panel.new(Design { frame: Frame { width, height } }))
}

pub fn press(edit app: App, keys: Str, size: (Int, Int) = (80, 24)) -> tui.Frame {
  var session = ui.Session.new(size)
  session.send_keys(keys, uses_alt: false)
  session.render((edit provider) => with ui.View = edit provider { view.show(edit app) })
}

pub fn app_in(width: Int, height: Int, keys: Str) -> App {
  var app = new_app(width, height)
  _ = press(edit app, keys)
  app
}

// These three press the keys in a new window of the usual size.
pub fn app_after(keys: Str) -> App { app_in(300, 400, keys) }

pub fn screen_after(keys: Str) -> Text {
  var app = new_app()
  press(edit app, keys).text()
}

pub fn lines_after(keys: Str) -> List<Line> { app_after(keys).panel.design.lines }

// Two lines that cross at 150, 100. The cursor ends at the bottom of the upright one.
pub const cross = "JJ LLLLLL HHHKK JJJJJJJJ "

// A half circle that hangs from the top of the frame.
pub const bite = "L LLLL]]]]]]]]]] "
