// What the screen shows, and what each key does.
import extra/term_ui as ui
import extra/tui
import ./app { App }
import ./picture

const sidebar_width = 28
const stride = 5  // How many stops the cursor moves with Shift.

table Direction | arrow: tui.Key | letter: Char | capital: Char | right: Int | down: Int {
  west          | :left          | 'h'          | 'H'           | -1         | 0
  south         | :down          | 'j'          | 'J'           | 0          | 1
  north         | :up            | 'k'          | 'K'           | 0          | -1
  east          | :right         | 'l'          | 'L'           | 1          | 0
}

// This runs again after every key or timer, so it changes the state only inside a handler.
pub fn show(edit app: App) {
  handle_cursor_keys(edit app)
  if ui.is_pressed(:char('q')) { ui.quit() }

  ui.row(height: :fill, gap: 1, () => {
    ui.canvas((edit screen) => picture.draw(edit screen, app))
    ui.column(width: :fixed(sidebar_width), () => show_sidebar(app))
  })
}

fn handle_cursor_keys(edit app: App) {
  for direction in Direction.all {
    if ui.is_pressed(direction.arrow) or ui.is_pressed(:char(direction.letter)) {
      app.move_cursor(direction.right, direction.down)
    }

    if ui.is_pressed(direction.arrow, mods: :shift) or ui.is_pressed(:char(direction.capital)) {
      app.move_cursor(direction.right * stride, direction.down * stride)
    }
  }

  if ui.is_pressed(:char('g')) { app.grid = app.grid.next }
  if ui.is_pressed(:char('+')) or ui.is_pressed(:char('=')) { app.zoom_by(1) }
  if ui.is_pressed(:char('-')) { app.zoom_by(-1) }
}

fn show_sidebar(app: App) {
  ui.label("Window {app.frame.width} × {app.frame.height} mm", style: tui.Style { bold: true })
  ui.separator()
  ui.label("At {app.cursor.x.round()}, {app.cursor.y.round()}")
  ui.label("Grid {app.grid.spacing} mm, zoom ×{1 << app.zoom}")
}
