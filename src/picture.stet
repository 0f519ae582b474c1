// Draws the window, and the cursor over it.
import extra/tui
import ./app { App }
import ./canvas { Canvas }
import ./color { Color }
import ./geometry { Bounds, point }
import ./panel { Panel, Piece, Target }
import ./viewport { Viewport }

// These are from the fixed part of the terminal's palette, since they're drawn over the glass.
const black: tui.Color = :numbered(16)
const white: tui.Color = :numbered(231)
const red: tui.Color = :numbered(160)
const blue: tui.Color = :numbered(21)

const cursor_style = tui.Style { color: white, background: black, bold: true }
const alarm_style = tui.Style { color: white, background: red, bold: true }

table cursor_mark(target: Target) -> Str {
  :joint => "@"
  :lead  => "o"
  :glass => "+"
}

pub fn glass_style(color: Color) -> tui.Style {
  tui.Style { color: black, background: :rgb(color.rgb.0, color.rgb.1, color.rgb.2) }
}

pub fn draw(edit screen: tui.Frame, app: App) {
  if screen.columns == 0 or screen.rows == 0 { return }

  frame = app.panel.design.frame
  var canvas = Canvas.new(Viewport.new(screen.columns, screen.rows, frame, app.zoom, app.cursor))
  draw_window(edit canvas, app.panel.value)
  highlighted = if app.draft_line() is some(line) {
    line.segments()
  } else {
    app.piece().region.sides
  }

  for segment in highlighted { canvas.stroke(segment, blue) }

  for piece in app.panel.pieces { draw_number(edit canvas, piece) }
  for end in app.panel.loose_ends { canvas.write(end, "?", alarm_style) }

  // The cursor chooses the piece, so it's shown even when its aim has snapped to another cell.
  canvas.write(app.cursor, "+", tui.Style { color: black })
  aim = app.aim()
  canvas.write(aim.at, cursor_mark(aim.onto), cursor_style)
  canvas.show(edit screen)
}

fn draw_window(edit canvas: Canvas, window: Panel) {
  inside = Bounds { low: point(0.0, 0.0), high: window.design.frame.far_corner() }.grown(-0.5)
  for piece in window.pieces {
    canvas.fill(piece.region, inside, glass_style(piece.label.color).background)
  }

  for segment in window.mesh.segments() { canvas.stroke(segment, black) }
}

// A number that would hide the lead around its piece is left out until the user zooms in.
fn draw_number(edit canvas: Canvas, piece: Piece) {
  text = "{piece.label.number}"
  room = piece.region.clearance(piece.middle) / canvas.viewport.dot_size
  if room >= F64(text.size) + 1.0 { canvas.write(piece.middle, text, tui.Style { color: black }) }
}
