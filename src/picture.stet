// Draws the window, and the cursor over it.
import extra/tui
import ./app { App }
import ./canvas { Canvas }
import ./geometry { Point }
import ./line { Line }
import ./panel { Target }
import ./viewport { Viewport }

const lead_ink: tui.Color = :usual
const draft_ink: tui.Color = :numbered(21)
const cursor_style = tui.Style { bold: true, reverse: true }
const alarm_style = tui.Style { color: :numbered(231), background: :numbered(160), bold: true }

table cursor_mark(target: Target) -> Str {
  :joint => "@"
  :lead  => "o"
  :glass => "+"
}

pub fn draw(edit screen: tui.Frame, app: App) {
  if screen.columns == 0 or screen.rows == 0 { return }

  design = app.panel.design
  viewport = Viewport.new(screen.columns, screen.rows, design.frame, app.zoom, app.cursor)
  var canvas = Canvas.new(viewport)
  for segment in app.panel.mesh.segments() { canvas.stroke(segment, lead_ink) }
  if app.draft_line() is some(line) { stroke_line(edit canvas, line, draft_ink) }
  canvas.show(edit screen)

  for end in app.panel.loose_ends { put_centered(edit screen, viewport, end, "?", alarm_style) }

  aim = app.aim()
  put_centered(edit screen, viewport, aim.at, cursor_mark(aim.onto), cursor_style)
}

fn stroke_line(edit canvas: Canvas, line: Line, ink: tui.Color) {
  for segment in line.segments() { canvas.stroke(segment, ink) }
}

fn put_centered(
  edit screen: tui.Frame,
  viewport: Viewport,
  spot: Point,
  text: Str,
  style: tui.Style,
) {
  (column, row) = viewport.cell_at(spot)
  screen.put(column - (tui.display_width(text) - 1) / 2, row, text, style)
}
