// Draws the window, and the cursor over it.
import extra/tui
import ./app { App }
import ./canvas { Canvas }
import ./geometry { Point }
import ./line { Line }
import ./viewport { Viewport }

const lead_ink: tui.Color = :usual
const draft_ink: tui.Color = :numbered(21)
const cursor_style = tui.Style { bold: true, reverse: true }

pub fn draw(edit screen: tui.Frame, app: App) {
  if screen.columns == 0 or screen.rows == 0 { return }

  design = app.panel.design
  viewport = Viewport.new(screen.columns, screen.rows, design.frame, app.zoom, app.cursor)
  var canvas = Canvas.new(viewport)
  for side in design.frame.sides() { canvas.stroke(side, lead_ink) }
  for line in design.lines { stroke_line(edit canvas, line, lead_ink) }
  if app.draft_line() is some(line) { stroke_line(edit canvas, line, draft_ink) }
  canvas.show(edit screen)

  put_centered(edit screen, viewport, app.cursor, "+", cursor_style)
}

fn stroke_line(edit canvas: Canvas, line: Line, ink: tui.Color) {
  for segment in line.segments() { canvas.stroke(segment, ink) }
}

fn put_centered(
  edit screen: tui.Frame,
  viewport: Viewport,
  spot: Point,
  text: Str,
  style: tui.Style,
) {
  (column, row) = viewport.cell_at(spot)
  screen.put(column - (tui.display_width(text) - 1) / 2, row, text, style)
}
