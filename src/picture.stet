// Draws the window, and the cursor over it.
import extra/tui
import ./app { App }
import ./canvas { Canvas }
import ./color { Color }
import ./geometry { Bounds, Segment, point }
import ./mirror
import ./panel { Panel, Piece }
import ./snap { Target }
import ./viewport { Viewport }

// These are from the fixed part of the terminal's palette, since they're drawn over the glass.
const black: tui.Color = :numbered(16)
const white: tui.Color = :numbered(231)
const red: tui.Color = :numbered(160)
const blue: tui.Color = :numbered(21)
const gray: tui.Color = :numbered(242)

// A diagonal stroke. It leaves a piece's own color showing, and works on a terminal with no colors.
const hatching: Char = '\u{2571}'

// A thin, dashed stroke for the mirror. It isn't made of dots, so it can't be taken for lead.
const guide: Char = '\u{250A}'

const cursor_style = tui.Style { color: white, background: black, bold: true }
const alarm_style = tui.Style { color: white, background: red, bold: true }

table cursor_mark(target: Target) -> Str {
  :joint => "@"
  :lead  => "o"
  :glass => "+"
}

pub fn glass_style(color: Color) -> tui.Style {
  tui.Style { color: black, background: :rgb(color.rgb.0, color.rgb.1, color.rgb.2) }
}

pub fn draw(edit screen: tui.Frame, app: App) {
  if screen.columns == 0 or screen.rows == 0 { return }

  frame = app.panel.design.frame
  var canvas = Canvas.new(Viewport.new(screen.columns, screen.rows, frame, app.zoom, app.cursor))

  // An offered line would be hard to see among the marks.
  shows_marks = app.shows_marks and app.mode is not :offering(_, _)
  draw_window(edit canvas, app.panel.value, shows_marks)
  if app.is_mirrored { canvas.rule(mirror.axis(frame), guide, gray) }
  if shows_marks { draw_marks(edit canvas, app) }
  for line in app.pending_lines() { draw_path(edit canvas, line.segments(), blue) }

  // The cursor chooses the piece, so it's shown even when its aim has snapped to another cell.
  canvas.write(app.cursor, "+", tui.Style { color: black })
  aim = app.aim()
  canvas.write(aim.at, cursor_mark(aim.onto), cursor_style)
  canvas.show(edit screen)
}

fn draw_window(edit canvas: Canvas, window: Panel, shows_marks: Bool) {
  inside = Bounds { low: point(0.0, 0.0), high: window.design.frame.far_corner() }.grown(-0.5)
  for piece in window.pieces {
    glass = glass_style(piece.label.color)
    if shows_marks and piece.is_hard() {
      canvas.fill(piece.region, inside, hatching, tui.Style { ..glass, color: red })
    } else {
      canvas.fill(piece.region, inside, ' ', glass)
    }
  }

  draw_path(edit canvas, window.mesh.segments(), black)
}

fn draw_marks(edit canvas: Canvas, app: App) {
  if app.mode is :pointing { draw_path(edit canvas, app.piece().region.sides, blue) }
  for piece in app.panel.pieces {
    for flaw in piece.cut.flaws { canvas.write(flaw.at, "!", alarm_style) }
  }

  for piece in app.panel.pieces { draw_number(edit canvas, piece) }
  for end in app.panel.loose_ends { canvas.write(end, "?", alarm_style) }
}

// A number that would hide the lead around its piece is left out until the user zooms in.
fn draw_number(edit canvas: Canvas, piece: Piece) {
  text = "{piece.label.number}"
  room = piece.region.clearance(piece.middle) / canvas.viewport.dot_size
  if room < F64(text.size) + 0.5 { return }

  canvas.write(
    piece.middle,
    text,
    if piece.is_hard() { alarm_style } else { tui.Style { color: black } },
  )
}

fn draw_path(edit canvas: Canvas, segments: [Segment], ink: tui.Color) {
  for segment in segments { canvas.stroke(segment, ink) }
}
