// What the screen shows, and what each key does.
import extra/term_ui as ui
import extra/tui
import ./app { App, Mode }
import ./color { Color }
import ./design { Frame }
import ./form { Field, Form }
import ./lead
import ./panel { Panel, Piece }
import ./picture

const sidebar_width = 28
const bold = tui.Style { bold: true }
const red = tui.Style { color: :red, bold: true }
const stride = 5  // How many stops the cursor moves with Shift.

table Direction | arrow: tui.Key | letter: Char | capital: Char | right: Int | down: Int {
  west          | :left          | 'h'          | 'H'           | -1         | 0
  south         | :down          | 'j'          | 'J'           | 0          | 1
  north         | :up            | 'k'          | 'K'           | 0          | -1
  east          | :right         | 'l'          | 'L'           | 1          | 0
}

// This runs again after every key or timer, so it changes the state only inside a handler.
pub fn show(edit app: App) {
  // A notice lasts until the next key, which is then handled as usual.
  ui.intercept_keys(_ => {
    app.notice = ""
    false
  })

  handle_cursor_keys(edit app)
  match app.mode {
    :pointing => handle_pointing_keys(edit app)
    :drawing(_) => handle_drawing_keys(edit app)
    :offering(_, _) => handle_offer_keys(edit app)
    :sizing(_) => handle_form_keys(edit app)
  }

  if ui.is_pressed(:char('w')) { app.toggle_mirror() }
  if ui.is_pressed(:char('v')) { app.shows_marks = not app.shows_marks }
  if ui.is_pressed(:char('?')) { app.shows_help = true }
  if ui.is_pressed(:char('q')) { ui.quit() }

  ui.row(height: :fill, gap: 1, () => {
    ui.canvas((edit screen) => picture.draw(edit screen, app))
    ui.column(width: :fixed(sidebar_width), () => show_sidebar(app))
  })

  show_status(app)
  if app.shows_help { show_help(edit app) }
}

fn handle_cursor_keys(edit app: App) {
  for direction in Direction.all {
    if ui.is_pressed(direction.arrow) or ui.is_pressed(:char(direction.letter)) {
      app.move_cursor(direction.right, direction.down)
    }

    if ui.is_pressed(direction.arrow, mods: :shift) or ui.is_pressed(:char(direction.capital)) {
      app.move_cursor(direction.right * stride, direction.down * stride)
    }
  }

  if ui.is_pressed(:char('g')) { app.grid = app.grid.next }
  if ui.is_pressed(:char('+')) or ui.is_pressed(:char('=')) { app.zoom_by(1) }
  if ui.is_pressed(:char('-')) { app.zoom_by(-1) }
}

fn is_confirmed() -> Bool { ui.is_pressed(:char(' ')) or ui.is_pressed(:enter) }

fn digit_for(color: Color) -> Char { Char("0123456789"[Int(color)]) }

fn handle_pointing_keys(edit app: App) {
  if is_confirmed() { app.start_line() }
  if ui.is_pressed(:char('m')) { app.pick_up_line() }
  if ui.is_pressed(:char('x')) or ui.is_pressed(:delete) { app.erase_line() }
  if ui.is_pressed(:char('n')) { app.go_to_next_trouble() }
  if ui.is_pressed(:char('f')) { app.ask_for_offer() }
  if ui.is_pressed(:char('s')) { app.open_form() }
  if ui.is_pressed(:char('u')) { app.undo() }
  if ui.is_pressed(:char('r')) { app.redo() }
  for color in Color.all {
    if ui.is_pressed(:char(digit_for(color))) { app.paint(color) }
  }
}

fn handle_drawing_keys(edit app: App) {
  if ui.is_pressed(:char('[')) { app.bend_by(-10) }
  if ui.is_pressed(:char(']')) { app.bend_by(10) }
  if ui.is_pressed(:char('{')) { app.bend_by(-1) }
  if ui.is_pressed(:char('}')) { app.bend_by(1) }
  if is_confirmed() { app.finish_line() }
  if ui.is_pressed(:escape) { app.cancel() }
}

fn handle_offer_keys(edit app: App) {
  if is_confirmed() { app.accept_offer() }
  if ui.is_pressed(:escape) { app.cancel() }
}

fn handle_form_keys(edit app: App) {
  if edit app.mode is :sizing(form) {
    for digit in "0123456789".chars {
      if ui.is_pressed(:char(digit)) { form.add_digit(digit) }
    }

    if ui.is_pressed(:backspace) { form.remove_digit() }
    if ui.is_pressed(:tab) { form.next_field() }
  }

  if ui.is_pressed(:enter) { app.apply_form() }
  if ui.is_pressed(:escape) { app.cancel() }
}

fn hint(mode: Mode) -> Text {
  match mode {
    :pointing => "Space draw  x erase  0-9 color  n next flaw  f fix  e export  ? keys  q quit"
    :drawing(_) => "Arrows move the end  [ ] bend  \{ } bend a little  Space finish  Esc cancel"
    :offering(offer, _) => {
      "The blue lead would leave {offer.easy_parts} easy and {offer.hard_parts} hard.  Space accept  Esc decline"
    }
    :sizing(_) => "0-9 type  Backspace delete  Tab next field  Enter apply  Esc cancel"
  }
}

fn show_status(app: App) {
  if app.notice.is_empty() { ui.label(hint(app.mode)) } else { ui.text(app.notice, style: bold) }
}

pub fn show_alarm(message: Str) { ui.text(message, style: red) }

fn show_sidebar(app: App) {
  show_totals(app.panel.value)
  ui.separator()
  show_cursor(app)
  ui.separator()

  // The form leaves the picture in view, since a refusal may name a piece or a spot in it.
  if app.mode is :sizing(form) {
    show_form(form, app.panel.design.frame)
  } else {
    show_piece(app.piece())
    ui.spacer()
    show_palette()
  }
}

fn show_form(form: Form, present: Frame) {
  ui.label("Fit to an opening, in mm", style: bold)
  for field in Field.all {
    has_focus = field == form.focus
    ui.row(() => {
      ui.label("{if has_focus { ">" } else { " " }} {field.title}", width: :fixed(17))
      ui.label(form.entry(field), style: tui.Style { reverse: has_focus }, width: :fill)
    })
  }

  fit = form.fit(present) catch reason {
    ui.text(reason.message())
    return
  }

  ui.label("Frame {fit.frame.width} × {fit.frame.height} mm", style: bold)
}

fn show_totals(window: Panel) {
  frame = window.design.frame
  ui.label("Window {frame.width} × {frame.height} mm", style: bold)
  if window.design.has_border_or_gap() {
    ui.label("Finished {window.design.finished()}")
    ui.label("Opening {window.design.opening()}")
  }

  length = lead.millimeters(lead.total(window.mesh))
  ui.label("{window.pieces.size.with_noun("piece", "pieces")}, {length.with_commas()} mm lead")

  hard_count = window.pieces.count(piece => piece.is_hard())
  if hard_count > 0 { ui.label("! {hard_count} hard to cut", style: red) }

  loose_count = window.loose_ends.size
  if loose_count > 0 {
    ui.label("? {loose_count.with_noun("loose end", "loose ends")}", style: red)
  }
}

fn show_cursor(app: App) {
  aim = app.aim()
  ui.label("At {aim.at.x.round()}, {aim.at.y.round()} {aim.onto.words}")
  ui.label("Grid {app.grid.spacing} mm, zoom ×{1 << app.zoom}")
  if app.is_mirrored { ui.label("Mirror on", style: bold) }
  if app.draft_line() is some(line) {
    ui.label("Line {line.length().round()} mm, bend {line.bend}")
  }
}

fn show_piece(piece: Piece) {
  ui.label("Piece {piece.label.number}, {piece.label.color.name}", style: bold)
  if piece.cut.glass.first() is some(glass) {
    size = glass.bounds.size()
    ui.label("Glass {size.x.to_fixed(1)} × {size.y.to_fixed(1)} mm")
  }

  for kind in piece.cut.kinds() { ui.label("! {kind.words}", style: red) }
}

fn show_palette() {
  for colors in Color.all.chunks(3) {
    ui.row(() => {
      for color in colors {
        ui.label(
          "{digit_for(color)} {color.name}",
          style: picture.glass_style(color),
          width: :fixed(9),
        )
      }
    })
  }
}

const help = """
  Arrows, hjkl  move the cursor, or five times as far with Shift
  g  +  -       change the grid, zoom in, zoom out
  Space         start a line, and finish it
  [ ]  \{ }      bend it, or bend it a little
  Esc           drop it
  w             turn the mirror on or off, to give new lines a twin
  m  x          move the line at the cursor, or erase it
  0-9           color the piece at the cursor
  n             go to the next loose end or hard piece
  f             offer a line to fix that piece
  s             fit the window to an opening, with a border
  u  r          undo, redo
  v             hide the numbers and marks, or show them
  e             export the templates
  q             quit. Every change is saved.

  The cursor is + in open glass, and snaps to lead (o) and joints (@).
  A red ? is a loose end. A piece that's hatched in red is hard to
  cut, and ! shows where.
  """

fn show_help(edit app: App) {
  ui.dialog("help", "Keys (Esc closes this)", width: :fixed(74), () => {
    ui.text(help)
    if ui.is_pressed(:escape)
        or ui.is_pressed(:char('?'))
        or ui.is_pressed(:char('q'))
        or is_confirmed() {
      app.shows_help = false
    }
  })
}
