// The state of the interface, and what the user can do to it. It uses neither the screen nor files.
import ./color { Color }
import ./design { BadLine, Design }
import ./form { Fit, Form }
import ./geometry { Point, distance, point }
import ./heirs { Move }
import ./line { Bend, Line, Trim }
import ./mirror
import ./offer { Offer }
import ./panel { Panel, Piece }
import ./resize
import ./snap { Snap }
import ./viewport { Zoom }

// How far apart the cursor's stops are.
pub table Grid | spacing: F64 | next: Grid {
  coarse       | 25.0         | :normal
  normal       | 10.0         | :fine
  fine         | 5.0          | :finest
  finest       | 1.0          | :coarse
}

// A line that has been started, and whose other end follows the cursor. If it was picked up, it
// `replaces` the line at that index.
pub data Draft { from: Point, bend: Bend = 0, trim: Trim? = none, replaces: Size? = none }

// An offer is for the piece at that index, wherever the cursor has gone since.
pub type Mode = pointing | drawing(Draft) | offering(Offer, piece: Size) | sizing(Form)

pub data App {
  panel: Frozen<Panel>,  // The interface copies an App for every key.
  cursor: Point = point(0.0, 0.0),
  grid: Grid = :normal,
  zoom: Zoom = 0,
  shows_marks: Bool = true,  // Without them, the window looks as it will when it's made.
  shows_help: Bool = false,
  is_mirrored: Bool = false,
  mode: Mode = :pointing,
  past: List<Frozen<Design>> = [],
  undone: List<Frozen<Design>> = [],
  notice: Text = "",  // What came of the last key.
}

pub fn App.new(take panel: Panel) -> App { App { panel: Frozen.of(panel) } }

// Moves the cursor by that many stops of the grid, as far as the frame allows.
pub fn App.move_cursor(edit self, right: Int, down: Int) {
  x = grid_stop(@cursor.x, right, @grid.spacing)
  y = grid_stop(@cursor.y, down, @grid.spacing)
  @cursor = @panel.design.frame.nearest(point(x, y))
}

// From between two stops, the first step goes only as far as the next of them.
fn grid_stop(from: F64, steps: Int, spacing: F64) -> F64 {
  if steps == 0 { return from }
  start = if steps > 0 { (from / spacing).floor() } else { (from / spacing).ceil() }
  (start + F64(steps)) * spacing
}

pub fn App.zoom_by(edit self, levels: Int) {
  if Zoom.of(@zoom + levels) is some(zoom) { @zoom = zoom }
}

// A line that helps with its twin may not help without it, or the other way round, so an offer is
// looked for again.
pub fn App.toggle_mirror(edit self) {
  claim @has_same_work_as(old self)

  @is_mirrored = not @is_mirrored
  if @mode is :offering(_, index) { @make_offer(index) }
}

// The cursor reaches over half way across a square of the grid, so that there's a stop within reach
// of every point.
fn App.reach(self) -> F64 { @grid.spacing * 0.75 }

// Where a line would start or end.
pub fn App.aim(self) -> Snap {
  snap.find(
    @panel.value,
    @cursor,
    @reach(),
    without: if @mode is :drawing(draft) { draft.replaces } else { none },
    is_mirrored: @is_mirrored,
  )
}

pub fn App.piece(self) -> read Piece { @panel.pieces[@panel.piece_at(@cursor)] }

// Moves the cursor to the next loose end or hard piece, and from the last to the first.
pub fn App.go_to_next_trouble(edit self) {
  hard = @panel.pieces.filter(piece => piece.is_hard()).sorted_by(piece => piece.label.number)

  // The cursor says how far the tour has come, so no spot may be listed twice.
  var spots = copy @panel.loose_ends
  for piece in hard { spots.push_unique(piece.middle) }
  if spots.is_empty() {
    @notice = "There are no loose ends, and no piece is hard to cut."
  } else {
    @cursor = spots[((spots.find(@cursor) else -1) + 1) % spots.size]
  }
}

pub fn App.paint(edit self, color: Color) {
  index = @panel.piece_at(@cursor)
  if @panel.pieces[index].label.color == color { return }

  @remember()
  @panel.edit_value(panel => panel.paint(index, color))
}

// The line that would be drawn if it ended now.
pub fn App.draft_line(self) -> Line? {
  :drawing(draft) = @mode else return none
  Line { from: draft.from, to: @aim().at, bend: draft.bend, trim: draft.trim }
}

// The lines that Space would put down, with any twins. A line that's being moved has none.
pub fn App.pending_lines(self) -> List<Line> {
  lines: List<Line> = if @mode is :offering(found, _) {
    copy found.lines
  } else {
    [@draft_line() else return []]
  }

  if @mode is :drawing(draft) and draft.replaces is not none { return lines }

  lines + mirror.twins_if(@is_mirrored, @panel.design, lines)
}

pub fn App.start_line(edit self) { @mode = :drawing(Draft { from: @aim().at }) }

// Bends the draft, as far as a half circle.
pub fn App.bend_by(edit self, change: Int) {
  if edit @mode is :drawing(draft) {
    draft.bend = (draft.bend + change).clamp(-100, 100)
    draft.trim = none
  }
}

spec fn App.is_symmetric(self) -> Bool {
  mirror.is_symmetric(@panel.design.lines, @panel.design.frame)
}

// Whether there's one more step of undo than `earlier` had, which holds its design.
spec fn App.is_one_step_after(self, earlier: App) -> Bool {
  identical(@past, earlier.past + [Frozen.of(earlier.panel.design)])
}

// A line that's refused stays a draft, to be corrected.
pub fn App.finish_line(edit self) {
  claim @has_same_work_as(old self) or @is_one_step_after(old self)
  claim if (old @mode) is :drawing(begun) and begun.replaces is none {
    if old @is_mirrored and (old self).is_symmetric() { @is_symmetric() }
  }

  line = @draft_line() else return
  if @mode is :drawing(draft) and draft.replaces is some(index) {
    var lines = copy @panel.design.lines
    drawn = replace(edit lines[index], line)
    before = if drawn.from == line.from { drawn } else { drawn.reversed() }
    @change_window(window => window.with_lines(lines, Move { before, after: line }))
  } else {
    @add_lines([line])
  }
}

// The index of the line that the cursor is on. Of two that are as near, it's the later.
fn App.pointed_line(edit self) -> Size? {
  var found: Size? = none, nearest = @reach()
  for index, line in @panel.design.lines {
    gap = geometry.distance_to_any(line.segments(), @cursor)
    if gap < nearest + 1e-6 { (found, nearest) = (index, gap) }
  }

  if found is none {
    @notice = "There's no line here. The frame itself can't be changed."
  }

  found
}

pub fn App.erase_line(edit self) {
  index = @pointed_line() else return
  kept = @panel.design.lines[..index] + @panel.design.lines[index + 1..]
  @change_window(window => window.with_lines(kept))
}

// Makes a draft of the line at the cursor, held by its nearer end.
pub fn App.pick_up_line(edit self) {
  index = @pointed_line() else return
  drawn = @panel.design.lines[index]
  line = if distance(@cursor, drawn.from) < distance(@cursor, drawn.to) {
    drawn.reversed()
  } else {
    drawn
  }

  @cursor = @panel.design.frame.nearest(line.to)
  @mode = :drawing(Draft { from: line.from, bend: line.bend, trim: line.trim, replaces: index })
}

pub fn App.ask_for_offer(edit self) { @make_offer(@panel.piece_at(@cursor)) }

fn App.make_offer(edit self, index: Size) {
  piece = @panel.pieces[index]
  @mode = :pointing
  if not piece.is_hard() {
    @notice = "Piece {piece.label.number} is already easy to cut. Press n to find one that isn't."
  } else if offer.suggest(@panel.value, piece, @is_mirrored) is some(found) {
    @mode = :offering(found, index)
  } else {
    advice = if @is_mirrored {
      "it with the mirror off"
    } else {
      "moving or erasing one of its lines"
    }

    @notice = "Found no line that helps piece {piece.label.number}. Try {advice}."
  }
}

pub fn App.accept_offer(edit self) {
  claim @has_same_work_as(old self) or @is_one_step_after(old self)
  claim if old @is_mirrored and (old self).is_symmetric() { @is_symmetric() }

  if @mode is :offering(found, _) { @add_lines(found.lines) }
}

pub fn App.open_form(edit self) { @mode = :sizing(Form.new(@panel.design)) }

spec fn App.has_same_work_as(self, other: App) -> Bool {
  identical(@panel, other.panel)
    and identical(@past, other.past)
    and identical(@undone, other.undone)
}

// A form that's refused stays open, to be corrected.
pub fn App.apply_form(edit self) {
  // If the form stays open, the window and its history are as they were.
  claim if @mode is :sizing(_) { @has_same_work_as(old self) }

  // Otherwise the window is the one that was asked for.
  claim if (old @mode) is :sizing(asked) and @mode is not :sizing(_) {
    asked.asks_for(Fit {
      frame: @panel.design.frame,
      border: @panel.design.border,
      gap: @panel.design.gap,
    })
  }

  :sizing(form) = @mode else return
  fit = form.fit(@panel.design.frame) catch reason {
    @notice = reason.message()
    return
  }

  @fit_window(fit) catch trouble {
    @notice = "Not resized. {trouble.message()}"
    return
  }

  hard_count = @panel.pieces.count(piece => piece.is_hard())
  @notice = "The frame is {fit.frame.width} × {fit.frame.height} mm, and {hard_count.with_noun("piece is", "pieces are")} hard."
  @mode = :pointing
}

// Fails with a Trouble if the drawing can't be stretched to the new frame.
fn App.fit_window(edit self, fit: Fit) {
  claim if fails { identical(self, old self) }
  claim if succeeds {
    Fit { frame: @panel.design.frame, border: @panel.design.border, gap: @panel.design.gap } == fit
  }

  claim resize.is_same_pattern((old @panel).value, @panel.value)
  claim mirror.keeps_images((old @panel).design, @panel.design)
  claim if fit.frame == (old @panel).design.frame {
    identical(@panel.design.lines, (old @panel).design.lines)
      and identical(@panel.pieces, (old @panel).pieces)
  }

  // It's one step of undo, which leads back to the design that was there, or it's no change at all.
  claim identical(self, old self) or identical(@past, old @past + [Frozen.of((old @panel).design)])

  design = @panel.design
  if fit == Fit { frame: design.frame, border: design.border, gap: design.gap } { return }

  var fitted = if fit.frame == design.frame {
    copy @panel.value
  } else {
    resize.to_frame(@panel.value, fit.frame)
  }

  fitted.set_border_and_gap(fit.border, fit.gap)
  @remember()
  @panel = Frozen.of(fitted)
  @cursor = fit.frame.nearest(@cursor)
}

pub fn App.cancel(edit self) { @mode = :pointing }

fn App.add_lines(edit self, added: [Line]) {
  spec before = (old @panel).design
  spec wanted = before.lines + added + mirror.twins_if(old @is_mirrored, before, added)

  // The lines and their twins go in together, unless one can't be drawn, and then nothing changes.
  claim if wanted.any(line => before.frame.refusal(line) is not none) {
    @has_same_work_as(old self)
  } else {
    identical(@panel.design.lines, wanted) and @is_one_step_after(old self)
  }

  twins = mirror.twins_if(@is_mirrored, @panel.design, added)
  @change_window(window => window.with_lines(window.design.lines + added).with_each(twins))
}

// Makes the change as one step of undo, or says why a line can't be drawn.
fn App.change_window(edit self, change: fn(Panel) -> Panel fails BadLine) {
  changed = change(@panel.value) catch reason {
    @notice = "{reason.message}"
    return
  }

  @remember()
  @panel = Frozen.of(changed)
  @mode = :pointing
}

fn App.remember(edit self) {
  @past.push(Frozen.of(@panel.design))
  @undone.clear()
}

pub fn App.undo(edit self) {
  if @past.pop() is some(design) {
    @undone.push(@swap_design(design.value))
  } else {
    @notice = "There's nothing to undo."
  }
}

pub fn App.redo(edit self) {
  if @undone.pop() is some(design) {
    @past.push(@swap_design(design.value))
  } else {
    @notice = "There's nothing to redo."
  }
}

// Returns the design that was showing.
fn App.swap_design(edit self, design: Design) -> Frozen<Design> {
  restored = Panel.new(design) catch _ { panic("a design in the history was accepted before") }
  @cursor = design.frame.nearest(@cursor)
  Frozen.of(replace(edit @panel, Frozen.of(restored)).design)
}
