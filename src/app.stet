// The state of the interface, and what the user can do to it. It uses neither the screen nor files.
import ./color { Color }
import ./geometry { Point, point }
import ./line { Bend, Line }
import ./panel { Panel, Piece, Snap }
import ./viewport { Zoom }

// How far apart the cursor's stops are.
pub table Grid | spacing: F64 | next: Grid {
  coarse       | 25.0         | :normal
  normal       | 10.0         | :fine
  fine         | 5.0          | :finest
  finest       | 1.0          | :coarse
}

// A line that has been started, and whose other end follows the cursor.
pub data Draft { from: Point, bend: Bend = 0 }

pub type Mode = pointing | drawing(Draft)

pub data App {
  panel: Frozen<Panel>,  // The interface copies an App for every key.
  cursor: Point = point(0.0, 0.0),
  grid: Grid = :normal,
  zoom: Zoom = 0,
  mode: Mode = :pointing,
  notice: Text = "",  // What came of the last key.
}

pub fn App.new(take panel: Panel) -> App { App { panel: Frozen.of(panel) } }

// Moves the cursor by that many stops of the grid, as far as the frame allows.
pub fn App.move_cursor(edit self, right: Int, down: Int) {
  x = grid_stop(@cursor.x, right, @grid.spacing)
  y = grid_stop(@cursor.y, down, @grid.spacing)
  @cursor = @panel.design.frame.nearest(point(x, y))
}

// From between two stops, the first step goes only as far as the next of them.
fn grid_stop(from: F64, steps: Int, spacing: F64) -> F64 {
  if steps == 0 { return from }
  start = if steps > 0 { (from / spacing).floor() } else { (from / spacing).ceil() }
  (start + F64(steps)) * spacing
}

pub fn App.zoom_by(edit self, levels: Int) {
  if Zoom.of(@zoom + levels) is some(zoom) { @zoom = zoom }
}

// Where a line would start or end. It reaches over half way across a square of the grid, so that
// there's a stop within reach of every point.
pub fn App.aim(self) -> Snap { @panel.snap(@cursor, @grid.spacing * 0.75) }

pub fn App.piece(self) -> read Piece { @panel.pieces[@panel.piece_at(@cursor)] }

pub fn App.paint(edit self, color: Color) {
  index = @panel.piece_at(@cursor)
  @panel.edit_value(panel => panel.paint(index, color))
}

// The line that would be drawn if it ended now.
pub fn App.draft_line(self) -> Line? {
  :drawing(draft) = @mode else return none
  Line { from: draft.from, to: @aim().at, bend: draft.bend }
}

pub fn App.start_line(edit self) { @mode = :drawing(Draft { from: @aim().at }) }

// Bends the draft, as far as a half circle.
pub fn App.bend_by(edit self, change: Int) {
  if edit @mode is :drawing(draft) { draft.bend = (draft.bend + change).clamp(-100, 100) }
}

// A line that's refused stays a draft, to be corrected.
pub fn App.finish_line(edit self) {
  line = @draft_line() else return
  @change_lines(@panel.design.lines + [line])
}

pub fn App.cancel(edit self) { @mode = :pointing }

fn App.change_lines(edit self, lines: [Line]) {
  changed = @panel.with_lines(lines) catch reason {
    @notice = "{reason.message}"
    return
  }

  @panel = Frozen.of(changed)
  @mode = :pointing
}
