// The state of the interface, and what the user can do to it. It uses neither the screen nor files.
import ./design { Frame }
import ./geometry { Point, point }
import ./viewport { Zoom }

// How far apart the cursor's stops are.
pub table Grid | spacing: F64 | next: Grid {
  coarse       | 25.0         | :normal
  normal       | 10.0         | :fine
  fine         | 5.0          | :finest
  finest       | 1.0          | :coarse
}

pub data App { frame: Frame, cursor: Point = point(0.0, 0.0), grid: Grid = :normal, zoom: Zoom = 0 }

pub fn App.new(frame: Frame) -> App { App { frame } }

// Moves the cursor by that many stops of the grid, as far as the frame allows.
pub fn App.move_cursor(edit self, right: Int, down: Int) {
  x = grid_stop(@cursor.x, right, @grid.spacing)
  y = grid_stop(@cursor.y, down, @grid.spacing)
  @cursor = @frame.nearest(point(x, y))
}

// From between two stops, the first step goes only as far as the next of them.
fn grid_stop(from: F64, steps: Int, spacing: F64) -> F64 {
  if steps == 0 { return from }
  start = if steps > 0 { (from / spacing).floor() } else { (from / spacing).ceil() }
  (start + F64(steps)) * spacing
}

pub fn App.zoom_by(edit self, levels: Int) {
  if Zoom.of(@zoom + levels) is some(zoom) { @zoom = zoom }
}
