// Which part of the window each cell of the terminal shows. A cell holds two by four braille dots,
// which are about square.
import ./design { Frame }
import ./geometry { Point, point }

pub const dots_across = 2
pub const dots_down = 4

// Each level doubles the size, and 0 shows the whole frame.
pub type Zoom = Int where 0 <= it <= 7

// `origin` is the point at the top left dot.
pub data Viewport { columns: Size, rows: Size, origin: Point, dot_size: F64 }

pub fn Viewport.new(columns: Size, rows: Size, frame: Frame, zoom: Zoom, focus: Point) -> Viewport {
  require columns > 0 and rows > 0

  far = frame.far_corner()
  span = point(F64(columns * dots_across - 1), F64(rows * dots_down - 1))
  dot_size = far.over(span).max_abs_component() / F64(1 << zoom)
  origin = point(
    first_dot(span.x, far.x / dot_size, focus.x / dot_size, dots_across),
    first_dot(span.y, far.y / dot_size, focus.y / dot_size, dots_down),
  )

  Viewport { columns, rows, origin: origin.scale(dot_size), dot_size }
}

// Along one axis, centers a frame that fits, and otherwise centers the focus as far as the frame's
// edges allow.
fn first_dot(span: F64, frame: F64, focus: F64, dots_per_cell: Int) -> F64 {
  overflow = frame.round() - span
  if overflow > 0.0 { return (focus - span / 2.0).clamp(0.0, overflow).round() }

  cell = F64(dots_per_cell)
  (overflow / 2.0 / cell).ceil() * cell
}

// The column and row of the dot that's nearest to `spot`, which may be off the screen.
pub fn Viewport.dot_at(self, spot: Point) -> (Int, Int) {
  dots = (spot - @origin).scale(1.0 / @dot_size)
  (dots.x.round().to_int_clamped(), dots.y.round().to_int_clamped())
}

pub fn Viewport.cell_at(self, spot: Point) -> (Int, Int) {
  (x, y) = @dot_at(spot)
  (x.floor_div(dots_across), y.floor_div(dots_down))
}

pub fn Viewport.middle_of(self, column: Int, row: Int) -> Point {
  corner = point(F64(column * dots_across), F64(row * dots_down))
  @origin + (corner + point(F64(dots_across - 1), F64(dots_down - 1)).scale(0.5)).scale(@dot_size)
}

pub fn Viewport.shows(self, column: Int, row: Int) -> Bool {
  0 <= column < @columns and 0 <= row < @rows
}

test "the cursor is always in view" (
  columns: u8,
  rows: u8,
  frame: Frame,
  zoom: Zoom,
  x: u8,
  y: u8,
) {
  cursor = frame.far_corner().times(point(F64(x) / 255.0, F64(y) / 255.0))
  viewport = Viewport.new(Int(columns) + 1, Int(rows) + 1, frame, zoom, cursor)
  (column, row) = viewport.cell_at(cursor)
  expect viewport.shows(column, row)
}
