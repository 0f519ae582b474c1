// A picture of braille dots over colored cells.
import extra/tui
import ./geometry { Point, Segment }
import ./viewport { Viewport, dots_across, dots_down }

// A cell has one color for all of its dots, so the last to be drawn decides it.
data Cell { dots: u8 = 0, ink: tui.Color = :usual, background: tui.Color = :usual }

pub type Canvas { pub readonly viewport: Viewport, cells: List<Cell> }

const blank_braille: u32 = 0x2800

// The bit for each dot of a braille character, by row and then column.
const dot_bits: [[u8; 2]; 4] = [[0x01, 0x08], [0x02, 0x10], [0x04, 0x20], [0x40, 0x80]]

pub fn Canvas.new(viewport: Viewport) -> Canvas {
  Canvas { viewport, cells: List.filled(viewport.columns * viewport.rows, Cell {}) }
}

fn Canvas.plot(edit self, spot: Point, ink: tui.Color) {
  (x, y) = @viewport.dot_at(spot)
  (column, row) = @viewport.cell_at(spot)
  if not @viewport.shows(column, row) { return }

  edit cell = @cells[row * @viewport.columns + column]
  cell.dots |= dot_bits[y.floor_mod(dots_down)][x.floor_mod(dots_across)]
  cell.ink = ink
}

pub fn Canvas.stroke(edit self, segment: Segment, ink: tui.Color) {
  dots = (segment.to - segment.from).max_abs_component() / @viewport.dot_size
  steps = dots.ceil().to_int_clamped(1)
  for step in 0..=steps {
    @plot(segment.from.mix(segment.to, F64(step) / F64(steps)), ink)
  }
}

pub fn Canvas.show(self, edit screen: tui.Frame) {
  for index, cell in @cells {
    braille = Char.of(blank_braille + cell.dots) else panic("every braille pattern is a character")
    text = if cell.dots == 0 { " " } else { "{braille}" }
    style = tui.Style { color: cell.ink, background: cell.background }
    screen.put(index % @viewport.columns, index / @viewport.columns, text, style)
  }
}
