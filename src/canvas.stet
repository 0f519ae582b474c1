// A picture of braille dots over colored cells.
import extra/tui
import ./geometry { Bounds, Point, Segment }
import ./shape { Shape }
import ./viewport { Viewport, dots_across, dots_down }

// A cell has one color for all of its dots, so the last to be drawn decides it. Dots hide its
// character.
data Cell { dots: u8 = 0, character: Char = ' ', style: tui.Style = tui.Style {} }

pub type Canvas { pub readonly viewport: Viewport, cells: List<Cell> }

const blank_braille: u32 = 0x2800

// The bit for each dot of a braille character, by row and then column.
const dot_bits: [[u8; 2]; 4] = [[0x01, 0x08], [0x02, 0x10], [0x04, 0x20], [0x40, 0x80]]

pub fn Canvas.new(viewport: Viewport) -> Canvas {
  Canvas { viewport, cells: List.filled(viewport.columns * viewport.rows, Cell {}) }
}

fn Canvas.plot(edit self, spot: Point, ink: tui.Color) {
  (x, y) = @viewport.dot_at(spot)
  (column, row) = @viewport.cell_at(spot)
  if not @viewport.shows(column, row) { return }

  edit cell = @cells[row * @viewport.columns + column]
  cell.dots |= dot_bits[y.floor_mod(dots_down)][x.floor_mod(dots_across)]
  cell.style.color = ink
}

pub fn Canvas.stroke(edit self, segment: Segment, ink: tui.Color) {
  dots = (segment.to - segment.from).max_abs_component() / @viewport.dot_size
  steps = dots.ceil().to_int_clamped(1)
  for step in 0..=steps {
    @plot(segment.from.mix(segment.to, F64(step) / F64(steps)), ink)
  }
}

// Fills the cells whose middles are in the shape. A middle that's outside `limits` counts as being
// on their edge, so that the cells which the border runs through are filled too.
pub fn Canvas.fill(edit self, shape: Shape, limits: Bounds, character: Char, style: tui.Style) {
  (left, top) = @viewport.cell_at(shape.bounds.low)
  (right, bottom) = @viewport.cell_at(shape.bounds.high)
  for row in max(top, 0)..min(bottom + 1, @viewport.rows) {
    spans = shape.spans(@viewport.middle_of(0, row).y.clamp(limits.low.y, limits.high.y))
    for column in max(left, 0)..min(right + 1, @viewport.columns) {
      x = @viewport.middle_of(column, row).x.clamp(limits.low.x, limits.high.x)
      if spans.any(((from, to)) => from <= x < to) {
        @cells[row * @viewport.columns + column] = Cell { character, style }
      }
    }
  }
}

// Puts a character in each cell down an upright segment, apart from those that have dots.
pub fn Canvas.rule(edit self, upright: Segment, character: Char, ink: tui.Color) {
  (column, top) = @viewport.cell_at(upright.from)
  (_, bottom) = @viewport.cell_at(upright.to)
  for row in top..=bottom {
    if not @viewport.shows(column, row) { continue }

    edit cell = @cells[row * @viewport.columns + column]
    if cell.dots == 0 {
      cell = Cell { character, style: tui.Style { ..cell.style, color: ink } }
    }
  }
}

// Writes text that's centered on `spot`, in place of the dots there. Without a background of its
// own, it keeps the cells'.
pub fn Canvas.write(edit self, spot: Point, text: Str, style: tui.Style) {
  (middle, row) = @viewport.cell_at(spot)
  characters = text.char_list()
  for index, character in characters {
    column = middle - (characters.size - 1) / 2 + index
    if not @viewport.shows(column, row) { continue }

    edit cell = @cells[row * @viewport.columns + column]
    background = if style.background is :usual { cell.style.background } else { style.background }
    cell = Cell { character, style: tui.Style { ..style, background } }
  }
}

pub fn Canvas.show(self, edit screen: tui.Frame) {
  for index, cell in @cells {
    braille = Char.of(blank_braille + cell.dots) else panic("every braille pattern is a character")
    character = if cell.dots == 0 { cell.character } else { braille }
    screen.put(index % @viewport.columns, index / @viewport.columns, "{character}", cell.style)
  }
}
