// Lays templates out on sheets of paper, at full size.
import ./geometry { Point, point }

// What a printer can reach on both A4 and Letter, under a heading.
pub const sheet_size = point(190.0, 235.0)

// The space that's left round each template, for scissors.
pub const gutter = 3.0

// `corner` is where the top left of the template at `index` goes, which may be off the sheet.
pub data Placement { index: Size, corner: Point }

// One of the sheets that a large template is spread over. These count from 1.
pub data Tile { row: Int, column: Int }

pub data Sheet { placements: List<Placement> = [], tile: Tile? = none }

// Templates that fit a sheet are packed in rows, from the tallest down. The rest follow them.
pub fn lay_out(sizes: [Point]) -> List<Sheet> {
  margin = point(gutter, gutter)
  var packed = List<Sheet>(), tiled = List<Sheet>(), next = point(0.0, 0.0), row_bottom = 0.0
  for index in List.filled_by(sizes.size, i => Size(i)).sorted_by(i => -sizes[i].y) {
    size = sizes[index] + margin.scale(2.0)
    if size.x > sheet_size.x or size.y > sheet_size.y {
      tiled.append(tiles(index, size))
      continue
    }

    if next.x + size.x > sheet_size.x { next = point(0.0, row_bottom) }
    if packed.is_empty() or next.y + size.y > sheet_size.y {
      packed.push(Sheet {})
      (next, row_bottom) = (point(0.0, 0.0), 0.0)
    }

    packed[packed.size - 1].placements.push(Placement { index, corner: next + margin })
    row_bottom = max(row_bottom, next.y + size.y)
    next.x += size.x
  }

  packed + tiled
}

fn tiles(index: Size, size: Point) -> List<Sheet> {
  needed = size.over(sheet_size)
  var sheets = List<Sheet>()
  for row in 0..needed.y.ceil().to_int_clamped() {
    for column in 0..needed.x.ceil().to_int_clamped() {
      corner = point(gutter, gutter) - sheet_size.times(point(F64(column), F64(row)))
      tile = Tile { row: row + 1, column: column + 1 }
      sheets.push(Sheet { placements: [Placement { index, corner }], tile })
    }
  }

  sheets
}
