import ./geometry { Bounds }

type Length = Int where 1 <= it <= 500

test "all of every template is on paper once, clear of the others" (
  lengths: List<(Length, Length)>,
) {
  sizes = lengths.map(((width, height)) => point(F64(width), F64(height)))
  var printed = List.filled(sizes.size, 0.0)
  for sheet in lay_out(sizes) {
    boxes = sheet.placements.map(each => Bounds {
      low: each.corner,
      high: each.corner + sizes[each.index],
    })

    for i, box in boxes {
      expect not boxes[..i].any(other => other.overlaps(box))

      visible = (box.high.min(sheet_size) - box.low.max(point(0.0, 0.0))).max(point(0.0, 0.0))
      printed[sheet.placements[i].index] += visible.x * visible.y
    }
  }

  expect printed == sizes.map(size => size.x * size.y)
}

test "small templates share a sheet, and a large one is spread over several" {
  expect lay_out(List.filled(12, point(50.0, 50.0))).size == 1
  expect lay_out([point(300.0, 100.0)]).map(sheet => sheet.tile)
    == [some(Tile { row: 1, column: 1 }), some(Tile { row: 1, column: 2 })]
}
