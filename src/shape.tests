import ./sketches { polygon }
import ./windows { window_of }

// Rows that are 30 mm by 10 mm, each 20 mm to the right of the one above.
fn staircase(rows: Int) -> Shape {
  var corners = List<(Int, Int)>()
  for row in 0..rows {
    corners.extend([(20 * row + 30, 10 * row), (20 * row + 30, 10 * row + 10)])
  }

  for row in reverse 0..rows {
    corners.extend([(20 * row, 10 * row + 10), (20 * row, 10 * row)])
  }

  polygon(corners)
}

test "a staircase's middle isn't on one of its steps" {
  stairs = staircase(each(3, 10, 20))
  expect stairs.clearance(stairs.middle()) > 2.0
}

test "the middle of a shape with a long thin spike isn't in the spike" {
  spiked = polygon([(0, 0), (1, 0), (1, 370), (100, 370), (100, 400), (0, 400)])
  expect spiked.clearance(spiked.middle()) == 15.0
}

test "in a real window, an easy piece's pin is well out of reach of a weld" (seed: u32) {
  for piece in window_of(seed).pieces.filter(each => not each.is_hard()) {
    expect piece.region.clearance(piece.middle) > 1.0
  }
}
