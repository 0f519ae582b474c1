import ./geometry { point }
import ./line { Line }
import ./sketches { Sketch, drawn, lines_of, panel_of }

fn micrometers(length: Int) -> Int { length.ceil_div(1000) }

test "each strip is listed by the pieces beside it" {
  window = panel_of([drawn(0, 30, 100, 30), drawn(50, 60, 50, 100)])
  lengths = strips(window).map((place, length) => (place, micrometers(length)))
  expect Map.of_pairs(lengths) == Map.of_pairs([
    (Place.border(1), 240_000),
    (Place.border(2), 160_000),
    (Place.between(1, 2), 100_000),
    (Place.stray, 40_000),
  ])
}

test "lead that's drawn over other lead counts once" {
  window = panel_of([drawn(0, 30, 100, 30), drawn(81, 30, 17, 30), drawn(0, 0, 0, 63)])
  expect micrometers(total(window.mesh)) == 500_000
}

test "drawing every line again, backward, needs no more lead" (sketch: Sketch) {
  lines = lines_of(sketch)
  (once, twice) = (panel_of(lines), panel_of(lines + lines.map(line => line.reversed())))
  expect total(twice.mesh) == total(once.mesh)
}

test "the strips beside a piece add up to its perimeter" (sketch: Sketch) {
  window = panel_of(lines_of(sketch))
  lengths = strips(window)
  for piece in window.pieces {
    var beside = 0
    for place, length in lengths {
      is_beside = match place {
        :border(only) => only == piece.label.number
        :between(lower, higher) => [lower, higher].has(piece.label.number)
        :stray => false
      }

      if is_beside { beside += length }
    }

    expect (F64(beside) / 1e6).is_near(piece.region.sides.sum(side => side.length()), 0.2)
  }
}

test "a line drawn twice counts once even where it is exactly a weld from another" {
  lines = [
    Line { from: point(50.0, 0.0), to: point(25.0, 50.12) },
    Line { from: point(0.0, 50.06), to: point(50.12, 25.18) },
  ]

  expect total(panel_of(lines + lines.map(line => line.reversed())).mesh)
    == total(panel_of(lines).mesh)
}
