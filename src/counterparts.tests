import ./design { Design, Frame }
import ./geometry { Point, point }
import ./line { Line }
import ./sketches { design_of, drawn, panel_of, square }

// Whether the piece at each first point became the one at the second, when the square was
// stretched.
fn expect_counterparts(lines: [Line], frame: Frame, spots: [(Point, Point)]) {
  before = panel_of(lines)
  after =
    Panel.new(Design { frame, lines: Stretch { from: square, to: frame }.lines_of(before.design) })
  found = find(before, after)
  for (was, now) in spots { expect found[after.piece_at(now)] == before.piece_at(was) }
}

test "the bands of a rainbow are found, though their arcs can't follow the stretch" {
  rainbow = [10, 20, 30].map(left => drawn(left, 100, 100 - left, 100, bend: -100))
  spots = [5.0, 15.0, 25.0, 35.0].map(x => (point(x, 99.0), point(x, 399.0)))
  expect_counterparts(rainbow, Frame { width: 100, height: 400 }, spots)
}

test "two pieces between the same lines are told apart by where they are" {
  crescent = [drawn(10, 80, 90, 80, bend: -90), drawn(10, 80, 90, 80, bend: -60)]
  horns = [(point(16.0, 72.0), point(24.0, 74.0)), (point(84.0, 72.0), point(126.0, 74.0))]
  frame = Frame { width: 150, height: 100 }
  expect_counterparts(crescent + [drawn(0, 65, 100, 65)], frame, horns)
}

test "a strip whose lines become one has no counterpart, and the pieces beside it have theirs" {
  strip = design_of([drawn(0, 50, 100, 50), drawn(100, 51, 0, 51)])
  before = Panel.new(Design { ..strip, frame: Frame { width: 100, height: 200 } })
  frame = Frame { width: 100, height: 10 }
  lines = Stretch { from: before.design.frame, to: frame }.lines_of(before.design)
  expect find(before, Panel.new(Design { frame, lines })) == [some(0), some(1)]
}
