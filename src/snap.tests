// app.tests tries the mirror's part in this, through the cursor.
import ./geometry { point }
import ./line { Line }
import ./sketches { Sketch, Spot, drawn, lines_of, panel_of }

test "snapping prefers a joint to a line, and a line to open glass" {
  panel = panel_of([drawn(0, 50, 100, 50), drawn(30, 0, 30, 100)])
  expect find(panel, point(34.0, 51.0), 5.0) == Snap { at: point(30.0, 50.0), onto: :joint }
  expect find(panel, point(60.0, 53.0), 5.0) == Snap { at: point(60.0, 50.0), onto: :lead }
  expect find(panel, point(60.0, 56.0), 5.0) == Snap { at: point(60.0, 56.0), onto: :glass }
}

test "the top of an arch can be snapped to, though it runs along the frame there" {
  panel = panel_of([drawn(0, 50, 100, 50, bend: -100)])
  expect find(panel, point(51.0, 0.0), 7.5) == Snap { at: point(50.0, 0.0), onto: :joint }
}

test "a line that's being moved isn't snapped to, but its old joints with other lead are" {
  panel = panel_of([drawn(0, 50, 35, 0)])
  expect find(panel, point(14.0, 30.0), 7.5, without: 0).onto is :glass
  expect find(panel, point(30.0, 0.0), 7.5, without: 0)
    == Snap { at: point(35.0, 0.0), onto: :joint }
}

test "an end that was snapped to other lead isn't flagged" (sketch: Sketch, from: Spot, to: Spot) {
  panel = panel_of(lines_of(sketch))
  (start, end) = (find(panel, from.point() + point(3.0, 1.0), 9.0), find(panel, to.point(), 9.0))
  added = Line { from: start.at, to: end.at }
  if start.onto is :glass or end.onto is :glass or added.length() < 1.0 { return }

  // A line that's drawn along a loose one ends where that does, give or take a weld.
  for loose in panel.with_lines(panel.design.lines + [added]).loose_ends {
    if min(distance(loose, added.from), distance(loose, added.to)) < 0.3 {
      expect panel.loose_ends.any(before => distance(before, loose) < 0.3)
    }
  }
}
