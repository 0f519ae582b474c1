import ./geometry { point }
import ./sketches { Sketch, Spot, design_of, drawn, lines_of }

fn panel_of(lines: [Line]) -> Panel { Panel.new(design_of(lines)) }

test "an end in open glass is flagged, even if the line was drawn twice" {
  expect panel_of([drawn(0, 50, 100, 50)]).loose_ends.is_empty()
  expect panel_of([drawn(0, 50, 99, 50)]).loose_ends == [point(99.0, 50.0)]
  expect panel_of([drawn(20, 20, 60, 60, bend: 30)]).loose_ends.size == 2
  expect panel_of([drawn(0, 50, 60, 50), drawn(60, 50, 0, 50)]).loose_ends.size == 1
  expect panel_of([drawn(0, 50, 100, 50), drawn(50, 0, 50, 53)]).loose_ends == [point(50.0, 53.0)]
}

test "an end that's clear of all other lead is flagged" (sketch: Sketch) {
  lines = lines_of(sketch)
  panel = panel_of(lines)
  for index, each in lines {
    others = (lines[..index] + lines[index + 1..]).flat_map(other => other.segments())
    for end in [each.from, each.to] {
      if geometry.distance_to_any(others + panel.design.frame.sides(), end) > 0.5 {
        expect panel.loose_ends.has(end)
      }
    }
  }
}

test "snapping prefers a joint to a line, and a line to open glass" {
  panel = panel_of([drawn(0, 50, 100, 50), drawn(30, 0, 30, 100)])
  expect panel.snap(point(34.0, 51.0), 5.0) == Snap { at: point(30.0, 50.0), onto: :joint }
  expect panel.snap(point(60.0, 53.0), 5.0) == Snap { at: point(60.0, 50.0), onto: :lead }
  expect panel.snap(point(60.0, 56.0), 5.0) == Snap { at: point(60.0, 56.0), onto: :glass }
}

test "an end that was snapped to other lead isn't flagged" (sketch: Sketch, from: Spot, to: Spot) {
  panel = panel_of(lines_of(sketch))
  (start, end) = (panel.snap(from.point() + point(3.0, 1.0), 9.0), panel.snap(to.point(), 9.0))
  added = Line { from: start.at, to: end.at }
  if start.onto is :glass or end.onto is :glass or added.length() < 1.0 { return }

  // A line that's drawn along a loose one ends where that does, give or take a weld.
  for loose in panel.with_lines(panel.design.lines + [added]).loose_ends {
    if min(distance(loose, added.from), distance(loose, added.to)) < 0.3 {
      expect panel.loose_ends.any(before => distance(before, loose) < 0.3)
    }
  }
}

test "a sharp tip that only just pokes past a line is welded into one loose end" {
  tip = point(50.0, 49.7)
  panel = panel_of([
    drawn(0, 50, 100, 50),
    Line { from: point(45.0, 100.0), to: tip },
    Line { from: point(55.0, 100.0), to: tip },
  ])

  expect panel.loose_ends == [tip]
}

test "a weld doesn't open or close a gap elsewhere on the same line" {
  across = drawn(0, 50, 100, 50)
  welded = Line { from: point(20.0, 0.0), to: point(20.0, 49.91) }
  missed = Line { from: point(40.0, 0.0), to: point(40.0, 49.88) }
  opposite = Line { from: point(22.0, 100.0), to: point(22.0, 50.08) }
  expect panel_of([across, welded, missed]).loose_ends == [missed.to]
  expect panel_of([across, welded, opposite]).loose_ends.is_empty()
}
