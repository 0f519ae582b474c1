import random
import ./arcs
import ./geometry { point }
import ./sketches { design_of, drawn, square }
import ./windows { window_of }

fn stretched(lines: [Line], width: Int, height: Int) -> List<Line> {
  Stretch { from: square, to: Frame { width, height } }.lines_of(design_of(lines))
}

fn gap(end: Point, line: Line) -> F64 { distance_to_any(line.segments(), end) }

test "ends go to their stretched places, and a straight line stays straight" {
  expect stretched([drawn(0, 30, 100, 70), drawn(20, 80, 60, 100)], 300, 50)
    == [drawn(0, 15, 300, 35), drawn(60, 40, 180, 50)]
}

test "an arc's bend follows the stretch, from the least there is to a half circle" {
  (bend, width, height, expected) = each(
    (-40, 100, 150, -60),
    (40, 200, 100, 20),
    (40, 700, 700, 40),
    (-40, 100, 900, -100),
    (2, 900, 100, 1),
  )

  expect stretched([drawn(0, 50, 100, 50, bend)], width, height)[0].bend == expected
}

test "a slanting arc stands as far from its chord as the stretched curve does" {
  (arc, scale) = (drawn(20, 30, 80, 60, each(-30, 10, 45)), point(each(1.0, 3.0), 2.0))
  [line] = stretched([arc], (scale.x * 100.0).to_int_clamped(), 200) else panic("one line")
  chord = Segment { from: line.from, to: line.to }
  height = arcs.stations(arc, 0.1).map(each => chord.distance_to(each.at.times(scale))).max()

  // Rounding costs up to half a step of bend, and the stations may just miss the curve's top.
  expect chord.distance_to(line.apex()).is_near(height else 0.0, chord.length() / 400.0 + 1e-3)
  expect line.bend.sign() == arc.bend.sign()
}

test "an arc is flattened just enough to stay in the frame" {
  [corner] = stretched([drawn(0, 50, 50, 0, bend: -41)], 200, 100) else panic("one line")
  frame = Frame { width: 200, height: 100 }
  expect frame.refusal(corner) is none
  expect frame.refusal(Line { ..corner, bend: corner.bend - 1 }) == :leaves_frame
}

test "an end stays on an arc, and so does an end on that line, whichever was drawn first" {
  (arch, ray, twig) = (drawn(0, 60, 100, 60, -100), drawn(20, 20, 0, 0), drawn(10, 10, 0, 30))
  [one, two, three] = stretched([twig, ray, arch], 200, 100) else panic("three lines")
  expect gap(two.from, three) < 1e-6 and gap(one.from, two) < 1e-6
  expect 1.0 < distance(two.from, point(40.0, 20.0)) < 10.0
  expect stretched([arch, ray, twig], 200, 100) == [three, two, one]
}

test "an end where two lines cross stays on both" {
  lines = [drawn(0, 60, 100, 60, -100), drawn(0, 30, 100, 30), drawn(10, 30, 0, 0)]
  [arch, level, ray] = stretched(lines, 150, 100) else panic("three lines")
  expect gap(ray.from, arch) < 1e-6 and gap(ray.from, level) < 1e-6 and ray.from.x < 30.0
}

test "ends that only just met each other or the frame still meet in a much larger frame" {
  lines = [
    Line { from: point(0.08, 30.0), to: point(50.0, 50.0) },
    Line { from: point(50.06, 50.06), to: point(99.95, 99.95) },
  ]

  [one, other] = stretched(lines, 10_000, 10_000) else panic("two lines")
  expect distance(one.from, point(0.0, 3000.0)) < 1e-9
  expect one.to == other.from and other.to == point(10_000.0, 10_000.0)
}

test "arcs that end on one another in a ring still do" {
  var lines: List<Line> = [
    drawn(0, 20, 70, 30, 10),
    drawn(80, 0, 60, 80, 10),
    drawn(50, 100, 30, 25, 10),
  ]
  for _ in 0..20 {
    for i in 0..3 { lines[i].to = arcs.station(lines[(i + 1) % 3], 0.5).at }
  }

  after = stretched(lines, 900, 400)
  for i in 0..3 { expect gap(after[i].to, after[(i + 1) % 3]) < 0.001 }
}

test "in a real window, an end that's on one other line stays on it, and the rest don't stray" (
  seed: u32,
) {
  var rng = random.stream(seed, 1)
  before = window_of(seed, most_lines: 10).design
  frame = Frame { width: rng.between(150, 900), height: rng.between(150, 1200) }
  after = Design { frame, lines: Stretch { from: before.frame, to: frame }.lines_of(before) }
  (was, now) = (before.lead_lines(), after.lead_lines())
  for index, line in was {
    expect now[index].bend.sign() == line.bend.sign()
    for (end, moved) in [(line.from, now[index].from), (line.to, now[index].to)] {
      met = List.filled_by(was.size, i => i).filter(i => i != index and gap(end, was[i]) < 0.1)
      if met is [only] { expect gap(moved, now[only]) < 0.1 }
      if met.all(other => other < 4) {
        wanted = end.over(before.frame.far_corner()).times(frame.far_corner())
        expect distance(moved, wanted) < 0.9
      }
    }
  }
}

test "lines that were only just mirror images are exactly so in a much larger frame" {
  twin = Line { from: point(80.08, 20.0), to: point(90.0, 30.05), bend: -31 }
  [one, other] = stretched([drawn(20, 20, 10, 30, 30), each(twin, twin.reversed())], 10_000, 10_000)
    else panic("two lines")
  expect other == mirror.image(one, Frame { width: 10_000, height: 10_000 })
    or other.reversed() == mirror.image(one, Frame { width: 10_000, height: 10_000 })

  [upright] = stretched([drawn(50, 20, 50, 28, 1)], 1000, 1000) else panic("one line")
  expect upright == drawn(500, 200, 500, 280)
}

test "an end follows its mirror image onto an arc that only the other side has" {
  (arch, ray, twin) = (drawn(0, 60, 50, 60, -100), drawn(10, 40, 0, 0), drawn(90, 40, 100, 0))
  is_twin_first = each(false, true)
  lines = stretched(if is_twin_first { [arch, twin, ray] } else { [arch, ray, twin] }, 200, 100)
  (left, right) = if is_twin_first { (lines[2], lines[1]) } else { (lines[1], lines[2]) }
  expect gap(left.from, lines[0]) < 1e-6 and distance(left.from, point(20.0, 40.0)) > 1.0
  expect distance(right.from, point(200.0 - left.from.x, left.from.y)) < 1e-9
}

test "an end on the mirror and on an arc goes to where they cross" {
  [arch, stem] =
    stretched([drawn(10, 60, 60, 60, -100), drawn(50, 40, 50, 0)], 200, 100) else panic("two lines")
  expect stem.from.x == 100.0 and gap(stem.from, arch) < 1e-6
}
