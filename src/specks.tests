import math { tau }
import random { Rng }
import ./arcs
import ./design { Design, Frame }
import ./geometry { Point, point, rotated }
import ./line { Bend, Line }
import ./panel { Panel }
import ./sessions { app_in, press }
import ./sketches { drawn, regions_of }
import ./windows { any_bend }

// The line of that bend which leaves `from` by that heading.
fn setting_off(from: Point, heading: F64, chord: F64, bend: Bend) -> Line {
  half_sweep = 2.0 * (F64(bend) / 100.0).atan()
  Line { from, to: from + rotated(point(chord, 0.0), heading - half_sweep), bend }
}

fn curvature(line: Line) -> F64 { arcs.sweep(line) / arcs.length(line) }

// Lines that leave one joint in the same direction, or nearly. One that curves more to the left
// never starts further to the right, so they only draw apart.
fn fan_of(seed: u32) -> Design {
  var rng = random.new(seed)
  size = [10, 40, 150, 600, 4000][rng.below(5)]
  (joint, heading) = (point(1.2, 1.2).scale(F64(size)), rng.float() * tau)
  alike = List.filled_by(rng.between(2, 5), _ => {
    setting_off(joint, heading, F64(size) * (0.3 + 0.7 * rng.float()), any_bend(edit rng))
  })

  spread = [0.0, 0.0, 0.002, 0.02][rng.below(4)]
  var lines = List<Line>()
  for index, line in alike.sorted_by(each => -curvature(each)) {
    turned = Line { ..line, to: joint + rotated(line.to - joint, F64(index) * spread) }
    lines.push(if rng.chance(0.5) { turned } else { turned.reversed() })
  }

  Design { frame: Frame { width: size * 5 / 2, height: size * 5 / 2 }, lines }
}

test "lines that only draw apart from a joint make no piece, and stay joined" (seed: u32) {
  set_time_limit(120s)
  for step in 0..10 {
    design = fan_of(seed *% 10 +% u32(step))
    window = Panel.new(design)
    expect window.pieces.size == 1
    expect window.loose_ends.all(end => design.lines.any(line => [line.from, line.to].has(end)))
  }
}

// Half circles from the bottom right corner, where they leave the frame's side as well.
fn arches(width: Int, spans: [Int]) -> Panel {
  lines = spans.map(span => drawn(width - span, width, width, width, bend: -100))
  Panel.new(Design { frame: Frame { width, height: width }, lines })
}

type Width = Int where 40 <= it <= 2000
type Tenths = Int where 1 <= it <= 9

test "each arch inside an arch adds just one piece, at any size" (
  width: Width,
  inner: Set<Tenths>,
) {
  set_time_limit(120s)
  window = arches(width, [width] + inner.map(tenths => width * tenths / 10))
  expect window.pieces.size == 2 + inner.size and window.loose_ends.is_empty()
}

test "so does each of a whole rainbow of them, and it leaves no loose end" {
  set_time_limit(120s)
  (width, count) = each((900, 9), (1200, 12), (1000, 20), (400, 40))
  window = arches(width, List.filled_by(count, i => width - i * width / count))
  expect window.pieces.size == count + 1 and window.loose_ends.is_empty()
}

test "a region that's really enclosed is a piece, however thin or small" {
  (left, right) = (point(0.0, 50.0), point(100.0, 50.0))
  level = Line { from: left, to: right }
  hair = point(0.0, 0.15)
  expect regions_of([level, Line { from: left + hair, to: right + hair }]).size == 3
  expect regions_of([level, Line { from: left, to: right + hair }]).size == 3
  expect regions_of([level, drawn(30, 50, 60, 50, bend: 1)]).size == 3
  expect regions_of([drawn(35, 50, 65, 50, bend: 30), drawn(35, 50, 65, 50, bend: 31)]).size == 2

  // Three lines that just fail to cross at one point.
  slant = each(100.0, 3.0)
  expect regions_of([
    Line { from: point(0.0, 50.0 - slant / 2.0), to: point(100.0, 50.0 + slant / 2.0) },
    Line { from: point(0.0, 50.0 + slant / 2.0), to: point(100.0, 50.0 - slant / 2.0) },
    Line { from: left + hair, to: right + hair },
  ]).size == 7
}

test "a line across two arches encloses one piece between them and their joint" (width: Width) {
  set_time_limit(120s)

  // The arches are 0.3 mm apart at this height, where the outer one is as far from the frame.
  y = F64(width) - (0.3 * F64(width)).sqrt()
  window = arches(width, [width, width / 2])
  across = Line { from: point(F64(width) - 1.0, y), to: point(F64(width), y) }
  expect window.with_lines(window.design.lines + [across]).pieces.size == 5
}

test "an arch inside an arch makes three pieces, and can be resized" {
  (width, keys, frame) = each(
    (400, "JJJJJJJJ LLLLLLLL[[[[[[[[[[  HHHH]]]]]]]]]] ", Frame { width: 390, height: 390 }),
    (300, "JJJJJJJJ LLLLLL[[[[[[[[[[  HHH]]]]]]]]]] ", Frame { width: 450, height: 600 }),
  )

  var app = app_in(width, 400, keys)
  expect app.panel.pieces.size == 3

  _ = press(edit app, "s{frame.width}\t{frame.height}\r")
  expect app.panel.design.frame == frame and app.panel.pieces.size == 3
}

test "a yin-yang has six pieces" {
  keys = "JJJJ LLLLLLLL[[[[[[[[[[  HHHHHHHH[[[[[[[[[[  LLLL[[[[[[[[[[  LLLL]]]]]]]]]] "
  expect app_in(400, 400, keys).panel.pieces.size == 6
}
