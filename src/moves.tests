// What moving a line does to the labels. These tests compare the pieces' outlines, which the
// program doesn't.
import random { Rng }
import ./app { App, Draft }
import ./design { Design, Frame }
import ./geometry { Point, point }
import ./labels { Label }
import ./line { Line }
import ./mesh { weld_distance }
import ./panel { Panel, Piece }
import ./pieces { label_at }
import ./shape { Shape }
import ./sketches { drawn, panel_of }
import ./windows { any_bend, any_end, colored, window_of }

// Puts the line down as Space would. The window stays as it was if that's refused.
fn moved(window: Panel, index: Size, line: Line) -> Panel {
  draft = Draft { from: line.from, bend: line.bend, replaces: index }
  var state = App {
    panel: Frozen.of(window),
    cursor: line.to,
    grid: :finest,
    mode: :drawing(draft),
  }

  state.finish_line()
  state.panel.value
}

// A nudge is up to a step of the usual grid each way, with the least change of bend.
type Change = nudge | bend | redraw

fn changed(line: Line, change: Change, design: Design, edit rng: Rng) -> Line {
  match change {
    :nudge => {
      step = point(F64(rng.between(-10, 10)), F64(rng.between(-10, 10)))
      bend = (line.bend + rng.between(-1, 1)).clamp(-100, 100)
      Line { from: line.from, to: design.frame.nearest(line.to + step), bend }
    }
    :bend => Line { ..line, bend: rng.between(-100, 100) }
    :redraw => Line { from: line.from, to: any_end(design, edit rng), bend: any_bend(edit rng) }
  }
}

// `passed` is the glass between where the line was and where it is, and `travel` is how far its end
// went.
data Trial { before: Panel, after: Panel, passed: Shape, travel: F64 }

fn trial_of(seed: u32, change: Change) -> Trial {
  var rng = random.stream(seed, 1)
  before = colored(window_of(seed, most_lines: 6))
  lines = before.design.lines
  loop {
    index = Size(rng.below(lines.size))
    line = if rng.chance(0.5) { lines[index] } else { lines[index].reversed() }
    after = moved(before, index, changed(line, change, before.design, edit rng))
    if after.design.lines != lines {
      placed = after.design.lines[index]
      passed = Shape.new([line.points() + placed.points().reversed()])
      return Trial { before, after, passed, travel: geometry.distance(line.to, placed.to) }
    }
  }
}

// Whether the line can have gone neither over the piece's middle nor round it.
fn Trial.is_small_for(self, piece: Piece) -> Bool {
  not @passed.contains(piece.middle) and @travel < piece.region.clearance(piece.middle)
}

// A weld can shift an outline by much of a speck's width, so there's no telling what it lies in.
fn is_speck(piece: Piece) -> Bool { piece.region.clearance(piece.middle) < 3.0 * weld_distance }

fn lies_within(inner: Piece, outer: Piece) -> Bool {
  outer.region.contains(inner.middle) and outer.region.sides.all(side => {
    [side.from, side.from.mix(side.to, 0.5)].all(spot => {
      not inner.region.contains(spot) or inner.region.clearance(spot) < weld_distance
    })
  })
}

// Whether one is the other with more glass. A piece that the line went right over was squeezed out.
fn Trial.is_part_of(self, inner: Piece, outer: Piece) -> Bool {
  lies_within(inner, outer) and not is_speck(inner) and not @passed.contains(inner.middle)
}

test "when a move only makes pieces grow and shrink, they all keep their labels" (
  seed: u32,
  change: Change,
) {
  set_time_limit(120s)
  trial = trial_of(seed, change)
  if trial.after.pieces.size != trial.before.pieces.size { return }

  var expected = List<Label>()
  for piece in trial.after.pieces {
    [earlier] = trial.before.pieces.filter(
      each => trial.is_part_of(each, piece) or trial.is_part_of(piece, each)
    ) else return
    if expected.has(earlier.label) { return }

    // The piece didn't shrink to this. A small move opened one gap in it and closed another.
    if trial.is_small_for(earlier) and not piece.region.contains(earlier.middle) { return }
    expected.push(earlier.label)
  }

  expect trial.after.pieces.map(piece => piece.label) == expected
}

test "a piece that a move makes grow keeps its label, unless it merges with a larger one" (
  seed: u32,
  change: Change,
) {
  set_time_limit(120s)
  trial = trial_of(seed, change)
  for piece in trial.after.pieces {
    grown = trial.before.pieces.find_where(each => trial.is_part_of(each, piece)) else continue

    // A gap can merge a piece with it, even as the line takes some of that one's glass elsewhere.
    merged = trial.before.pieces[..=grown].filter(each => {
      lies_within(each, piece)
        or (piece.region.contains(each.middle) and not trial.passed.contains(each.middle))
    })

    expect merged.any(each => each.label == piece.label)
  }
}

test "a small move loses no label that would have stayed with its piece's middle" (seed: u32) {
  set_time_limit(120s)
  trial = trial_of(seed, :nudge)
  by_middles = Panel.new(Design { ..trial.before.design, lines: trial.after.design.lines })
  for piece in trial.before.pieces.filter(each => not is_speck(each)) {
    if by_middles.pieces.any(each => each.label == piece.label) {
      expect trial.after.pieces.any(each => each.label == piece.label)
    }
  }
}

fn labels_beside(window: Panel, line: Line) -> (Label, Label) {
  aside = (line.to - line.from).perpendicular().scale(0.01 / geometry.distance(line.from, line.to))
  (left, right) = (line.apex() - aside, line.apex() + aside)
  (label_at(window, left.x, left.y), label_at(window, right.x, right.y))
}

// A point on that side of the frame, clear of its corners.
fn point_on(frame: Frame, side: Int, edit rng: Rng) -> Point {
  segment = frame.sides()[side % 4]
  segment.from.mix(segment.to, F64(rng.between(2, 98)) / 100.0)
}

test "the two sides of a line across the frame keep their labels, however far it's moved" (
  seed: u32,
) {
  var rng = random.new(seed)
  frame = Frame { width: rng.between(100, 900), height: rng.between(100, 900) }
  side = rng.below(4)
  (from, to) =
    (point_on(frame, side, edit rng), point_on(frame, side + rng.between(1, 3), edit rng))
  line = Line { from, to }
  before = colored(Panel.new(Design { frame, lines: [line] }))
  swung = Line { from, to: point_on(frame, side + rng.between(1, 3), edit rng) }
  for wanted in [swung, Line { from, to, bend: any_bend(edit rng) }] {
    after = moved(before, 0, wanted)
    if after.pieces.size == 2 {
      expect labels_beside(after, after.design.lines[0]) == labels_beside(before, line)
    }
  }
}

// The numbers at those points, after the first of the lines is moved.
fn numbers_after(lines: [Line], line: Line, spots: [(F64, F64)]) -> List<Int> {
  after = moved(panel_of(lines), 0, line)
  spots.map(((x, y)) => Int(label_at(after, x, y).number))
}

test "a piece keeps its number when a move leaves just a hair of it" {
  (bite, hair) = (drawn(35, 0, 65, 0, bend: 100), drawn(35, 0, 65, 0, bend: 1))
  expect numbers_after([bite], hair, [(50.0, 50.0), (50.0, 0.1)]) == [1, 2]
}

test "a leaf's edge that's moved past its other edge doesn't give the leaf the background" {
  leaf = [drawn(10, 20, 50, 20, bend: -30), drawn(10, 20, 50, 20, bend: 30)]
  expect numbers_after(leaf, drawn(10, 20, 50, 20, bend: 60), [(80.0, 80.0), (30.0, 29.0)])
    == [1, 3]
}

test "a small move that opens a piece merges it, even if the larger one loses glass elsewhere" {
  lines = [drawn(0, 20, 100, 20), drawn(80, 0, 80, 30)]
  expect numbers_after(lines, drawn(0, 20, 95, 22), [(50.0, 60.0), (40.0, 10.0), (90.0, 10.0)])
    == [1, 2, 1]
}

test "a small move that opens one pocket and closes another leaves the background its number" {
  lines = [drawn(50, 10, 45, 10), drawn(45, 0, 45, 10), drawn(50, 0, 50, 10), drawn(55, 0, 55, 10)]
  expect numbers_after(lines, drawn(50, 10, 55, 10), [(47.0, 5.0), (53.0, 5.0)]) == [1, 3]
}

test "when a move divides a piece, the part with its middle keeps the number" {
  expect numbers_after([drawn(0, 20, 90, 90)], drawn(0, 20, 100, 20), [(50.0, 50.0), (50.0, 10.0)])
    == [1, 2]
}
