import random
import ./arcs
import ./geometry { point }
import ./panel { Piece }
import ./pieces { shared_length }
import ./sketches { Sketch, drawn, lines_of, panel_of }
import ./windows { colored, cuttable_window_of, window_of }

// What she's told if the square, with these lines, is resized. It's empty if that works.
fn refusal(lines: [Line], width: Int, height: Int) -> Text {
  window = panel_of(lines)
  _ = to_frame(window, Frame { width, height }) catch e { return e.message() }
  ""
}

fn between(x1: F64, y1: F64, x2: F64, y2: F64) -> Line {
  Line { from: point(x1, y1), to: point(x2, y2) }
}

test "a line that would be too short is named" {
  expect refusal([drawn(50, 0, 50, 4)], 100, 10)
    == "The line from 50, 0 to 50, 4 would be too short."
}

test "a piece that would be welded shut is named" {
  strip = [drawn(0, 40, 100, 40), between(0.0, 40.5, 100.0, 40.5)]
  expect refusal(strip, 100, 10) == "Piece 3 would disappear."
  expect refusal(strip, 100, 30) == ""
}

test "three lines that would no longer cross at one point are refused" {
  lines = [drawn(0, 60, 100, 60, bend: -100), drawn(0, 20, 100, 20), drawn(20, 0, 20, 100)]
  expect refusal(lines, 150, 100).starts_with("A new piece would appear near 2")
  expect refusal(lines, 150, 150) == ""
}

test "a short edge that would shrink to a point is refused" {
  lines = [drawn(0, 50, 100, 50), drawn(40, 0, 40, 50), between(40.4, 50.0, 40.4, 100.0)]
  expect refusal(lines, 20, 100) == "Pieces 1 and 3 would no longer share an edge."
  expect refusal(lines, 50, 100) == ""
}

test "a loose end isn't closed, even where that would make no piece" {
  lines = [drawn(0, 50, 100, 50), between(30.0, 20.0, 30.0, 49.5)]
  expect refusal(lines, 100, 10) == "The loose end at 30, 50 would meet other lead."

  tips = [drawn(0, 50, 50, 50), between(50.0, 50.5, 90.0, 90.0)]
  expect refusal(tips, 100, 10) == "The loose end at 50, 50 would meet other lead."
}

test "a tip that would be welded into a loose end is refused" {
  spike = [drawn(0, 20, 60, 50), drawn(0, 80, 60, 50)]
  expect refusal(spike, 3000, 30) == "There would be a loose end at 60, 50."
}

test "a crossing doesn't come apart, even where that would lose no piece" {
  lines = [drawn(20, 60, 80, 60, bend: -100), drawn(50, 10, 50, 35)]
  expect refusal(lines, 100, 200) == "The joint at 50, 30 would open."
}

test "an end that would have nowhere to meet both of its lines is refused" {
  lines = [drawn(0, 50, 100, 50, bend: -100), drawn(50, 0, 50, 100)]
  expect refusal(lines, 100, 200) == "The joint at 50, 0 would open."
}

test "an arch that touches the top of the frame still does" {
  (y, bend) = each((20, -40), (50, -100))
  frame = Frame { width: each(484, 700), height: each(483, 401) }
  window = to_frame(panel_of([drawn(0, y, 100, y, bend)]), frame)
  expect window.pieces.size == 3 and window.design.lines[0].apex().y.is_near(0.0, 1e-6)
}

test "bends stay whole if that spoils nothing" {
  window = to_frame(panel_of([drawn(0, 30, 100, 30, -40)]), Frame { width: 130, height: 100 })
  expect window.design.lines == [drawn(0, 30, 130, 30, -31)]
}

test "a speck of lead that a weld leaves at a crossing makes no neighbors" {
  cross = panel_of([drawn(0, 11, 100, 48), drawn(11, 0, 94, 100)])
  wider = to_frame(cross, Frame { width: 148, height: 100 })
  expect lead.strips(wider).size == lead.strips(cross).size + 1
  expect to_frame(wider, cross.design.frame) succeeds
}

fn labeled(window: Panel, label: Label) -> read Piece {
  window.pieces.first_where(piece => piece.label == label) else panic("no piece has that label")
}

fn expect_neighbors_kept(before: Panel, after: Panel) {
  for one in before.pieces {
    for other in before.pieces.filter(each => shared_length(one, each) >= 1.0) {
      expect shared_length(labeled(after, one.label), labeled(after, other.label)) > 0.0
    }
  }
}

// How far the true arcs are from where a plain stretch would put them, at most.
fn drift(before: Design, after: Design, scale: Point) -> F64 {
  var most = 0.0
  for index, line in before.lines {
    for step in 0..=20 {
      share = F64(step) / 20.0
      (was, now) = (arcs.station(line, share).at, arcs.station(after.lines[index], share).at)
      most = max(most, distance(was.times(scale), now))
    }
  }

  most
}

fn expect_same_pattern_or_refusal(window: Panel, frame: Frame) {
  before = colored(window)
  after = to_frame(before, frame) catch _ { return }
  expect after.design.frame == frame and after.design.lead_width == before.design.lead_width
  expect after.pieces.size == before.pieces.size and after.loose_ends.size == before.loose_ends.size
  expect Panel.new(after.design).pieces == after.pieces
  expect_neighbors_kept(before, after)
  expect_neighbors_kept(after, before)

  // No line can have passed over a point that's further from the lead than any line has drifted.
  scale = frame.far_corner().over(before.design.frame.far_corner())
  margin = drift(before.design, after.design, scale) * 1.1 + 1.0
  for piece in before.pieces {
    if piece.region.clearance(piece.middle) * min(scale.x, scale.y) > margin {
      expect labeled(after, piece.label).region.contains(piece.middle.times(scale))
    }
  }
}

test "a real window that's resized has the same pieces, in their places" (seed: u32) {
  set_time_limit(120s)
  var rng = random.stream(seed, 1)
  frame = Frame { width: rng.between(150, 900), height: rng.between(150, 1200) }
  expect_same_pattern_or_refusal(window_of(seed, most_lines: 8), frame)
}

test "so has a crowded sketch" (sketch: Sketch, width: u8, height: u8) {
  set_time_limit(120s)
  frame = Frame { width: Int(width) + 10, height: Int(height) + 10 }
  expect_same_pattern_or_refusal(panel_of(lines_of(sketch)), frame)
}

test "at most one resize in twenty is refused, of windows that have no slivers" {
  set_time_limit(120s)
  var refused = 0
  for seed in 0..20 {
    window = cuttable_window_of(u32(seed))
    for (width, height) in [(305, 400), (150, 200), (450, 400)] {
      _ = to_frame(window, Frame { width, height }) catch _ {
        refused += 1
        continue
      }
    }
  }

  expect refused <= 3
}

test "mirror images that can't both keep their joints are refused" {
  arch = drawn(0, 60, 50, 60, -100)
  lines = [arch, drawn(10, 40, 0, 0), drawn(90, 40, 100, 0), drawn(80, 30, 100, 50)]
  expect refusal(lines, 200, 200) == ""
  expect refusal(lines + [drawn(70, 40, 100, 40)], 200, 100).starts_with("The joint at")
}

test "a line that would no longer match its mirror image is named" {
  // Each is 0.09 mm from the image of another, in a chain that takes in all four.
  lines = [20.0, 79.73, 79.91, 20.18].map(x => between(x, 10.0, x, 90.0))
  expect refusal(lines, 1000, 1000)
    == "The line from 80, 10 to 80, 90 would no longer match its mirror image."
}
