import ./line { Line }
import ./sketches { Sketch, drawn, lines_of }
import ./windows { window_of }

const tolerance = 0.1

fn mesh_of(lines: [Line]) -> Mesh { Mesh.new(lines.flat_map(each => each.segments()), tolerance) }

fn Mesh.length(self) -> F64 { @segments().sum(segment => segment.length()) }

test "lines are split where they cross, and where one ends on another" {
  expect mesh_of([drawn(0, 0, 10, 10), drawn(0, 10, 10, 0)]).edges.size == 4
  expect mesh_of([drawn(0, 0, 30, 10), drawn(15, 5, 15, 20)]).edges.size == 3
  expect mesh_of([drawn(0, 0, 9, 9), drawn(0, 9, 9, 0), drawn(3, 0, 6, 9)]).nodes.size == 7
}

test "lines that run together share their edges" {
  expect mesh_of([drawn(0, 0, 20, 0), drawn(30, 0, 10, 0)]).length() == 30.0

  // The short arc is part of the same circle, though it's split into different segments.
  half = drawn(0, 0, 100, 0, bend: 100)
  expect mesh_of([half, drawn(10, 30, 90, 30, bend: 50)]).length().is_near(half.length(), 0.1)
}

test "edges meet only at their ends, and stay clear of other nodes" (sketch: Sketch) {
  mesh = mesh_of(lines_of(sketch))
  segments = mesh.segments()
  for segment in segments {
    expect segments.all(other => segment.crossing(other) is none)
    for node in mesh.nodes {
      expect node == segment.from
        or node == segment.to
        or segment.distance_to(node) > tolerance / 4.0
    }
  }
}

fn expect_same_paths(given: [Segment], welded: [Segment]) {
  for (these, those) in [(given, welded), (welded, given)] {
    for segment in these {
      expect geometry.distance_to_any(those, segment.from.mix(segment.to, 0.5)) < 3.0 * tolerance
    }
  }
}

test "a mesh lies along the lines that were drawn, and covers them" (sketch: Sketch) {
  given = lines_of(sketch).flat_map(each => each.segments())
  expect_same_paths(given, Mesh.new(given, tolerance).segments())
}

test "in a real window, the mesh follows the frame and the lines" (seed: u32) {
  set_time_limit(120s)
  window = window_of(seed, most_lines: 10)
  given = window.design.frame.sides() + window.design.lines.flat_map(each => each.segments())
  expect_same_paths(given, window.mesh.segments())
}
