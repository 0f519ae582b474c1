import graph { UnionFind }
import ./geometry { point }
import ./line { Line }
import ./sketches { Sketch, box, drawn, lines_of, square }
import ./windows { window_of }

fn mesh_of(lines: [Line]) -> Mesh {
  Mesh.new(square.sides() + lines.flat_map(each => each.segments()), 0.1)
}

fn areas(lines: [Line]) -> List<Int> {
  find(mesh_of(lines)).map(region => region.area.round().to_int_clamped()).sorted()
}

test "lines divide the frame, unless they end in open glass" {
  expect areas([]) == [10_000]
  expect areas([drawn(0, 30, 100, 30), drawn(20, 0, 20, 100)]) == [600, 1400, 2400, 5600]
  expect areas([drawn(0, 30, 99, 30), drawn(10, 60, 50, 60)]) == [10_000]
}

test "an arch that touches the top of the frame cuts off both corners" {
  expect areas([drawn(0, 50, 100, 50, bend: -100)]).size == 3
}

test "an island is a region, and a hole in the one around it" {
  expect areas(box(10, 10, 90, 90) + box(40, 40, 60, 60)) == [400, 3600, 6000]
  expect areas(box(40, 40, 60, 60) + [drawn(0, 50, 40, 50)]) == [400, 9600]
  expect areas(box(10, 10, 30, 30) + box(30, 30, 60, 60)) == [400, 900, 8700]
}

// How many regions the mesh encloses, by Euler's formula.
fn loop_count(mesh: Mesh) -> Int {
  var joined = UnionFind.new(), loops = 0
  for edge in mesh.edges {
    if not joined.union(edge.low, edge.high) { loops += 1 }
  }

  loops
}

test "there are as many regions as Euler's formula gives" (sketch: Sketch) {
  mesh = mesh_of(lines_of(sketch))
  expect find(mesh).size == loop_count(mesh)
}

test "every point in the frame is in exactly one region" (sketch: Sketch) {
  found = find(mesh_of(lines_of(sketch)))
  expect found.sum(region => region.area).is_near(10_000.0, 20.0)  // A weld can move the border.
  expect found.all(region => region.contains(region.middle()))

  // Many of these are exactly on a line or a joint.
  lattice = List.filled_by(49, i => point(F64(i % 7 + 1), F64(i / 7 + 1)).scale(12.5))
  for spot in lattice + found.map(region => region.middle()) {
    expect found.count(region => region.contains(spot)) == 1
  }
}

test "in a real window, each enclosed region is one piece, and each point is in one" (seed: u32) {
  window = window_of(seed)
  far = window.design.frame.far_corner()
  expect window.pieces.size == loop_count(window.mesh)
  expect window.pieces.sum(piece => piece.region.area).is_near(far.x * far.y, 20.0)

  lattice = List.filled_by(361, i => far.times(point(F64(i % 19 + 1), F64(i / 19 + 1)).scale(0.05)))
  for spot in lattice + window.design.pins.map(pin => pin.at) {
    expect window.pieces.count(piece => piece.region.contains(spot)) == 1
  }
}
