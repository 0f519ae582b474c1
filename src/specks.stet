// Takes out of a mesh the specks that welding leaves between lines which only draw apart.
//
// Lines that part slowly are about a weld apart for some way. Their segments stray from the true
// arcs, so they may be welded at one node though they just miss at a node that's nearer to their
// joint. That shuts in a speck where the true arcs enclose nothing.
import ./geometry { Point, distance }
import ./line { Line }
import ./mesh { Mesh, weld_distance, weld_drift }
import ./regions
import ./shape { Shape }

// Across a speck, a gap that keeps this much of its width hasn't begun to close.
const steady = 0.98

// Where many lines draw apart together, their welds add up, and a speck can be a few welds wide.
const widest_speck = 1.0

// Each speck is opened into a real region beside it, and what's left of that wall is cut back. One
// that's among other specks has to wait for them. `lines` are those that the mesh was made from.
pub fn removed(take welded: Mesh, lines: [Line]) -> Mesh {
  var mesh = welded
  loop {
    var specks = List<Shape>(), real = List<Shape>()
    for region in take regions.find(mesh) {
      if is_speck(region, lines) { specks.push(region) } else { real.push(region) }
    }

    if specks.is_empty() { return mesh }

    real_sides = Set.of(real.flat_map(region => region.sides.map(side => side.key())))
    openings = specks.filter_map(speck => {
      speck.sides.filter(side => real_sides.has(side.key())).max_by(side => side.length())?.key()
    })

    if openings.is_empty() { panic("some speck is beside a real region") }

    spared = mesh.dead_ends() + specks.flat_map(speck => tips(speck, lines))
    mesh.remove_edges(Set.of(openings))
    mesh.cut_back_dead_ends(spared)
  }
}

fn is_speck(region: Shape, lines: [Line]) -> Bool {
  mean_width = 2.0 * region.area / region.sides.sum(side => side.length())
  if mean_width > widest_speck or region.rings.size > 1 { return false }

  (corners, around) = (region.rings[0], lines.filter(line => borders(line, region)))
  joints = around
    .flat_map(line => [line.from, line.to])
    .filter(end => around.all(line => is_beside(end, line)))

  // Lines can also draw apart from where they touch or cross, which may be at either end.
  var ends = List<Size>()
  for start in joints + [corners[0], corners[farthest(corners, corners[0])]] {
    ends.push_unique(farthest(corners, start))
  }

  ends.any(end => only_draw_apart(around, corners, end))
}

fn borders(line: Line, region: Shape) -> Bool {
  center = region.bounds.center()
  line.distance_to(center) < distance(region.bounds.low, center) + weld_drift
    and region.sides.any(side => is_beside(side.from, line) and is_beside(side.to, line))
}

fn farthest(corners: [Point], from: Point) -> Size {
  corners.find_max_by(corner => distance(corner, from)) else panic("a ring has corners")
}

fn is_beside(spot: Point, line: Line) -> Bool { line.distance_to(spot) < weld_drift }

// Whether every two of the lines are one strip at these corners, or have met and are furthest apart
// at the one whose index is `end`. Round a region that's really enclosed, some two of them close in
// toward either end.
fn only_draw_apart(lines: [Line], corners: [Point], end: Size) -> Bool {
  nearest = lines.map(line => corners.map(corner => line.nearest(corner)))
  for i, one in lines {
    for j, other in lines[..i] {
      var widest = 0.0
      for k in 0..corners.size { widest = max(widest, distance(nearest[i][k], nearest[j][k])) }
      if widest < weld_distance { continue }
      if distance(nearest[i][end], nearest[j][end]) < steady * widest { return false }
      if not meet(one, other) { return false }
    }
  }

  true
}

// Most lines meet at an end, which is much quicker to find than a crossing.
fn meet(one: Line, other: Line) -> Bool {
  [one.from, one.to, other.from, other.to].any(end => meet_at(end, one, other))
    or geometry.meetings(one.segments(), other.segments(), weld_distance)
      .any(spot => meet_at(spot, one, other))
}

fn meet_at(spot: Point, one: Line, other: Line) -> Bool {
  distance(one.nearest(spot), other.nearest(spot)) < weld_distance
}

// The corners at which a speck's lines end together. Some lead still has to reach those.
fn tips(speck: Shape, lines: [Line]) -> List<Point> {
  var found = List<Point>()
  for index, side in speck.sides {
    next = speck.sides[(index + 1) % speck.sides.size]
    if side.direction().dot(next.direction()) < 0.0 and lines.any(line => ends_at(line, side.to)) {
      found.push(side.to)
    }
  }

  found
}

fn ends_at(line: Line, spot: Point) -> Bool {
  min(distance(line.from, spot), distance(line.to, spot)) < weld_distance
}
